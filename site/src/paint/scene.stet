// A move takes effect at once, and is then acted out in beats. A scene is one instant of a beat.
import ../rules/game { Event, Game }
import ../rules/seal { Swim }
import ./geometry { mix, ramp }

pub type Act = rest | swim(Swim) | scrape(steps: Int) | fish(count: Int) | night

pub data Beat { act: Act, was: Game, now: Game }

pub fn Beat.at_rest(game: Game) -> Beat { Beat { act: :rest, was: game, now: game } }

pub fn beats_for(was: Game, event: Event, now: Game) -> List<Beat> {
  acts: List<Act> = match event {
    :swam(swim, 0) => [:swim(swim)]
    :swam(swim, scraped) => [:swim(swim), :scrape(scraped)]
    :fished(count) => [:fish(count)]
    :slept => [:night]
    :pup_joined | :pup_stayed | :set_out => []
  }

  acts.map(act => Beat { act, was: if act is :scrape(_) { now } else { was }, now })
}

pub fn Beat.seconds(self) -> F64 {
  match @act {
    :rest => 1.0
    :swim(swim) => 0.55 + F64(swim.meters()) / 260.0
    :scrape(steps) => 0.25 + 0.14 * F64(steps)
    :fish(_) => 1.5
    :night => 2.2
  }
}

// `part` is how much of the beat has gone by, and `time` is a clock in seconds for idle motion.
pub data Scene { beat: read Beat, part: F64, time: F64 }

pub fn Scene.game(self) -> read Game {
  if @beat.act is :swim(_) or @part < 0.5 { @beat.was } else { @beat.now }
}

// After a death, the pictures show only the empty ice.
pub fn Scene.is_deserted(self) -> Bool { @game().loss() is not none }

pub fn Scene.spread(self) -> F64 {
  mix(F64(@beat.was.sea.spread), F64(@beat.now.sea.spread), ramp(@part, 0.0, 1.0))
}

// The steps of ice in a hole, with a fraction while it's being scraped or is freezing.
pub fn Scene.ice(self, hole: Int) -> F64 {
  ice = F64(@game().sea.holes[hole].ice)
  match @beat.act {
    :scrape(steps) if hole == @game().leader().at => F64(steps) * (1.0 - @part)
    :night if @beat.was.sea.has_hole(hole) => {
      (was, now) = (@beat.was.sea.holes[hole].ice, @beat.now.sea.holes[hole].ice)
      mix(F64(was), F64(now), ramp(@part, 0.3, 0.7))
    }
    else => ice
  }
}

// The light goes as the day's strength is spent. This is 0 by day and 1 in the dead of night.
pub fn Scene.darkness(self) -> F64 {
  twilight = mix(dusk(@beat.was), dusk(@beat.now), @part)
  if @beat.act != :night { return twilight }
  mix(twilight, 1.0, min(ramp(@part, 0.0, 0.25), ramp(@part, 1.0, 0.75)))
}

fn dusk(game: Game) -> F64 {
  0.45 * (1.0 - F64(game.strength) / F64(game.full_strength()))
}

// How hard a gale is blowing, from 0 to 1.
pub fn Scene.gale(self) -> F64 {
  if @beat.act != :night or not @beat.was.is_gale_tonight() { return 0.0 }
  min(ramp(@part, 0.0, 0.2), ramp(@part, 1.0, 0.8))
}

// How much of the gap is behind a swimmer, when some part of the swim's time has gone by.
pub fn along(swim: Swim, part: F64) -> F64 {
  if swim.arrives() { return ramp(part, 0.0, 1.0) }
  swim.part_reached() * min(ramp(part, 0.0, 0.5), ramp(part, 1.0, 0.5))
}

// This is 0 on the way out, and 1 once the swimmer has turned back.
pub fn turned(swim: Swim, part: F64) -> F64 {
  if swim.arrives() { 0.0 } else { ramp(part, 0.4, 0.6) }
}
