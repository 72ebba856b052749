// The whole game, as one value that only `Game.play` can change.
import ./bear { Bear }
import ./fat { Fat, most_fat }
import ./fjord { Fjord }
import ./promises
import ./rulebook
import ./sea { Count, Sea, den }
import ./seal { Seal, Swim }

pub const nursing_days = 16
pub const lone_days = 8
pub const first_swim_day = 2
pub const gale_every = 4

pub const mother_breath = 240
pub const newborn_breath = 100
pub const breath_per_swim = 4
pub const breath_per_night = 3

pub const mother_strength = 30
pub const young_strength = 20
pub const meters_per_strength = 60
pub const fishing_cost = 3

pub type Move = swim(to: Int) | fish | take_pup | leave_pup | sleep | set_out

// What came of a move, for the page to show.
pub type Event =
  | swam(swim: Swim, scraped: Int)
  | fished(count: Int)
  | pup_joined
  | pup_stayed
  | slept
  | set_out

pub type Refusal =
  | not_now
  | no_such_swim
  | frozen_shut
  | bear_there
  | too_tired
  | no_fish
  | too_full
  | pup_too_young
  | not_at_den

// The player guides the mother until spring, and then the young seal through its first winter.
pub type Season = nursing | spring | alone

pub type Ending =
  | mother_starved
  | pup_starved
  | den_frozen
  | mother_caught
  | young_starved
  | young_caught
  | survived

pub type Loss = Ending where it != :survived

// A gap that the mother and her pup have crossed together. It has no direction.
pub data Route { low: Int, high: Int }

pub fn Route.between(a: Int, b: Int) -> Route { Route { low: min(a, b), high: max(a, b) } }

pub type Game {
  pub readonly fjord: Fjord,
  pub readonly sea: Sea,
  pub readonly season: Season = :nursing,
  pub readonly day: Int = 1,
  pub readonly strength: Count = mother_strength,
  pub readonly mother: Seal,
  pub readonly mother_fat: Fat = 9,
  pub readonly pup: Seal,
  pub readonly pup_fat: Fat = 4,
  pub readonly is_pup_along: Bool = false,
  pub readonly has_pup_swum: Bool = false,
  pub readonly routes: List<Route> = [],
  pub readonly bear: Bear? = none,
  pub readonly ending: Ending? = none,
}
  // The seal who leads is always at an open hole, which it keeps from freezing.
  claim is_tending(@sea, if @season == :alone { @pup } else { @mother })

  // Until it sets out alone, the pup is either with its mother or in the den.
  claim if @season == :alone {
    not @is_pup_along
  } else {
    @pup.at == (if @is_pup_along { @mother.at } else { den })
  }

  // A route only ever joins holes that the pup has been to.
  claim every route in @routes { @pup.knows(route.low) and @pup.knows(route.high) }

  // The pup's map names holes by number. It names none that has yet to open, and a number means
  // the same place in both winters.
  claim every hole in @pup.known { @sea.has_hole(hole) }
  claim has_holes_of(@fjord, @sea)

  // No winter runs past its last day, and the pup never has more breath than its mother.
  claim 1 <= @day <= (if @season == :alone { lone_days } else { nursing_days })
  claim @pup.breath <= mother_breath

  // The fishing grounds never move.
  claim @sea.grounds.size == @fjord.grounds.size
    and every i, ground in @sea.grounds { ground.middle == @fjord.grounds[i].middle }

  // A seal is only ever where the bear is once the game is lost.
  claim if @ending is none or @ending == :survived {
    @bear?.at != (if @season == :alone { @pup.at } else { @mother.at })
  }

  claim if @bear is some(bear) {
    bear.scents.size == @fjord.holes.size + @fjord.cracks.size
      and is_on_the_trail(bear, @sea, if @season == :alone { @pup } else { @mother })
      and if @season == :spring { rulebook.is_unscented(bear) }
  }

  // These hold for any way to change a game that's added later, too.
  claim every pub method { promises.pup_learns_by_visiting(old self, self) }
  claim every pub method { promises.pup_loses_nothing(old self, self) }
  claim every pub method { (@bear is none) == (old @bear is none) }

// The sea has the fjord's holes, and then as many of its cracks as have opened.
spec fn has_holes_of(fjord: Fjord, sea: Sea) -> Bool {
  all = fjord.holes + fjord.cracks
  fjord.holes.size <= sea.holes.size <= all.size
    and every i, hole in sea.holes { hole.origin == all[i].origin }
}

// The bear and its scents are only at open holes that the seal has been in, and never at the den.
spec fn is_on_the_trail(bear: Bear, sea: Sea, seal: Seal) -> Bool {
  (if bear.at is some(hole) { hole != den and sea.is_open(hole) and seal.known.has(hole) })
    and every hole, scent in bear.scents {
      if scent.amount > 0 { hole != den and sea.is_open(hole) and seal.known.has(hole) }
    }
}

spec fn is_tending(sea: Sea, seal: Seal) -> Bool {
  sea.is_open(seal.at) and sea.holes[seal.at].is_attended
}

pub fn Game.new(take fjord: Fjord, has_bear: Bool = false) -> Game {
  claim result.pup.known == [den] and result.routes.is_empty()
  claim promises.ice_is_new(fjord.holes, result.sea)
  claim result.fjord == fjord and rulebook.is_first_morning(result)
  claim (result.bear is not none) == has_bear

  sea = with_den_scraped(fjord.first_ice())
  mother = Seal.grown(mother_breath, sea)
  bear = fresh_bear(fjord, has_bear)
  Game { fjord, sea, mother, pup: Seal.newborn(newborn_breath), bear }
}

// The bear is away, and there's no scent.
fn fresh_bear(fjord: Fjord, has_bear: Bool) -> Bear? {
  if has_bear { Bear(fjord.holes.size + fjord.cracks.size) } else { none }
}

fn with_den_scraped(take sea: Sea) -> Sea {
  if not sea.is_open(den) { panic("a fjord has to have an open den") }
  sea.scrape(den)
  sea
}

// The seal whom the player is guiding.
pub fn Game.leader(self) -> read Seal {
  if @season == :alone { @pup } else { @mother }
}

pub fn Game.leader_fat(self) -> Fat {
  if @season == :alone { @pup_fat } else { @mother_fat }
}

pub fn Game.full_strength(self) -> Count {
  if @season == :alone { young_strength } else { mother_strength }
}

pub fn Game.last_day(self) -> Int {
  if @season == :alone { lone_days } else { nursing_days }
}

pub fn Game.has_bear(self) -> Bool { @bear is not none }

// Where the bear lies today. It's none if the bear is away, or the game has none.
pub fn Game.bear_hole(self) -> Int? { (try @bear).at }

pub fn Game.scent(self, hole: Int) -> Count {
  if @bear is some(bear) { bear.scents[hole].amount } else { 0 }
}

// The same moment with no bear, to tell what difference it makes.
pub fn Game.without_bear(self) -> Game { Game { ..self, bear: none } }

// Whether there's a day's round to swim.
pub fn Game.is_under_way(self) -> Bool { @ending is none and @season != :spring }

// How the game has been lost, if it has.
pub fn Game.loss(self) -> Loss? { Loss.of(try @ending) }

pub fn Game.play(edit self, move: Move) -> Event {
  claim succeeds == rulebook.allows(old self, move)
  claim if fails { identical(self, old self) } else { rulebook.follows(old self, move, self) }
  claim @fjord == old @fjord
  claim promises.crossing_is_practice(old self, self)

  // Setting out is the one move that skips a summer, after which the ice is new.
  claim if succeeds and move != :set_out { promises.nobody_drowns(old self, self) }
  claim if succeeds and move is :swim(to) {
    result is :swam(swim, _) and swim.to == to and promises.swim_fits_a_breath(old self, swim, self)
  }

  claim if succeeds and move == :sleep { promises.ice_thickens_by_night(old self, self) }
  claim if move != :sleep and move != :set_out { promises.ice_holds_by_day(old self, self) }
  claim if move != :set_out { promises.no_hole_surprises(old self, self) }
  claim if succeeds and move == :set_out { promises.summer_keeps_the_pup(old self, self) }
  claim if succeeds and move == :set_out { promises.ice_is_new(@fjord.holes + @fjord.cracks, @sea) }

  claim if succeeds { rulebook.bear_follows(old self, move, self) }
  claim if succeeds { rulebook.keeps_clear_of_the_bear(old self, move, self) }

  // Only a night can end the game, so no loss comes from a press that has no forecast.
  claim if move != :sleep { @ending == old @ending }

  is_allowed = if move == :set_out { @season == :spring } else { @is_under_way() }
  if not is_allowed { fail Refusal.not_now }

  match move {
    :swim(to) => @swim(to)
    :fish => @fish()
    :take_pup => @take_pup()
    :leave_pup => @leave_pup()
    :sleep => @sleep()
    :set_out => @set_out()
  }
}

// The game as it would be after some moves, or none if any of them would be refused.
pub fn Game.after(self, moves: [Move]) -> Game? {
  claim result == after_each(self, moves)

  var later = copy self
  for count, move in moves {
    invariant after_each(self, moves[..count]) == some(later)

    _ = later.play(move) catch _ { return none }
  }

  later
}

// What it means to make some moves, one after another.
pub spec fn after_each(game: Game, moves: [Move]) -> Game? {
  last = moves.last() else return game
  after_one(try after_each(game, moves[..moves.size - 1]), last)
}

fn after_one(game: Game, move: Move) -> Game? {
  var later = copy game
  _ = later.play(move) catch _ { return none }
  later
}

// However far the seals swim, it's still the same day, and they're no thinner until the night.
pub proof fn Game.swims_take_no_time(self, moves: [Move]) {
  claim if moves.all(move => move is :swim(_)) and after_each(self, moves) is some(later) {
    later.season == @season
      and later.bear_hole() == @bear_hole()
      and later.day == @day
      and later.sea.spread == @sea.spread
      and later.mother_fat == @mother_fat
  }

  if moves.size > 0 { @swims_take_no_time(moves[..moves.size - 1]) }
}

// The shortest breath among the seals who'd go on the next swim.
pub fn Game.breath(self) -> Count { @breath_after(0) }

// What that will be after some more swims, each of which adds to the breath of a pup that's along.
pub fn Game.breath_after(self, swims: Count) -> Count {
  if not @is_pup_along { return @leader().breath }
  min(@mother.breath, min(@pup.breath + swims * breath_per_swim, mother_breath))
}

// A pup slows its mother down. On its own, it swims a route that they practiced for half the cost.
pub fn Game.travel_cost(self, swim: Swim) -> Count {
  cost = swim.meters().ceil_div(meters_per_strength)
  if @is_pup_along { return cost + 1 }
  is_practiced = @routes.has(Route.between(swim.from, swim.to))
  if @season == :alone and swim.arrives() and is_practiced { cost.ceil_div(2) } else { cost }
}

fn Game.swim(edit self, to: Int) -> Event {
  proved require @is_under_way()

  if to == @leader().at or not @sea.has_hole(to) { fail Refusal.no_such_swim }
  if @leader().knows(to) and not @sea.is_open(to) { fail Refusal.frozen_shut }
  if @bear_hole() == to { fail Refusal.bear_there }

  swim = @leader().plan_swim(@sea, @leader().at, to, @breath())
  scraped = @sea.holes[swim.end()].ice
  cost = @travel_cost(swim) + scraped
  if cost > @strength { fail Refusal.too_tired }

  @strength -= cost
  if @season == :alone { @pup.swim(@sea, swim) } else { @mother.swim(@sea, swim) }
  if @is_pup_along {
    @pup.swim(@sea, swim)
    @pup.grow_lungs(breath_per_swim, mother_breath)
    @has_pup_swum = true

    route = Route.between(swim.from, swim.to)
    if swim.arrives() and not @routes.has(route) { @routes.push(route) }
  }

  @sea.scrape(swim.end())
  @leave_scent()
  :swam(swim, scraped)
}

fn Game.leave_scent(edit self) {
  proved require @season != :spring

  (hole, amount) = (@leader().at, if @is_pup_along { 2 } else { 1 })
  if edit @bear is some(bear) { bear.add_scent(hole, amount) }
}

fn Game.fish(edit self) -> Event {
  proved require @is_under_way()

  ground = @sea.ground_under(@leader().at) else fail Refusal.no_fish
  if @sea.grounds[ground].fish == 0 { fail Refusal.no_fish }
  if @leader_fat() == most_fat { fail Refusal.too_full }
  if fishing_cost > @strength { fail Refusal.too_tired }

  count = min(@sea.grounds[ground].fish, most_fat - @leader_fat())
  @strength -= fishing_cost
  @sea.take_fish(ground, count)
  if @season == :alone { @pup_fat += count } else { @mother_fat += count }
  @leave_scent()
  :fished(count)
}

fn Game.take_pup(edit self) -> Event {
  if @is_pup_along or @season == :alone { fail Refusal.not_now }
  if @day < first_swim_day { fail Refusal.pup_too_young }
  if @mother.at != den { fail Refusal.not_at_den }

  @is_pup_along = true
  :pup_joined
}

fn Game.leave_pup(edit self) -> Event {
  if not @is_pup_along { fail Refusal.not_now }
  if @mother.at != den { fail Refusal.not_at_den }

  @is_pup_along = false
  :pup_stayed
}

pub fn Game.is_gale_tonight(self) -> Bool {
  @season == :nursing and @day % gale_every == 0 and @day < nursing_days
}

// By how many percent the gaps will widen tonight.
pub fn Game.drift(self) -> Count {
  if @season == :alone { 3 } else if @is_gale_tonight() { 5 } else { 1 }
}

fn Game.sleep(edit self) -> Event {
  proved require @is_under_way()

  @feed()
  if @season == :nursing { @pup.grow_lungs(breath_per_night, mother_breath) }

  // A pup that has slept in the den stays there until its mother calls it.
  hole = @leader().at
  if hole == den { @is_pup_along = false }
  @has_pup_swum = false
  @strength = @full_strength()

  (drift, is_gale) = (@drift(), @is_gale_tonight())
  cracks_open = @sea.holes.size - @fjord.holes.size
  crack = if is_gale { @fjord.cracks.get(cracks_open) } else { none }

  @sea.pass_night(drift)
  if crack is some(opened) { @sea.open_crack(opened) }

  // The seal wakes beside its hole, so that one is attended on the new day too.
  @sea.scrape(hole)
  if edit @bear is some(bear) { bear.pass_night(@sea, is_gale) }

  (is_shut_in, is_caught) = (not @sea.is_open(@pup.at), @bear?.at == hole)
  @ending = loss_by_morning(@season, @mother_fat, @pup_fat, is_shut_in, is_caught)
  if @ending is none { @turn_calendar() }
  :slept
}

fn Game.feed(edit self) {
  if @season == :alone {
    @pup_fat = fat.burned(@pup_fat, fat.young_burn)
    return
  }

  @mother_fat = fat.burned(@mother_fat, fat.mother_burn)
  @pup_fat = fat.burned(@pup_fat, fat.pup_burn(@has_pup_swum, @pup.at == den))
  if @pup.at == @mother.at {
    milk = fat.milk(@mother_fat, @pup_fat)
    @mother_fat -= milk
    @pup_fat += milk
  }
}

// How a night has lost the game, if it has. Of two losses, the one in the earlier row is told.
table loss_by_morning(
  season: Season,
  mother_fat: Fat,
  pup_fat: Fat,
  is_shut_in: Bool,
  is_caught: Bool,
) -> Ending? {
  :nursing | 0 | _ | _    | _    => :mother_starved
  :nursing | _ | 0 | _    | _    => :pup_starved
  :nursing | _ | _ | true | _    => :den_frozen
  :nursing | _ | _ | _    | true => :mother_caught
  :alone   | _ | 0 | _    | _    => :young_starved
  :alone   | _ | _ | _    | true => :young_caught
  _        | _ | _ | _    | _    => none
}

fn Game.turn_calendar(edit self) {
  proved require @ending is none

  if @day < @last_day() {
    @day += 1
  } else if @season == :alone {
    @ending = :survived
  } else {
    @bear = fresh_bear(@fjord, @has_bear())
    @season = :spring
  }
}

// The young seal keeps its breath and its map, and has put on fat. Everything else starts afresh.
fn Game.set_out(edit self) -> Event {
  proved require @season == :spring

  @sea = with_den_scraped(@fjord.next_ice())
  @pup.return_to_birthplace()
  @pup_fat = min(@pup_fat + fat.summer_fat, most_fat)
  @is_pup_along = false
  @season = :alone
  @day = 1
  @strength = young_strength
  :set_out
}
