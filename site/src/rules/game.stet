// The whole game, as one value that only `Game.play` can change.
import ./fat { Fat, most_fat }
import ./fjord { Fjord }
import ./sea { Count, Sea, den }
import ./seal { Seal, Swim }

pub const nursing_days = 16
pub const first_swim_day = 2
pub const gale_every = 4

pub const mother_breath = 240
pub const newborn_breath = 100
pub const breath_per_swim = 4

pub const mother_strength = 30
pub const meters_per_strength = 60
pub const fishing_cost = 3

pub type Move = swim(to: Int) | fish | take_pup | leave_pup | sleep

// What came of a move, for the page to show.
pub type Event =
  | swam(swim: Swim, scraped: Int)
  | fished(count: Int)
  | pup_joined
  | pup_stayed
  | slept

pub type Refusal =
  | not_now
  | no_such_swim
  | frozen_shut
  | too_tired
  | no_fish
  | too_full
  | pup_too_young
  | not_at_den

pub type Ending = mother_starved | pup_starved | den_frozen

// A gap that the mother and her pup have crossed together. It has no direction.
pub data Route { low: Int, high: Int }

pub fn Route.between(a: Int, b: Int) -> Route { Route { low: min(a, b), high: max(a, b) } }

pub type Game {
  fjord: Fjord,
  pub readonly sea: Sea,
  pub readonly day: Int = 1,
  pub readonly strength: Count = mother_strength,
  pub readonly mother: Seal,
  pub readonly mother_fat: Fat = 9,
  pub readonly pup: Seal,
  pub readonly pup_fat: Fat = 4,
  pub readonly is_pup_along: Bool = false,
  pub readonly has_pup_swum: Bool = false,
  pub readonly routes: List<Route> = [],
  pub readonly ending: Ending? = none,
}
  // The mother is always at an open hole, which she keeps from freezing.
  claim @sea.is_open(@mother.at) and @sea.holes[@mother.at].is_attended

  // The pup is either with her or in the den.
  claim @pup.at == (if @is_pup_along { @mother.at } else { den })

  // A route only ever joins holes that the pup has been to.
  claim every route in @routes { @pup.knows(route.low) and @pup.knows(route.high) }

pub fn Game.new(take fjord: Fjord) -> Game {
  var sea = fjord.frozen_over()
  if not sea.is_open(den) { panic("a fjord has to have an open den") }
  sea.scrape(den)
  mother = Seal.grown(mother_breath, sea)
  Game { fjord, sea, mother, pup: Seal.newborn(newborn_breath) }
}

pub fn Game.play(edit self, move: Move) -> Event {
  claim if fails { identical(self, old self) }

  if @ending is not none { fail Refusal.not_now }
  match move {
    :swim(to) => @swim(to)
    :fish => @fish()
    :take_pup => @take_pup()
    :leave_pup => @leave_pup()
    :sleep => @sleep()
  }
}

// The game as it would be after some moves, or none if any of them would be refused.
pub fn Game.after(self, moves: [Move]) -> Game? {
  var later = copy self
  for move in moves {
    _ = later.play(move) catch _ { return none }
  }

  later
}

// The shortest breath among the seals who'd go on the next swim.
pub fn Game.breath(self) -> Count {
  if @is_pup_along { min(@mother.breath, @pup.breath) } else { @mother.breath }
}

pub fn Game.travel_cost(self, swim: Swim) -> Count {
  swim.meters().ceil_div(meters_per_strength) + (if @is_pup_along { 1 } else { 0 })
}

fn Game.swim(edit self, to: Int) -> Event {
  if to == @mother.at or not @sea.has_hole(to) { fail Refusal.no_such_swim }
  if @mother.knows(to) and not @sea.is_open(to) { fail Refusal.frozen_shut }

  swim = @mother.plan_swim(@sea, to, @breath())
  scraped = @sea.holes[swim.end()].ice
  cost = @travel_cost(swim) + scraped
  if cost > @strength { fail Refusal.too_tired }

  @strength -= cost
  @mother.swim(@sea, swim)
  if @is_pup_along {
    @pup.swim(@sea, swim)
    @pup.grow_lungs(breath_per_swim, mother_breath)
    @has_pup_swum = true

    route = Route.between(swim.from, swim.to)
    if swim.arrives() and not @routes.has(route) { @routes.push(route) }
  }

  @sea.scrape(swim.end())
  :swam(swim, scraped)
}

fn Game.fish(edit self) -> Event {
  ground = @sea.ground_under(@mother.at) else fail Refusal.no_fish
  if @sea.grounds[ground].fish == 0 { fail Refusal.no_fish }
  if @mother_fat == most_fat { fail Refusal.too_full }
  if fishing_cost > @strength { fail Refusal.too_tired }

  count = min(@sea.grounds[ground].fish, most_fat - @mother_fat)
  @strength -= fishing_cost
  @sea.take_fish(ground, count)
  @mother_fat += count
  :fished(count)
}

fn Game.take_pup(edit self) -> Event {
  if @is_pup_along { fail Refusal.not_now }
  if @day < first_swim_day { fail Refusal.pup_too_young }
  if @mother.at != den { fail Refusal.not_at_den }

  @is_pup_along = true
  :pup_joined
}

fn Game.leave_pup(edit self) -> Event {
  if not @is_pup_along { fail Refusal.not_now }
  if @mother.at != den { fail Refusal.not_at_den }

  @is_pup_along = false
  :pup_stayed
}

pub fn Game.is_gale_tonight(self) -> Bool { @day % gale_every == 0 and @day < nursing_days }

// By how many percent the gaps will widen tonight.
pub fn Game.drift(self) -> Count {
  if @is_gale_tonight() { 5 } else { 1 }
}

fn Game.sleep(edit self) -> Event {
  @feed()
  drift = @drift()
  crack = if @is_gale_tonight() { @fjord.cracks.get(@day / gale_every - 1) } else { none }

  @sea.pass_night(drift)
  if crack is some(hole) { @sea.open_crack(hole) }

  // She wakes beside her hole, so it's attended on the new day too.
  @sea.scrape(@mother.at)

  // A pup that has slept in the den stays there until she calls it.
  if @mother.at == den { @is_pup_along = false }
  @has_pup_swum = false
  @strength = mother_strength
  @ending = @fate()
  if @ending is none { @day += 1 }
  :slept
}

fn Game.feed(edit self) {
  @mother_fat = fat.burned(@mother_fat, fat.mother_burn)
  @pup_fat = fat.burned(@pup_fat, fat.pup_burn(@has_pup_swum, @pup.at == den))
  if @pup.at == @mother.at {
    milk = fat.milk(@mother_fat, @pup_fat)
    @mother_fat -= milk
    @pup_fat += milk
  }
}

fn Game.fate(self) -> Ending? {
  if @mother_fat == 0 { return :mother_starved }
  if @pup_fat == 0 { return :pup_starved }
  if not @sea.is_open(@pup.at) { return :den_frozen }
  none
}
