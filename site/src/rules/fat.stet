// Fat is counted in fish. A seal that has none left in the morning has starved.

pub const most_fat = 12
pub type Fat = Int where 0 <= it <= most_fat

pub const mother_burn = 2
pub const young_burn = 4
pub const most_milk = 3

// What the young seal gains in the open water between its two winters.
pub const summer_fat = 4

// The mother's milk dries up before she's too thin to last another night.
pub const mother_reserve = mother_burn + 1

pub fn burned(fat: Fat, burn: u8) -> Fat { max(fat - burn, 0) }

// The pup burns one fat a night, one more after a day's swimming, and one more out in the wind.
pub fn pup_burn(has_swum: Bool, is_in_den: Bool) -> u8 {
  1 + (if has_swum { 1 } else { 0 }) + (if is_in_den { 0 } else { 1 })
}

// How much fat passes from the mother to the pup, on a night that they spend together.
pub fn milk(mother: Fat, pup: Fat) -> Int {
  claim 0 <= result <= most_milk and pup + result <= most_fat

  // Nursing never leaves her unable to get through the next night.
  claim result == 0 or mother - result > mother_burn

  max(min(min(most_milk, most_fat - pup), mother - mother_reserve), 0)
}

expect milk(10, 4) == 3 and milk(10, 11) == 1 and milk(5, 4) == 2 and milk(2, 0) == 0
expect pup_burn(false, true) == 1 and pup_burn(true, true) == 2 and pup_burn(true, false) == 3
