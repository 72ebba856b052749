import ./fjord { Fjord }
import ./game { Game, Move }
import ./sea { Ground, Hole, Spot }

// These holes lie in a line, at 0, 90, 210 and 440 meters east of the den.
pub const near = 1
pub const bank = 2
pub const far = 3

// The first gale opens this one, 110 meters north of the den.
pub const crack = 4

pub fn straight_fjord() -> Fjord {
  Fjord {
    holes: [
      Hole { name: "Den", origin: Spot { x: 0, y: 0 } },
      Hole { name: "Near", origin: Spot { x: 90, y: 0 }, ice: 1 },
      Hole { name: "Bank", origin: Spot { x: 210, y: 0 }, ice: 2 },
      Hole { name: "Far", origin: Spot { x: 440, y: 0 } },
    ],
    grounds: [Ground { name: "Cod Bank", middle: Spot { x: 240, y: 0 }, fish: 5 }],
    cracks: [Hole { name: "Crack", origin: Spot { x: 0, y: -110 }, ice: 1 }],
  }
}

pub fn played(moves: [Move]) -> Game {
  Game(straight_fjord()).after(moves) else panic("a move was refused")
}
