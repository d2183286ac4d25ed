// The water, and the current that carries it. Column 0 is the upstream edge.

pub const length = 39
pub const lanes = 7

pub type Column = Int where 0 <= it < length
pub type Lane = Int where 0 <= it < lanes
pub data Spot { column: Column, lane: Lane }

// Gritty water is as good to eat as clean water, but it startles a jumpy clam.
pub type Water = clean | gritty | foul

// The water in one column, from bank to bank.
pub type Strip = [Water; lanes]

pub const clean_strip: Strip = [Water.clean; lanes]

pub type River { strips: [Strip; length] }

pub fn River.new() -> River {
  claim every spot: Spot { result.at(spot) == :clean }

  River { strips: [clean_strip; length] }
}

pub fn River.at(self, spot: Spot) -> Water { @strips[spot.column][spot.lane] }

// Away from the upstream edge, all of the water in `after` was one column upstream in `before`.
pub spec fn has_drifted(before: River, after: River) -> Bool {
  every spot: Spot {
    if spot.column > 0 {
      after.at(spot) == before.at(Spot { ..spot, column: spot.column - 1 })
    }
  }
}

// Moves all of the water one column downstream, and lets `entering` in behind it.
pub fn River.flow(edit self, entering: Strip) {
  claim has_drifted(old self, self)
  claim every lane: Lane { @at(Spot { column: 0, lane }) == entering[lane] }

  for column in reverse 1..length { @strips[column] = @strips[column - 1] }
  @strips[0] = entering
}
