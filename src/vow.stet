// The Keeper's oath that one creed will rule for most of the reign.
import ./creed { Creed }

pub const seasons_vowed = 70

// `seasons` counts those that have been obeyed under the creed since the vow was made.
pub data Vow { creed: Creed, seasons: Size = 0 }

pub type Standing =
  | in_reach(to_spare: Int)
  | too_late
  | fulfilled  // It only remains for the Office to endure.

pub fn Vow.standing(self, seasons_left: Int) -> Standing {
  needed = seasons_vowed - @seasons
  if needed <= 0 { return :fulfilled }
  if needed > seasons_left { :too_late } else { :in_reach(seasons_left - needed) }
}

expect Vow { creed: :wild, seasons: 12 }.standing(67) == :in_reach(9)
expect Vow { creed: :wild, seasons: 69 }.standing(1) == :in_reach(0)
expect Vow { creed: :wild, seasons: 68 }.standing(1) == :too_late
expect Vow { creed: :wild, seasons: 70 }.standing(1) == :fulfilled
