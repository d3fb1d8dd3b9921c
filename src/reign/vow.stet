// The Keeper's oath that one creed will rule for most of the reign.
part of reign

pub const seasons_vowed = 70

// `seasons` counts those that have been obeyed under the creed since the vow was made.
pub data Vow { creed: Creed, seasons: Size = 0 }

pub type VowProgress =
  | in_reach(to_spare: Int)
  | too_late
  | fulfilled  // It only remains for the Office to endure.

pub fn Vow.progress(self, seasons_left: Int) -> VowProgress {
  needed = seasons_vowed - @seasons
  if needed <= 0 { return :fulfilled }
  if needed > seasons_left { :too_late } else { :in_reach(seasons_left - needed) }
}

expect Vow { creed: :wild, seasons: 12 }.progress(67) == :in_reach(9)
expect Vow { creed: :wild, seasons: 69 }.progress(1) == :in_reach(0)
expect Vow { creed: :wild, seasons: 68 }.progress(1) == :too_late
expect Vow { creed: :wild, seasons: 70 }.progress(1) == :fulfilled

pub type VowRefusal = already_vowed(Creed) | too_late

pub fn Reign.make_vow(edit self, creed: Creed) -> Event {
  require not @is_over()
  claim succeeds == (old @vow is none and @copy_number <= 31)
  claim self == if fails { old self } else { Reign { ..old self, vow: Vow { creed, seasons: 0 } } }

  if @vow is some(made) { fail VowRefusal.already_vowed(made.creed) }
  if @seasons_left() < seasons_vowed { fail VowRefusal.too_late }
  @vow = Vow { creed }
  :vowed(creed)
}

pub fn Reign.vow_progress(self) -> VowProgress? {
  claim (result is none) == (@vow is none)
  claim if @vow is some(vow) and not @is_over() {
    spare = (101 - @copy_number) - (70 - vow.seasons)
    match result {
      some(:in_reach(to_spare)) => vow.seasons < 70 and to_spare == spare and spare >= 0
      some(:too_late) => spare < 0
      else => vow.seasons >= 70
    }
  }

  @vow?.progress(@seasons_left())
}

pub fn Reign.has_kept_vow(self) -> Bool {
  claim result == (@outcome is :survived and @vow is some(vow) and vow.seasons >= 70)
  claim not (result and @vow_progress() is some(:too_late))

  @outcome is :survived and @vow_progress() is some(:fulfilled)
}
