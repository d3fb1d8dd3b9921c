// Smudging a word on purpose, which the Keeper may do once in each age.
part of reign

pub const dabs_to_coax = 1

pub type CoaxRefusal =
  | sacred
  | damaged
  | no_look_alike
  | too_late
  | already_coaxed
  | too_little_fluid

fn age_of(copy_number: CopyNumber) -> Int { (copy_number - 1) / seasons_per_age + 1 }

// Why a word can't be coaxed this way, even with a dab and the age's coax in hand. `toward` is none
// if the Keeper named a word that has no place there.
pub fn Reign.path_refusal(self, place: Place, toward: Sense?) -> CoaxRefusal? {
  target = @memo.word(place)
  if target.is_sacred() { return :sacred }
  if target.damage is not none { return :damaged }
  sense = toward else return :no_look_alike
  if not place.look_alikes(target.sense).has(sense) { return :no_look_alike }
  if @copy_number + damaged_copies > last_copy { return :too_late }
  none
}

// Smudges a word just as the copier might have.
pub fn Reign.coax(edit self, place: Place, toward: Sense?) -> Event {
  require not @is_over()

  spec target = (old @memo).word(place)
  spec is_first_of_age =
    not (old @last_coaxed is some(earlier) and (earlier - 1) / 10 == ((old @copy_number) - 1) / 10)
  claim succeeds
    == (not target.is_sacred()
      and target.damage is none
      and toward is some(sense)
      and can_be_misread(place.spelling(target.sense), place.spelling(sense))
      and @copy_number <= 97
      and is_first_of_age
      and old @dabs >= 1)
  claim if fails { self == old self }

  // It costs a dab and the age's coax. It leaves the stores, the fate and the vow alone.
  claim if succeeds {
    self == Reign { ..old self, memo: @memo, dabs: old @dabs - 1, last_coaxed: @copy_number }
  }

  claim if succeeds and toward is some(sense) {
    @memo.word(place) == Word { ..target, damage: Damage { toward: sense, wear: 1 } }
  }

  claim every other: Place {
    other == place or @memo.word(other) == (old @memo).word(other)
  }

  if @path_refusal(place, toward) is some(reason) { fail reason }
  if @last_coaxed is some(earlier) and age_of(earlier) == age_of(@copy_number) {
    fail CoaxRefusal.already_coaxed
  }

  if @dabs < dabs_to_coax { fail CoaxRefusal.too_little_fluid }

  sense = toward else panic("a path leads to a look-alike")
  @dabs -= dabs_to_coax
  @last_coaxed = @copy_number
  @memo = @memo.smudged(place, sense)
  :coaxed(Coaxing {
    was: @memo.spelling(place),
    toward: place.spelling(sense),
    printed: @memo.printed_sentence(place.department),
  })
}
