// What the Keeper can see coming, supposing that the brush is left alone.
part of reign

// How many copies ahead can be seen from this one. Any further, and a word that is still clean
// could turn in time to make a lie of what was foretold. Nothing is seen beyond the last copy.
pub fn Reign.foresight(self) -> Int { min(damaged_copies, last_copy - @copy_number) }

// The page just before and just after a copy that is still to be made.
pub data Prospect { eve: Memo, later: Memo }

// It is inline so that `paths`, which asks for three copies many times over, has its loops
// unrolled.
pub inline fn Prospect.new(page: Memo, copies: Int) -> Prospect {
  Prospect { eve: page.ripened(copies - 1), later: page.ripened(copies) }
}

fn Prospect.has_turn_at(self, place: Place) -> Bool {
  @later.word(place).sense != @eve.word(place).sense
}

// How a sentence will be read after a copy, and what that will change in its effect. A verb
// multiplies its noun, so two words that turn at once have only a joint effect.
pub data Turn { reading: Reading, change: Stores }

pub fn Prospect.turn(self, department: Department) -> Turn {
  (was, now) = (@eve.reading(department), @later.reading(department))
  Turn { reading: now, change: now.effect().minus(was.effect()) }
}

// `turning` is the one or two words of a sentence that will turn this many copies from now.
pub data Warning { copies: Int, turning: List<Place>, turn: Turn }

// The sentences that are going to turn, soonest first and then in page order.
pub fn Reign.warnings(self) -> List<Warning> {
  var warnings = List<Warning>()
  for copies in 1..=@foresight() {
    prospect = Prospect(@memo, copies)
    for department in Department.all {
      var turning = List<Place>()
      for part in Part.all {
        place = Place { department, part }
        if prospect.has_turn_at(place) { turning.push(place) }
      }

      if turning.is_empty() { continue }
      warnings.push(Warning { copies, turning, turn: prospect.turn(department) })
    }
  }

  warnings
}

// The disasters that can be seen coming, soonest first, including any that strikes this season.
pub fn Reign.omens(self) -> List<Disaster> {
  claim every omen in result {
    @copy_number <= omen.copy_number <= min(@copy_number + 3, 100)
  }

  year = year_of(@copy_number)
  [year, year + 1]
    .filter_map(each_year => disaster_of_year(@fate, each_year))
    .filter(omen => @copy_number <= omen.copy_number <= @copy_number + @foresight())
}

// The page that this omen's disaster will find, and so the one that sets its cost.
pub fn Reign.page_facing(self, omen: Disaster) -> Memo {
  @memo.ripened(omen.copy_number - @copy_number)
}

// A change of ruler that is to come. `lost` is the outgoing ruler's sacred words that turn with it.
pub data Portent { incoming: Creed?, outgoing: Creed?, lost: List<Place> }

// The change of ruler that can be seen this many copies ahead.
pub fn Reign.portent(self, copies: Int) -> Portent? {
  claim result is none or (1 <= copies <= 3 and @copy_number + copies <= 100)

  if not 1 <= copies <= @foresight() { return none }
  prospect = Prospect(@memo, copies)
  (outgoing, incoming) = (ruling_creed(prospect.eve), ruling_creed(prospect.later))
  if incoming == outgoing { return none }

  held = outgoing?.sacred_words(prospect.eve) else []
  Portent { incoming, outgoing, lost: held.filter(place => prospect.has_turn_at(place)) }
}

// How many copies from now this word will become sacred, if that can be seen.
pub fn Reign.copies_until_sacred(self, place: Place) -> Int? {
  word = @memo.word(place)
  copies = sacred_age - word.age
  if 1 <= copies <= @foresight() and word.ripened(copies).is_sacred() { copies } else { none }
}
