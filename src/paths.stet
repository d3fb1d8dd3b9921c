// The coaxes that are open to the Keeper, and what would come of each.
import ./creed { Creed, creed_at }
import ./memo { Place, places }
import ./reign { Prospect, Reign, Turn }
import ./vocabulary { Reading, Sense }
import ./word { damaged_copies }

// `creed` is the look-alike's, and is none for the Founder's word. `turn` is what the word's
// warning would show after the coax.
pub data Opening { place: Place, creed: Creed?, turn: Turn }

pub fn opening(reign: Reign, place: Place, toward: Sense) -> Opening? {
  if reign.path_refusal(place, toward) is not none { return none }

  prospect = Prospect(reign.memo.smudged(place, toward), damaged_copies)
  Opening { place, creed: creed_at(prospect.later, place), turn: prospect.turn(place.department) }
}

// They are in page order, and then alphabetical by look-alike.
pub fn openings(reign: Reign) -> List<Opening> {
  places.flat_map(place => {
    place.look_alikes(reign.memo.word(place).sense)
      .sorted_by(toward => place.spelling(toward))
      .filter_map(toward => opening(reign, place, toward))
  })
}

// If the Keeper coaxes a word, does nothing more and the Office lasts, the word stands for two more
// copies and turns in the third, just as its path said. This is only here to be proved.
pub fn paths_come_true(reign: Reign, place: Place, toward: Sense) -> Bool {
  require not reign.is_over()
  claim result

  var eve = reign
  _ = eve.coax(place, toward) catch _ { return true }
  path = opening(reign, place, toward) else return false
  _ = eve.pass_season()
  if not eve.is_over() { _ = eve.pass_season() }
  if eve.is_over() { return eve.outcome is :fell(_) }

  var later = copy eve
  _ = later.pass_season()
  if later.is_over() { return later.outcome is :fell(_) }

  (was, now) = (eve.memo.reading(place.department), later.memo.reading(place.department))
  eve.memo.word(place).sense == reign.memo.word(place).sense
    and later.memo.word(place).sense == toward
    and path.creed == creed_at(later.memo, place)
    and path.turn.reading == now
    and path.turn.change == now.effect().minus(was.effect())
}
