// The coaxes that are open to the Keeper, and what would come of each.
part proofs/paths

import ./creed { Creed, creed_at }
import ./memo { Place, places }
import ./reign { Prospect, Reign, Turn }
import ./vocabulary { Sense }
import ./word { damaged_copies }

// `creed` is the look-alike's, and is none for the Founder's word. `turn` is what the word's
// warning would show after the coax.
pub data CoaxPath { place: Place, creed: Creed?, turn: Turn }

pub fn coax_path(reign: Reign, place: Place, toward: Sense) -> CoaxPath? {
  if reign.path_refusal(place, toward) is not none { return none }

  prospect = Prospect(reign.memo.smudged(place, toward), damaged_copies)
  CoaxPath { place, creed: creed_at(prospect.later, place), turn: prospect.turn(place.department) }
}

// They are in page order, and then alphabetical by look-alike.
pub fn coax_paths(reign: Reign) -> List<CoaxPath> {
  places.flat_map(place => {
    place.look_alikes(reign.memo.word(place).sense)
      .sorted_by(toward => place.spelling(toward))
      .filter_map(toward => coax_path(reign, place, toward))
  })
}
