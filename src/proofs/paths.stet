// That paths come true. The game calls none of this, which is only here to be proved.
part of paths

// If the Keeper coaxes a word, does nothing more and the Office lasts, the word stands for two more
// copies and turns in the third, just as its path said.
pub fn paths_come_true(reign: Reign, place: Place, toward: Sense) -> Bool {
  require not reign.is_over()
  claim result

  var eve = reign
  _ = eve.coax(place, toward) catch _ { return true }
  path = coax_path(reign, place, toward) else return false
  _ = eve.pass_season()
  if not eve.is_over() { _ = eve.pass_season() }
  if eve.is_over() { return eve.outcome is :fell(_) }

  var later = copy eve
  _ = later.pass_season()
  if later.is_over() { return later.outcome is :fell(_) }

  (was, now) = (eve.memo.reading(place.department), later.memo.reading(place.department))
  eve.memo.word(place).sense == reign.memo.word(place).sense
    and later.memo.word(place).sense == toward
    and path.creed == creed_at(later.memo, place)
    and path.turn.reading == now
    and path.turn.change == now.effect().minus(was.effect())
}
