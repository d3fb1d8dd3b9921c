// Rules that compare two reigns, or span several seasons. The game calls none of this, which is
// only here to be proved. A claim can't pass a season, so a rule about passing them is a function
// that plays them out, returns whether the rule held, and claims that it always does.
part of reign

// Two Keepers who share a fate meet the same disasters, whatever each has done.
pub proof fn disasters_are_fated(one: Reign, other: Reign) {
  require one.fate == other.fate and one.copy_number == other.copy_number
  claim one.disaster_now() == other.disaster_now()
  claim one.omens() == other.omens()
}

// They have the same luck at the copier too. If a word is the same on both of their pages, it is
// the same in both of the next copies, whatever the other words, the stores and the bottles hold.
pub fn smudges_are_fated(edit one: Reign, edit other: Reign, index: Int) -> Bool {
  require one.fate == other.fate and one.copy_number == other.copy_number
  require not one.is_over() and not other.is_over()
  require 0 <= index < 24 and one.memo.words[index] == other.memo.words[index]
  claim result

  _ = one.pass_season()
  _ = other.pass_season()
  one.is_over() or other.is_over() or one.memo.words[index] == other.memo.words[index]
}

// If the Keeper does nothing and the Office lasts, one of the next three copies has a new ruler
// just when a portent said so, and it is the one that was foretold.
pub fn portents_come_true(reign: Reign, copies: Int) -> Bool {
  require not reign.is_over() and 1 <= copies <= 3
  claim result

  var eve = reign
  if copies >= 2 { _ = eve.pass_season() }
  if copies == 3 and not eve.is_over() { _ = eve.pass_season() }
  if eve.is_over() { return true }

  var later = copy eve
  _ = later.pass_season()
  if later.is_over() { return true }

  proof smudges_unseat_nobody(reign.memo.ripened(copies - 1), eve.memo)
  proof smudges_unseat_nobody(reign.memo.ripened(copies), later.memo)
  (outgoing, incoming) = (ruling_creed(eve.memo), ruling_creed(later.memo))
  portent = reign.portent(copies) else return incoming == outgoing
  incoming != outgoing and portent.incoming == incoming and portent.outgoing == outgoing
}
