// Helps tests to reach the whole of a reign.
import random
import ../deputy { advice, survivable_fate }
import ../disaster { Hazard }
import ../memo { places }
import ../reign { Reign, Remedy }

// Every position in some reigns that the deputy plays to the hundredth copy, both before and after
// each use of the brush. The deputy is a narrow player, so each season also has a position in which
// the brush was used at random, and each reign is also neglected until it falls.
pub fn positions(reigns: Int) -> List<Reign> {
  var found = List<Reign>(), rng = random.new(1)
  for seed in 0..reigns {
    var reign = Reign(survivable_fate(u64(seed)))
    var neglected = reign
    while not neglected.is_over() {
      found.push(neglected)
      _ = neglected.pass_season()
    }

    while not reign.is_over() {
      found.push(reign)
      if meddled(reign, edit rng) is some(other) { found.push(other) }
      while advice(reign) is some(given) {
        _ = reign.apply(given.remedy, given.place) catch _ { panic("advice is never refused") }
        found.push(reign)
      }

      _ = reign.pass_season()
    }
  }

  found
}

// The reign after some use of the brush, if that is allowed and the Office outlives it.
fn meddled(reign: Reign, edit rng: random.Rng) -> Reign? {
  remedy = try rng.choice(Remedy.all)
  place =
    try rng.choice(places.filter(each_place => reign.remedy_refusal(remedy, each_place) is none))
  var changed = reign
  _ = changed.apply(remedy, place) catch _ { panic("it was allowed") }
  if changed.is_over() { none } else { changed }
}

// What really comes of doing nothing for this many seasons, smudges and all.
pub fn left_alone(reign: Reign, seasons: Int) -> Reign {
  var later = reign
  for _ in 0..seasons {
    if not later.is_over() { _ = later.pass_season() }
  }

  later
}

pub fn survives_enter(reign: Reign) -> Bool { left_alone(reign, 1).outcome is not :fell(_) }

// The disaster that strikes in this season, and what it takes from the stores.
pub fn blow(reign: Reign) -> (Hazard, Int)? {
  if reign.is_over() { return none }
  var later = copy reign
  for event in later.pass_season().events {
    if event is :struck(due, cost) { return (due.hazard, cost) }
  }

  none
}
