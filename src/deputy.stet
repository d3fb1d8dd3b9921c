// The Keeper's deputy, who knows only what is on the screen: the page, stores, omens and vow.
//
// The deputy also vouches for each new reign, by playing it through before the player sees it.
import random
import ./creed { creed_at }
import ./disaster { Disaster }
import ./event { Event, Report }
import ./memo { Place, places }
import ./reign {
  Reign, Remedy, bottle_size, dabs_per_year, ordinary_season, season_effect, season_of, store_limit,
}
import ./stores { Store }
import ./word { Word, damaged_copies }

pub data Advice { remedy: Remedy, place: Place }

// How many seasons past the omens the deputy supposes that the page will go on as it is.
const horizon = 10

// How much worry a dab has to relieve before it is worth spending.
const worry_per_dab = 1500

// A store's shortfall is measured from here. It is above the limit so that even a full store is
// worth something, or the deputy wouldn't mind its being drained. How far above is a matter of
// tuning.
const ample_store = store_limit + 50

// This outweighs any worry about stores that are merely low.
const fear_of_falling = 1_000_000

// With more than this in winter, some of the spring's issue won't fit in the bottle. The deputy
// doesn't count on the College's extra dab.
const dabs_that_keep = bottle_size - dabs_per_year

fn omen_for(omens: [Disaster], copy_number: Int) -> Disaster? {
  omens.first_where(omen => omen.copy_number == copy_number)
}

// Whether the Office would get through this season, going by the omens.
fn looks_safe(reign: Reign, omens: [Disaster]) -> Bool {
  reign.can_bear_season(omen_for(omens, reign.copy_number))
}

// How bad things will look if nothing more is done. A shortfall counts as its square, so the deputy
// will trade a store that is plentiful for one that is scarce.
fn worry(reign: Reign, omens: [Disaster]) -> Int {
  foreseen = 1 + reign.foresight()  // This season, and those that can be seen after it.
  var stores = reign.stores, fear = 0
  for ahead in 0..foreseen {
    change = season_effect(reign.memo.ripened(ahead), omen_for(omens, reign.copy_number + ahead))
    stores = stores.plus(change).at_most(store_limit)
    if stores.exhausted() is not none { fear += fear_of_falling }
  }

  drift = ordinary_season(reign.memo.ripened(foreseen))
  later = stores.plus(drift.times(min(reign.seasons_left() - foreseen, horizon)))
  fear + Store.all.sum(store => max(ample_store - later.amount(store), 0).pow(2))
}

// While a vow is in reach, the deputy won't take a word from its creed, or keep one from joining
// it.
fn is_against_vow(reign: Reign, remedy: Remedy, place: Place) -> Bool {
  vow = reign.vow else return false
  if reign.vow_progress() is not some(:in_reach(_)) { return false }

  if creed_at(reign.memo, place) == vow.creed { return remedy is :restore }
  creed_at(reign.memo.ripened(damaged_copies), place) == vow.creed
}

// The best use of the brush just now, or none if the page is best left to ripen.
pub fn advice(reign: Reign) -> Advice? {
  require not reign.is_over()
  claim if result is some(given) { reign.remedy_refusal(given.remedy, given.place) is none }
  claim if result is some(given) { respects_vow(reign, given) }

  // If the Office would get through this season, it still would after the order.
  claim if reign.would_last_season() and result is some(given) {
    reign.after_brush(given.remedy, given.place) is some(mended) and mended.would_last_season()
  }

  given = try best_order(reign.without_fate(), reign.omens())
  proof order_is_as_it_looks(reign, given)
  given
}

// While the vow can still be fulfilled, the word isn't restored if it is the creed's, and isn't
// touched at all if it would become so.
spec fn respects_vow(reign: Reign, given: Advice) -> Bool {
  vow = reign.vow else return true
  if not 0 < 70 - vow.seasons <= 101 - reign.copy_number { return true }
  if creed_at(reign.memo, given.place) == vow.creed { return given.remedy is :rescue }
  damage = reign.memo.word(given.place).damage else return true
  turned = reign.memo.with_word(given.place, Word { sense: damage.toward })
  creed_at(turned, given.place) != vow.creed
}

// Two reigns that look the same get the same advice, whatever their fates have in store.
pub proof fn advice_ignores_fate(one: Reign, other: Reign) {
  require not one.is_over() and not other.is_over()
  require one.copy_number == other.copy_number and one.memo == other.memo
  require one.stores == other.stores and one.dabs == other.dabs and one.vow == other.vow
  require one.omens() == other.omens()
  claim advice(one) == advice(other)
}

// The omens tell the deputy all that the fate would about this season.
proof fn looks_are_true(reign: Reign) {
  claim looks_safe(reign.without_fate(), reign.omens()) == reign.would_last_season()

  prove omen_for(reign.omens(), reign.copy_number) == reign.disaster_now()
}

// So an order that is tried out without the fate looks safe just if it is.
proof fn order_is_as_it_looks(reign: Reign, given: Advice) {
  require not reign.is_over()
  claim looks_safe(reign.without_fate(), reign.omens()) == reign.would_last_season()
  claim if reign.without_fate().after_brush(given.remedy, given.place) is some(trial) {
    reign.after_brush(given.remedy, given.place) is some(mended)
      and looks_safe(trial, reign.omens()) == mended.would_last_season()
  }

  looks_are_true(reign)
  if reign.after_brush(given.remedy, given.place) is some(mended) {
    looks_are_true(mended)

    // The mended reign is judged by the same omens, since the brush doesn't change them.
    prove mended.omens() == reign.omens()
    prove reign.without_fate().after_brush(given.remedy, given.place) == mended.without_fate()
  }
}

fn best_order(reign: Reign, omens: [Disaster]) -> Advice? {
  require not reign.is_over()
  claim if result is some(given) { reign.remedy_refusal(given.remedy, given.place) is none }
  claim if result is some(given) { respects_vow(reign, given) }
  claim if looks_safe(reign, omens) and result is some(given) {
    reign.after_brush(given.remedy, given.place) is some(mended) and looks_safe(mended, omens)
  }

  // A rescue can wait until the last moment, unless the fluid is about to dry up in the bottle.
  has_spare_fluid = season_of(reign.copy_number) is :winter and reign.dabs > dabs_that_keep
  price = if has_spare_fluid { 1 } else { worry_per_dab }
  is_safe = looks_safe(reign, omens)
  var best: Advice? = none, least_worry = worry(reign, omens)
  for place in places {
    for remedy in Remedy.all {
      can_wait = remedy is :rescue and reign.memo.word(place).ripe_sense() is none
      if can_wait and not has_spare_fluid { continue }
      if is_against_vow(reign, remedy, place) { continue }

      trial = reign.after_brush(remedy, place) else continue
      if trial.is_over() or (is_safe and not looks_safe(trial, omens)) { continue }
      total = worry(trial, omens) + remedy.dabs * price
      if total < least_worry {
        best = Advice { remedy, place }
        least_worry = total
      }
    }
  }

  best
}

// Follows all of the deputy's advice for this copy, and then passes the season.
pub fn serve_season(edit reign: Reign) -> Report {
  require not reign.is_over()
  claim reign.fate == old reign.fate

  // The deputy never loses a season that pressing Enter would have got through.
  claim if (old reign).would_last_season() { reign.outcome is not :fell(_) }

  // The deputy gets no rehearsal and no second try.
  claim Reign.pass_season.calls.size == 1

  var events = List<Event>()
  while advice(reign) is some(given) {
    invariant if (old reign).would_last_season() { reign.would_last_season() }

    events += reign.apply(given.remedy, given.place) catch _ { panic("advice is never refused") }
  }

  season = reign.pass_season()
  Report { ..season, events: events + season.events }
}

// How a reign ends if the deputy holds the brush from the first copy.
fn deputy_reign(fate: u64) -> Reign {
  claim result.fate == fate and result.outcome is not :reigning

  var reign = Reign(fate)
  while not reign.is_over() { _ = serve_season(edit reign) }
  reign
}

pub fn deputy_survives(fate: u64) -> Bool {
  spec last = deputy_reign(fate)
  claim result == (last.copy_number == 100 and every store: Store { last.stores.amount(store) > 0 })

  deputy_reign(fate).outcome is :survived
}

// A test shows that the deputy survives this fate, so the search below always has an answer.
const fate_of_last_resort: u64 = 1

// Draws fates from the seed until it finds one that the deputy survives.
pub fn survivable_fate(seed: u64, attempts: Size = 20) -> u64 {
  claim deputy_survives(result)

  var rng = random.new(seed)
  for _ in 0..attempts {
    fate = rng.next()
    if deputy_survives(fate) { return fate }
  }

  if not deputy_survives(fate_of_last_resort) { panic("the fate of last resort can be survived") }
  fate_of_last_resort
}
