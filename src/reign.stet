// The rules of a reign: each season the Office obeys the page, and then the page is copied. What
// the Keeper can do and foresee between seasons is in the parts.
part proofs/reign, reign/brush, reign/coax, reign/foresight, reign/vow

import ./creed { Creed, ruling_creed, smudges_unseat_nobody }
import ./disaster { Disaster, disaster_of_year }
import ./event { Change, Coaxing, Event, ObeyedSeason, Report }
import ./memo { Memo, Part, Place, copier_luck, places, ran_its_course, wore_gradually }
import ./stores { Store, Stores }
import ./vocabulary { Department, Reading, Sense }
import ./word { Damage, Word, can_be_misread, damaged_copies, sacred_age }

pub const last_copy = 100

pub const store_limit = 150

// What ten thousand employees use up each season, whatever the memo says.
pub const upkeep = Stores { food: -4, money: -2, loyalty: -4 }

const starting_stores = Stores { food: 80, money: 80, loyalty: 80 }

pub const dabs_per_year = 3

// Fluid beyond this dries up.
pub const bottle_size = 6

pub const seasons_per_age = 10

// Seasons are counted by the copy that is in force.
pub type CopyNumber = Int where 1 <= it <= last_copy

pub type Season = spring | summer | autumn | winter

pub fn season_of(copy_number: CopyNumber) -> Season { Season.all[(copy_number - 1) % 4] }

pub fn year_of(copy_number: CopyNumber) -> Int { (copy_number - 1) / 4 + 1 }

pub type Outcome = reigning | survived | fell(Store)

// All luck comes from `fate` and the copy's number, so nothing that the Keeper does can change it.
pub type Reign {
  pub readonly fate: u64,
  pub readonly copy_number: CopyNumber = 1,
  pub readonly memo: Memo = Memo {},
  pub readonly stores: Stores = starting_stores,
  pub readonly dabs: Int = dabs_per_year,
  pub readonly outcome: Outcome = :reigning,
  pub readonly vow: Vow? = none,
  pub readonly last_coaxed: CopyNumber? = none,
}
  claim 0 <= @dabs <= 6

  // The Office has fallen just when a store has run out, and for want of such a store.
  claim (@outcome is :fell(_)) == (@stores.food <= 0 or @stores.money <= 0 or @stores.loyalty <= 0)
  claim if @outcome is :fell(store) { @stores.amount(store) <= 0 }
  claim if @outcome is :survived { @copy_number == 100 }

  // Once it is too late for a vow, nothing brings it back.
  claim every method {
    if (old self).vow_progress() is some(:too_late) { @vow_progress() is some(:too_late) }
  }

pub fn Reign.new(fate: u64) -> Reign {
  claim result.fate == fate and result.copy_number == 1 and result.outcome is :reigning
  claim result.vow is none
  claim every word in result.memo.words { word.sense == 0 and word.damage is none }

  Reign { fate }
}

pub fn Reign.is_over(self) -> Bool { @outcome is not :reigning }

// The seasons that are still to be obeyed, including this one.
pub fn Reign.seasons_left(self) -> Int {
  if @is_over() { 0 } else { last_copy - @copy_number + 1 }
}

// The reign as the screen shows it, for trying out the brush. Its fate is a blank, so its omens,
// its forecast and its next copy say nothing about the real ones. Nor does it recall any coax.
pub fn Reign.without_fate(self) -> Reign { Reign { ..self, fate: 0, last_coaxed: none } }

// What a season under this page does to the stores.
pub fn ordinary_season(page: Memo) -> Stores {
  bounty = ruling_creed(page)?.bounty else Stores {}
  page.effect().plus(upkeep).plus(bounty)
}

// What a season under this page does to the stores, along with any disaster that strikes in it.
pub fn season_effect(page: Memo, due: Disaster?) -> Stores {
  ordinary_season(page).plus(due?.effect(page) else Stores {})
}

pub fn Reign.disaster_now(self) -> Disaster? {
  due = try disaster_of_year(@fate, year_of(@copy_number))
  if due.copy_number == @copy_number { due } else { none }
}

// What this season will do to the stores.
pub fn Reign.forecast(self) -> Stores {
  claim every store: Store {
    result.amount(store)
      == Department.all.sum(department => @memo.reading(department).effect().amount(store))
        + upkeep.amount(store)
        + (if ruling_creed(@memo) is some(ruler) { ruler.bounty.amount(store) } else { 0 })
        - if @disaster_now() is some(due) and due.hazard.store == store {
          due.cost(@memo)
        } else {
          0
        }
  }

  season_effect(@memo, @disaster_now())
}

// Whether the Office would get through this season, with this disaster in it. The disaster is
// passed in because the deputy has no fate to ask.
pub fn Reign.can_bear_season(self, due: Disaster?) -> Bool {
  claim if due == @disaster_now() { result == @would_last_season() }

  not @is_over() and @stores.plus(season_effect(@memo, due)).exhausted() is none
}

// Whether the Office is standing, and still would be after obeying the page as it now is.
pub spec fn Reign.would_last_season(self) -> Bool {
  not @is_over() and every store: Store { @stores.amount(store) + @forecast().amount(store) > 0 }
}

// The Office obeys this copy for a season. Then, if it still stands, the next copy is made.
pub fn Reign.pass_season(edit self) -> Report {
  require not @is_over()
  claim @fate == old @fate and @last_coaxed == old @last_coaxed
  claim @is_over()
    or every index in 0..24 { wore_gradually((old @memo).words[index], @memo.words[index]) }
  claim @is_over()
    or every index in 0..24 { ran_its_course((old @memo).words[index], @memo.words[index]) }
  claim @memo
    == if @is_over() { old @memo } else { (old @memo).copied(copier_luck(@fate, @copy_number)) }
  claim every store: Store {
    @stores.amount(store)
      == min((old @stores).amount(store) + (old self).forecast().amount(store), 150)
  }

  claim (@outcome is not :fell(_)) == (old self).would_last_season()

  // No copy is skipped, and the reign is survived only by obeying the hundredth without a fall.
  claim @copy_number == old @copy_number + if @is_over() { 0 } else { 1 }
  claim (@outcome is :survived) == (old @copy_number == 100 and @outcome is not :fell(_))

  // Fluid comes with the first copy of each year, and at no other time.
  claim if @is_over() or @copy_number % 4 != 1 {
    @dabs == old @dabs
  } else {
    @dabs == min(old @dabs + if ruling_creed(@memo) == :lore { 4 } else { 3 }, 6)
  }

  claim every event in result.events { event is not :revolt(_) }

  // The season counts toward a vow just if its creed ruled the page that was obeyed, fatal or not.
  claim if old @vow is some(was) {
    @vow is some(now)
      and now.creed == was.creed
      and now.seasons == was.seasons + if ruling_creed(old @memo) == was.creed { 1 } else { 0 }
  } else {
    @vow is none
  }

  // The chronicle is told of the season, and of that same ruler.
  claim result.obeyed
    == ObeyedSeason { copy_number: old @copy_number, ruler: ruling_creed(old @memo) }

  obeyed = ObeyedSeason { copy_number: @copy_number, ruler: ruling_creed(@memo) }
  var events = List<Event>()
  if @disaster_now() is some(due) { events.push(:struck(due, due.cost(@memo))) }
  if edit @vow is some(vow) and obeyed.ruler == vow.creed { vow.seasons += 1 }
  @stores = @stores.plus(@forecast()).at_most(store_limit)
  if @stores.exhausted() is some(store) {
    @outcome = :fell(store)
    return Report { events, obeyed }
  }

  if @copy_number == last_copy {
    @outcome = :survived
    return Report { events, obeyed }
  }

  before = @memo
  @copy_number += 1
  @memo = before.copied(copier_luck(@fate, @copy_number))
  events.append(page_events(before, @memo))
  if season_of(@copy_number) is :spring {
    extra = ruling_creed(@memo)?.dabs else 0
    @dabs = min(@dabs + dabs_per_year + extra, bottle_size)
    events.push(:fluid_issued)
  }

  Report { events, obeyed }
}

fn page_events(before: Memo, after: Memo) -> List<Event> {
  claim every event in result { event is not :revolt(_) }

  var events = List<Event>()
  for place in places {
    (was, now) = (before.word(place), after.word(place))
    change = Change { place, was: before.spelling(place), reading: after.reading(place.department) }
    if now.sense != was.sense { events.push(:misread(change)) }
    if now.is_sacred() and not was.is_sacred() { events.push(:hallowed(change)) }
  }

  events + succession(before, after)
}

// The news of a change of ruler, which the copier or the brush can bring about.
fn succession(before: Memo, after: Memo) -> List<Event> {
  ruler = ruling_creed(after)
  if ruler == ruling_creed(before) { [] } else { [:new_ruler(ruler)] }
}
