// The solemn record of a reign, written an age at a time.
import ./creed { Creed }
import ./disaster { Disaster, Hazard }
import ./event { Event, Report }
import ./memo { Memo, Place }
import ./prose { listed, paragraph }
import ./reign { Reign }
import ./scenes { scene }
import ./stores { Store, Stores }
import ./vocabulary { Reading, capitalized }

table Era | first_sentence: Str {
  first   | "In the beginning was the Memo, and the Memo was legible."
  second  | "Now those who had seen the original began to take early retirement."
  third   | "There arose a generation of clerks who knew not the Founder."
  fourth  | "And the copier was warm, and the people gathered about it."
  fifth   | "In those days the margins darkened, and it was thought they had always been so."
  sixth   | "Half the toner of the world was now spent."
  seventh | "Of this age the sources disagree, though all are copies of one another."
  eighth  | "Now the Founder was held to be a figure of speech."
  ninth   | "The page had by this time a slant, and the people walked likewise."
  tenth   | "And a light blinked upon the copier, and the wise knew that the end was near."
}

pub data Age { name: Text, account: Text }

pub type Chronicle {
  pub readonly ages: List<Age> = [],

  // What has happened since the last age was written, and who ruled each of those seasons.
  events: List<Event> = [],
  rulers: List<Creed?> = [],

  // What has been said already, so that the chronicle doesn't repeat itself.
  quoted: List<Reading> = [],
  credited: Creed? = none,
  fortune: Text = "",
}

pub fn Chronicle.new() -> Chronicle { Chronicle {} }

pub fn Chronicle.witness(edit self, report: Report) {
  // Each season that is reported counts once, for its own ruler, and nothing else counts.
  claim @rulers
    == if report.obeyed is some(season) { old @rulers + [season.ruler] } else { old @rulers }

  @events.extend(report.events)
  if report.obeyed is some(season) { @rulers.push(season.ruler) }
}

// Writes up the age that has just ended, and returns its account.
pub fn Chronicle.close_age(edit self, reign: Reign) -> Text {
  require @ages.size < Era.all.size

  // An age is never credited to a creed, or to none, if another ruled more of its seasons.
  claim every accession(credited) returned _ {
    every rival: Creed? {
      seasons_ruled(old @rulers, rival) <= seasons_ruled(old @rulers, credited)
    }
  }

  era = Era.all[@ages.size]
  errors = notable_errors(@events, reign.memo)
  namesake = errors.first_where(place => {
    not @ages.any(age => age.name == age_name(reign.memo, place))
  })

  name = namesake.map(place => age_name(reign.memo, place)) else "the Age of Little Note"

  var lines: List<Text> = [era.first_sentence]
  lines.append(designs(@events))
  candidates = if namesake is some(place) { [place] + errors } else { errors }
  lines.append(@quote(candidates.map(place => reign.memo.reading(place.department))))
  lines.append(calamities(@events, reign))
  if holy_words(@events) is some(line) { lines.push(line) }
  if brushwork(@events) is some(line) { lines.push(line) }

  ruler = if @rulers.is_empty() { @credited } else { dominant(@rulers) }
  if ruler != @credited { lines.push(accession(ruler)) }
  @credited = ruler

  fortune = fortunes(reign.stores)
  if fortune != @fortune and not reign.is_over() { lines.push(fortune) }
  @fortune = fortune

  heading = "The {era.name} age, called {name}".upper_ascii()
  account = "  {heading}\n" + paragraph(lines.join(" "), "  | ")
  @ages.push(Age { name, account })
  @events.clear()
  @rulers.clear()
  account
}

// The claim counts for itself, so that a slip in `tally` can't hide.
spec fn seasons_ruled(rulers: [Creed?], ruler: Creed?) -> Int {
  rulers.count(obeyed => obeyed == ruler)
}

fn tally(rulers: [Creed?], ruler: Creed?) -> Int { rulers.count(other => other == ruler) }

// Whoever ruled the most of these seasons, or the latest of those who tie. Having no ruler competes
// like a creed.
fn dominant(rulers: [Creed?]) -> Creed? {
  require not rulers.is_empty()
  claim every rival: Creed? { tally(rulers, rival) <= tally(rulers, result) }
  claim any latest in 0..rulers.size {
    rulers[latest] == result and every later in latest + 1..rulers.size {
      tally(rulers, rulers[later]) < tally(rulers, result)
    }
  }

  var best = 0
  for season, ruler in rulers {
    invariant every other in 0..season {
      tally(rulers, rulers[other]) <= tally(rulers, rulers[best])
    }

    invariant every later in best + 1..season {
      tally(rulers, rulers[later]) < tally(rulers, rulers[best])
    }

    if tally(rulers, ruler) >= tally(rulers, rulers[best]) { best = season }
  }

  rulers[best]
}

// The errors of this age that still stand: those that became sacred, and then the newest.
fn notable_errors(events: [Event], page: Memo) -> List<Place> {
  var found = List<Place>()
  for event in events {
    if event is :hallowed(change) and page.word(change.place).is_sacred() {
      found.push_unique(change.place)
    }
  }

  for event in reverse events {
    if event is :misread(change) and page.word(change.place).is_error() {
      found.push_unique(change.place)
    }
  }

  found
}

// A word as the name of an age or a nation, such as "the Stag" or "the Great Weeping".
pub fn emblem(page: Memo, place: Place) -> Text {
  name = capitalized(page.spelling(place))
  match place.part {
    :noun => "the {name}"
    :verb => "the Great {name.trim_suffix("e")}ing"
  }
}

fn age_name(page: Memo, place: Place) -> Text { "the Age of {emblem(page, place)}" }

// Quotes the first two of these readings that no age has quoted yet.
fn Chronicle.quote(edit self, readings: [Reading]) -> List<Text> {
  leads = ["It was written", "Also it was written"]
  var lines = List<Text>()
  for reading in readings {
    if lines.size == leads.size or @quoted.has(reading) { continue }
    lines.push("{leads[lines.size]}, \"{reading.sentence()}\" {scene(reading)}")
    @quoted.push(reading)
  }

  lines
}

// What the Keeper set out to bring about in this age: any vow, and then any coax.
fn designs(events: [Event]) -> List<Text> {
  var lines = List<Text>()
  for event in events {
    if event is :vowed(creed) { lines.push("The Keeper vowed the Office to {creed.title}.") }
  }

  for event in events {
    if event is :coaxed(smudge) {
      lines.push("The Keeper's thumb was seen upon '{smudge.was}'.")
    }
  }

  lines
}

fn holy_words(events: [Event]) -> Text? {
  holy = events.filter_map(event => {
    :hallowed(change) = event else return none
    change.was.upper_ascii()
  })

  if holy.is_empty() { none } else { "The people took for holy {listed(holy)}." }
}

// The brush is worth a sentence only if it caused a revolt, or was never used.
fn brushwork(events: [Event]) -> Text? {
  var defiled = List<Text>(), is_dry = true
  for event in events {
    match event {
      :revolt(change) => defiled.push(change.was.upper_ascii())
      :rescued(_) | :restored(_) | :coaxed(_) => is_dry = false
      :misread(_) | :hallowed(_) | :struck(_, _) | :new_ruler(_) | :fluid_issued | :vowed(_) => {}
    }
  }

  if not defiled.is_empty() {
    return "The Keeper laid the brush upon {listed(defiled)}, and there was war in the corridors."
  }

  if is_dry { "The Keeper's brush lay dry." } else { none }
}

fn calamities(events: [Event], reign: Reign) -> List<Text> {
  events.filter_map(event => {
    :struck(due, cost) = event else return none
    calamity(due, cost, reign)
  })
}

// The chronicle counts a disaster as heavy if it costs this much, even if the Office can bear it.
const heavy_loss = 20

table aftermath(hazard: Hazard, is_heavy: Bool) -> Str {
  :flood    | false => "and wet only the bottom drawers"
  :flood    | true  => "and the harvest went by the third-floor windows"
  :mice     | false => "and found little, and left a complaint"
  :mice     | true  => "and ate the grain, and the sacks, and the inventory"
  :audit    | false => "and was shown a tidy cupboard, and departed"
  :audit    | true  => "and there was wailing and the gnashing of receipts"
  :takeover | false => "and was kept waiting in reception until it died"
  :takeover | true  => "and was bought off with all but the carpets"
  :schism   | false => "and was settled with a second kettle"
  :schism   | true  => "and the East Wing cursed the West Wing, copying in everyone"
  :cold     | false => "and was put down with lozenges"
  :cold     | true  => "and all came in regardless, and none forgave it"
}

// `reign` is as it stands at the end of the age. No copy follows a fatal season, so the reign is
// still at the disaster's copy if it ended there.
fn calamity(due: Disaster, cost: Int, reign: Reign) -> Text {
  ran_out = reign.copy_number == due.copy_number and reign.stores.amount(due.hazard.store) <= 0
  is_heavy = cost >= heavy_loss or (cost > 0 and ran_out)
  "In year {due.year} came {due.hazard.title}, {aftermath(due.hazard, is_heavy)}."
}

table accession(ruler: Creed?) -> Str {
  none         => "And no creed had the mastery, and each floor did what was right in its own eyes."
  some(:wild)  => "And the Wild had dominion, and there was moss upon the filing cabinets."
  some(:faith) => "And the Faith had dominion, and the meetings were sung."
  some(:revel) => "And the Revel had dominion, and it was always somebody's birthday."
  some(:war)   => "And the Host had dominion, and the cubicles were crenellated."
  some(:trade) => "And the Market had dominion, and there was a toll upon the stairs."
  some(:lore)  => "And the College had dominion, and even the menu had footnotes."
}

table hardship(store: Store) -> Str {
  :food    => "At its close the people were hungry, and licked the envelopes twice."
  :money   => "At its close the treasury echoed, and pens were chained to the desks."
  :loyalty => "At its close the people muttered, and updated their resumes."
}

table plenty(store: Store) -> Str {
  :food    => "It is remembered for its lunches."
  :money   => "It is remembered for its bonuses."
  :loyalty => "It is remembered as a time when people stayed late for love."
}

// The chronicle remarks on a store that is below this.
const lean_store = 40

fn fortunes(stores: Stores) -> Str {
  ranked = Store.all.sorted_by(store => stores.amount(store))
  if stores.amount(ranked[0]) < lean_store { hardship(ranked[0]) } else { plenty(ranked[2]) }
}
