// What the Keeper sees each season: the page, what it does, and what is about to happen to it.
import ./creed { Creed, creed_at, ruling_creed, words_to_rule }
import ./deputy { Advice }
import ./disaster { hazard_of }
import ./memo { Memo, Part, Place, places }
import ./paths { Opening }
import ./prose { listed, paragraph }
import ./reign {
  CoaxRefusal, Event, Peril, Reign, Remedy, RemedyRefusal, Turn, VowRefusal, dabs_to_coax,
  last_copy, revolt_cost, season_of, seasons_vowed, upkeep, year_of,
}
import ./scenes { scene }
import ./stores { Store, Stores, signed }
import ./vocabulary { Department, capitalized }
import ./word { damaged_copies, sacred_age }

const label_width = 54
const column_width = 8

fn row(label: Str, cell: fn(Store) -> Text) -> Text {
  cells = Store.all.map(store => cell(store).pad_start(column_width))
  "{label.pad_end(label_width)}{cells.join("")}\n"
}

fn change_row(label: Str, change: Stores) -> Text {
  row(label, store => if change.amount(store) == 0 { "." } else { signed(change.amount(store)) })
}

pub fn season(reign: Reign) -> Text {
  number = reign.copy_number
  title = "COPY {number} OF {last_copy}, {season_of(number).name} of year {year_of(number)} "
  var out = row("== {title}".pad_end(label_width, '='), store => store.name)
  for index, department in Department.all {
    reading = reign.memo.reading(department)
    mark = if reading == department.founding_reading() { " " } else { "*" }
    label = "{"{index + 1}".pad_start(3)}{mark} {reign.memo.printed_sentence(department)}"
    out += change_row(label, reading.effect())
  }

  out += change_row("     Upkeep of ten thousand employees", upkeep)
  if ruling_creed(reign.memo) is some(ruler) {
    perk = if ruler.bounty == Stores {} { ": {ruler.blessing()}" } else { "" }
    out += change_row("     {capitalized(ruler.title)} rules{perk}", ruler.bounty)
  }

  if reign.disaster_now() is some(due) {
    out += change_row("   ! {due.hazard.title.upper_ascii()} STRIKES", due.effect(reign.memo))
  }

  out += change_row("This season", reign.forecast())
  out += row("In store", store => "{reign.stores.amount(store)}")
  out += warnings(reign) + "\n" + looming(reign) + portents(reign) + nearly_sacred(reign)
  out + vow_line(reign) + "Correction fluid: {dabs(reign.dabs)}.\n"
}

fn vow_line(reign: Reign) -> Text {
  vow = reign.vow else return ""
  tally = "Vow: {vow.creed.title} has ruled {vow.seasons} of {seasons_vowed} seasons"
  match vow.progress(reign.seasons_left()) {
    :in_reach(to_spare) => "{tally}, with {to_spare} to spare.\n"
    :too_late => "{tally}. It is too late.\n"
    :fulfilled => "{tally}. Now endure.\n"
  }
}

fn looming(reign: Reign) -> Text {
  var out = ""
  for omen in reign.omens() {
    copies = omen.copy_number - reign.copy_number
    if copies == 0 { continue }
    cost = "{omen.cost(reign.page_facing(omen))} {omen.hazard.store.name}"
    out += "Omen: {omen.hazard.title} ({how_soon(copies)}). If you do nothing, it costs {cost}.\n"
  }

  out
}

// A warning's figures leave out the creeds, so a change of ruler is foretold by itself.
fn portents(reign: Reign) -> Text {
  var out = ""
  for copies in 1..=reign.foresight() {
    portent = reign.portent(copies) else continue
    var text = "Portent: {portent.incoming?.title else "no creed"} will rule ({how_soon(copies)})."
    if portent.outgoing is some(ruler) and not portent.lost.is_empty() {
      names = portent.lost.map(place => "{reign.memo.spelling(place)}")
      text += " {capitalized(ruler.title)} loses {listed(names)}."
    }

    out += paragraph(text)
  }

  out
}

// Traces the cost of each coming disaster to the page as it will be by then.
pub fn omens(reign: Reign) -> Text {
  var out = ""
  for omen in reign.omens() {
    page = reign.page_facing(omen)
    out += row("{capitalized(omen.hazard.title)}, at copy {omen.copy_number}", store => store.name)
    (causes, target) = (omen.causes(page), omen.hazard.store)
    for cause in causes { out += change_row("  {cause.label}", target.by(-cause.cost)) }

    spare = -causes.sum(cause => cause.cost)
    if spare > 0 {
      out += change_row("  Spare protection brings no profit", target.by(-spare))
    }

    out += change_row("  In all, if you do nothing", omen.effect(page))
  }

  if out.is_empty() { "The auguries are quiet.\n" } else { out }
}

// Gives a last chance to restore an error in peace.
fn nearly_sacred(reign: Reign) -> Text {
  notices = places.filter_map(place => {
    copies = try reign.copies_until_sacred(place)
    "{reign.memo.spelling(place)} ({how_soon(copies)})"
  })

  if notices.is_empty() { "" } else { paragraph("Soon to be sacred: {notices.join(", ")}.") }
}

fn how_soon(copies: Int) -> Text {
  if copies == 1 { "next" } else { "in {copies}" }
}

// What a warning adds if the reign wouldn't outlast the revolt and its season.
fn doom(peril: Peril) -> Str {
  claim result.is_empty() == (peril is :bearable)

  match peril {
    :bearable => ""
    :fatal_at_once => ", which will end your reign"
    :fatal_this_season => ", and this season would then end your reign"
  }
}

pub fn revolt_warning(name: Str, peril: Peril) -> Text {
  paragraph(
    "'{name}' is sacred. To restore it means revolt: loyalty -{revolt_cost}{doom(peril)}. "
      + "If you are sure, type 'restore {name} anyway'."
  )
}

fn dabs(count: Int) -> Text { count.with_noun("dab", "dabs") }

// Where things stand after the Keeper has used the brush.
pub fn outlook(reign: Reign) -> Text {
  "This season: {reign.forecast().describe()}. Fluid left: {dabs(reign.dabs)}.\n"
}

pub fn hint(reign: Reign, advice: Advice?) -> Text {
  given = advice else return "Your deputy would let the page ripen, and type: next\n"
  insistence = if reign.would_cause_revolt(given.remedy, given.place) { " anyway" } else { "" }
  "Your deputy would type: {given.remedy.name} {reign.memo.spelling(given.place)}{insistence}\n"
}

pub const unknown_word = "The clerks can't tell which word you mean. Name it as it is now read.\n"

fn shortage(reign: Reign, price: Int) -> Text {
  "That takes {dabs(price)}, and you have {reign.dabs}. More is issued each spring."
}

pub fn refusal(reign: Reign, remedy: Remedy, place: Place, reason: RemedyRefusal) -> Text {
  name = reign.memo.spelling(place)
  paragraph(match reason {
    :not_damaged if reign.memo.word(place).is_error() =>
      "'{name}' is wrong, but not damaged. To undo the error, type 'restore {name}'."
    :not_damaged => "'{name}' is not damaged."
    :not_an_error => "'{name}' is already the Founder's word."
    :too_little_fluid => shortage(reign, remedy.dabs)
  })
}

pub fn vow_refusal(reason: VowRefusal) -> Text {
  match reason {
    :already_vowed(creed) => "You are already vowed to {creed.title}.\n"
    :too_late => "It is too late to keep a vow.\n"
  }
}

pub fn coax_refusal(reign: Reign, place: Place, reason: CoaxRefusal) -> Text {
  name = reign.memo.spelling(place)
  paragraph(match reason {
    :sacred => "'{name}' is sacred, and you dare not smudge it."
    :damaged => "'{name}' is already damaged."
    :no_look_alike => "No clerk would take '{name}' for that. Type 'paths {name}'."
    :too_late => "It is too late for a word to turn."
    :already_coaxed => "You have already coaxed a word in this age."
    :too_little_fluid => shortage(reign, dabs_to_coax)
  })
}

// A row of the warnings or of the paths.
fn turn_row(lead: Str, names: Str, turn: Turn) -> Text {
  change_row("  {lead}  {names.pad_end(7)} -> {turn.reading.sentence()}", turn.change)
}

fn warnings(reign: Reign) -> Text {
  var rows = ""
  for warning in reign.warnings() {
    names = warning.turning.map(place => reign.memo.spelling(place))
    rows += turn_row(how_soon(warning.copies), names.join(", "), warning.turn)
  }

  if rows.is_empty() { "" } else { "\nWords that will turn unless you rescue them:\n" + rows }
}

pub fn paths(page: Memo, openings: [Opening]) -> Text {
  if openings.is_empty() { return "There is no such path now.\n" }

  var out = row("Words that you could coax:", store => store.name)
  for path in openings {
    owner = (path.creed?.title else "the Founder").trim_prefix("the ")
    out += turn_row(owner.pad_end(7), page.spelling(path.place), path.turn)
  }

  out
}

// Traces a sentence's effect to its two words.
pub fn explanation(page: Memo, department: Department) -> Text {
  reading = page.reading(department)
  (verb, noun) = (reading.verb, reading.noun)
  factor = verb.regard.factor
  var out = row("{capitalized(department.name)} reads: {reading.sentence()}", store => store.name)
  out += change_row("  '{verb.name}' by itself", verb.effect())
  out += change_row(
    "  '{noun.name}', times {factor} as '{verb.name}' {verb.regard.name} it",
    noun.worth().times(factor),
  )
  out += change_row("  Each season", reading.effect())

  founding = department.founding_reading()
  if reading != founding {
    out += change_row("Founder's: {founding.sentence()}", founding.effect())
  }

  out += paragraph(scene(reading))
  if hazard_of(noun) is some((hazard, influence)) {
    cost = influence * factor
    out += "This reading makes {hazard.title} cost {cost.abs()} {if cost > 0 { "more" } else { "less" }}.\n"
  }

  for part in Part.all { out += allegiance(page, Place { department, part }) }
  out
}

// Says which creed a word belongs to, and which it would belong to if it were left to turn.
fn allegiance(page: Memo, place: Place) -> Text {
  (word, name) = (page.word(place), page.spelling(place))
  var out = ""
  if creed_at(page, place) is some(creed) {
    age = word.age.with_noun("copy", "copies")
    status = if word.is_sacred() { "is" } else { "may become" }
    out += "'{name}' has stood for {age}, and {status} sacred to {creed.title}.\n"
  }

  if word.damage is some(damage) {
    later = page.ripened(damage.copies_left())
    owner = creed_at(later, place)?.title else "the Founder"
    out += "'{name}' is wearing toward '{later.spelling(place)}', a word of {owner}.\n"
  }

  out
}

// Lists each creed's errors, with those that are sacred in capitals.
pub fn creeds(reign: Reign) -> Text {
  var out = "The creed with the most sacred words rules, if it has at least {words_to_rule}.\n"
  for creed in Creed.all {
    held = places.filter(place => creed_at(reign.memo, place) == creed)
    words = held.map(place => reign.memo.printed_word(place)).join(" ")
    crown = if ruling_creed(reign.memo) == creed { " RULES" } else { "" }
    out += "  {capitalized(creed.title)}{crown} ({creed.blessing()})\n"
    if not held.is_empty() { out += paragraph(words, "      ") }
  }

  out
}
