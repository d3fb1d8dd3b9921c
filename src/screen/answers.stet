// The answers to the Keeper's questions, none of which changes anything.
import ../chronicle { Age }
import ../creed { Creed, creed_at, ruling_creed, words_to_rule }
import ../deputy { Advice }
import ../disaster { hazard_of }
import ../memo { Memo, Part, Place, places }
import ../paths { CoaxPath }
import ../prose { paragraph }
import ../reign { Reign }
import ../scenes { scene }
import ../vocabulary { Department, capitalized }
import ./rows { change_row, row, turn_row }

pub fn hint(reign: Reign, advice: Advice?) -> Text {
  given = advice else return "Your deputy would let the page ripen, and type: next\n"
  insistence = if reign.would_cause_revolt(given.remedy, given.place) { " anyway" } else { "" }
  "Your deputy would type: {given.remedy.name} {reign.memo.spelling(given.place)}{insistence}\n"
}

// Traces the cost of each coming disaster to the page as it will be by then.
pub fn omens(reign: Reign) -> Text {
  var out = ""
  for omen in reign.omens() {
    page = reign.page_facing(omen)
    out += row("{capitalized(omen.hazard.title)}, at copy {omen.copy_number}", store => store.name)
    (causes, target) = (omen.causes(page), omen.hazard.store)
    for cause in causes { out += change_row("  {cause.label}", target.by(-cause.cost)) }

    spare = -causes.sum(cause => cause.cost)
    if spare > 0 {
      out += change_row("  Spare protection brings no profit", target.by(-spare))
    }

    out += change_row("  In all, if you do nothing", omen.effect(page))
  }

  if out.is_empty() { "The auguries are quiet.\n" } else { out }
}

pub fn paths(page: Memo, open_paths: [CoaxPath]) -> Text {
  if open_paths.is_empty() { return "There is no such path now.\n" }

  var out = row("Words that you could coax:", store => store.name)
  for path in open_paths {
    owner = (path.creed?.title else "the Founder").trim_prefix("the ")
    out += turn_row(owner.pad_end(7), page.spelling(path.place), path.turn)
  }

  out
}

// Traces a sentence's effect to its two words.
pub fn explanation(page: Memo, department: Department) -> Text {
  reading = page.reading(department)
  (verb, noun) = (reading.verb, reading.noun)
  factor = verb.regard.factor
  var out = row("{capitalized(department.name)} reads: {reading.sentence()}", store => store.name)
  out += change_row("  '{verb.name}' by itself", verb.effect())
  out += change_row(
    "  '{noun.name}', times {factor} as '{verb.name}' {verb.regard.name} it",
    noun.worth().times(factor),
  )
  out += change_row("  Each season", reading.effect())

  founding = department.founding_reading()
  if reading != founding {
    out += change_row("Founder's: {founding.sentence()}", founding.effect())
  }

  out += paragraph(scene(reading))
  if hazard_of(noun) is some((hazard, influence)) {
    cost = influence * factor
    out += "This reading makes {hazard.title} cost {cost.abs()} {if cost > 0 { "more" } else { "less" }}.\n"
  }

  for part in Part.all { out += allegiance(page, Place { department, part }) }
  out
}

// Says which creed a word belongs to, and which it would belong to if it were left to turn.
fn allegiance(page: Memo, place: Place) -> Text {
  (word, name) = (page.word(place), page.spelling(place))
  var out = ""
  if creed_at(page, place) is some(creed) {
    age = word.age.with_noun("copy", "copies")
    status = if word.is_sacred() { "is" } else { "may become" }
    out += "'{name}' has stood for {age}, and {status} sacred to {creed.title}.\n"
  }

  if word.damage is some(damage) {
    later = page.ripened(damage.copies_left())
    owner = creed_at(later, place)?.title else "the Founder"
    out += "'{name}' is wearing toward '{later.spelling(place)}', a word of {owner}.\n"
  }

  out
}

// Lists each creed's errors, with those that are sacred in capitals.
pub fn creeds(reign: Reign) -> Text {
  var out = "The creed with the most sacred words rules, if it has at least {words_to_rule}.\n"
  for creed in Creed.all {
    held = places.filter(place => creed_at(reign.memo, place) == creed)
    words = held.map(place => reign.memo.printed_word(place)).join(" ")
    crown = if ruling_creed(reign.memo) == creed { " RULES" } else { "" }
    out += "  {capitalized(creed.title)}{crown} ({creed.blessing()})\n"
    if not held.is_empty() { out += paragraph(words, "      ") }
  }

  out
}

pub fn chronicle(ages: [Age]) -> Text {
  if ages.is_empty() { return "The first age has not yet ended.\n" }
  ages.map(age => age.account).join("\n")
}
