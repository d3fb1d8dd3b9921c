// The news of what has happened, in a season or at the Keeper's order.
import ../event { Event }
import ../memo { places }
import ../prose { paragraph }
import ../reign { Reign, revolt_cost, seasons_vowed }
import ../scenes { scene }
import ../stores { Stores }
import ../vocabulary { capitalized }

// The news of one season, or of one order.
pub fn in_full(events: [Event]) -> Text {
  var out = ""
  for index, event in events {
    out += paragraph(headline(event))

    // Two words of a sentence that turn at once share a scene, which goes under the second.
    (:misread(change) | :restored(change)) = event else continue
    is_shared = events[index + 1..].any(later => {
      later is :misread(other) and other.reading == change.reading
    })

    if not is_shared { out += paragraph(scene(change.reading), "    ") }
  }

  out
}

// The news in brief, without the scenes or the routine notices.
pub fn in_brief(events: [Event]) -> Text {
  events
    .filter(event => event is :struck(_, _) | :misread(_) | :hallowed(_) | :new_ruler(_))
    .map(event => paragraph(headline(event)))
    .join("")
}

fn headline(event: Event) -> Text {
  match event {
    :misread(change) => "'{change.was}' has turned: \"{change.reading.sentence()}\""
    :rescued(change) => "You touch up '{change.was}': \"{change.reading.sentence()}\""
    :restored(change) => "You paint out '{change.was}': \"{change.reading.sentence()}\""
    :hallowed(change) => "Nobody now doubts '{change.was.upper_ascii()}'. It has become sacred."
    :revolt(change) => "You paint out '{change.was.upper_ascii()}': \"{change.reading.sentence()}\" REVOLT! Desks are "
      + "piled across the stairs, and your effigy is laminated. Loyalty -{revolt_cost}."
    :new_ruler(some(creed)) =>
      "{capitalized(creed.title)} now rules the Office: {creed.blessing()}."
    :new_ruler(none) => "No creed now rules the Office."
    :struck(due, cost) =>
      "{capitalized(due.hazard.title)} came, and cost {cost} {due.hazard.store.name}."
    :fluid_issued => "Stationery issues the year's correction fluid."
    :vowed(creed) => "You vow that {creed.title} will rule for {seasons_vowed} seasons."
    :coaxed(smudge) => "You smudge '{smudge.was}' toward '{smudge.toward}': \"{smudge.printed}\""
  }
}

// Stands in for a page that is skipped, so that no word turns without having been seen damaged.
pub fn fresh_smudges(reign: Reign) -> Text {
  page = reign.memo
  smudged = places.filter(place => page.word(place).damage?.wear == 1)
  if smudged.is_empty() { return "" }
  blots = smudged.map(place => "{page.spelling(place)} ({page.printed_word(place)})")
  paragraph("Smudged in copy {reign.copy_number}: {blots.join(", ")}.")
}

pub fn waited(seasons: Int, change: Stores) -> Text {
  figures = if change == Stores {} { "no change" } else { change.describe() }
  "You waited {seasons.with_noun("season", "seasons")}: {figures}.\n"
}
