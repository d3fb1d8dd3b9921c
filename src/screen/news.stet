// The news of what has happened, in a season or at the Keeper's order.
import ../event { Change, Event }
import ../memo { places }
import ../prose { paragraph }
import ../reign { Reign, revolt_cost, seasons_vowed }
import ../scenes { scene }
import ../stores { Stores }
import ../vocabulary { Reading, capitalized }

// What there is to tell of a season or an order. `account` is that of the age that it ended, if
// any.
pub data Tidings { events: List<Event>, account: Text? }

// The news of a whole reply, which may cover many seasons.
pub type Bulletin {
  pub readonly text: Text = "",
  needs_gap: Bool = false,  // Whether what follows has to be set off by a blank line.
}

pub fn Bulletin.new() -> Bulletin { Bulletin {} }

pub fn Bulletin.add(edit self, lines: Str) {
  if lines.is_empty() { return }
  @text.add(lines)
  @needs_gap = true
}

pub fn Bulletin.tell(edit self, tidings: Tidings) {
  @add(in_full(tidings.events))
  if tidings.account is some(account) { @add_age(account) }
}

// Leaves out the scenes and the routine notices.
pub fn Bulletin.tell_briefly(edit self, tidings: Tidings) {
  @add(in_brief(tidings.events))
  if tidings.account is some(account) { @add_age(account) }
}

// An age brings its own blank lines, above and below.
fn Bulletin.add_age(edit self, account: Str) {
  @text.add("\n{account}\n")
  @needs_gap = false
}

// The news, followed by the season's page or the ending.
pub fn Bulletin.above(self, view: Str) -> Text {
  "{@text}{if @needs_gap { "\n" } else { "" }}{view}"
}

// How an event is told. `scene_of` is the reading whose scene goes under the headline, and a
// routine story is left out of the news in brief.
data Story { headline: Text, scene_of: Reading? = none, is_routine: Bool = false }

fn story(event: Event) -> Story {
  match event {
    :misread(change) => Story {
      headline: "'{change.was}' has turned: {quoted(change)}",
      scene_of: change.reading,
    }
    :rescued(change) => Story { headline: "You touch up '{change.was}': {quoted(change)}" }
    :restored(change) => Story {
      headline: "You paint out '{change.was}': {quoted(change)}",
      scene_of: change.reading,
    }
    :hallowed(change) => Story {
      headline: "Nobody now doubts '{change.was.upper_ascii()}'. It has become sacred.",
    }
    :revolt(change) => Story {
      headline: "You paint out '{change.was.upper_ascii()}': {quoted(change)} REVOLT! Desks are "
        + "piled across the stairs, and your effigy is laminated. Loyalty -{revolt_cost}.",
    }
    :new_ruler(some(creed)) => Story {
      headline: "{capitalized(creed.title)} now rules the Office: {creed.blessing()}.",
    }
    :new_ruler(none) => Story { headline: "No creed now rules the Office." }
    :struck(due, cost) => Story {
      headline: "{capitalized(due.hazard.title)} came, and cost {cost} {due.hazard.store.name}.",
    }
    :fluid_issued => Story {
      headline: "Stationery issues the year's correction fluid.",
      is_routine: true,
    }
    :vowed(creed) => Story {
      headline: "You vow that {creed.title} will rule for {seasons_vowed} seasons.",
    }
    :coaxed(smudge) => Story {
      headline: "You smudge '{smudge.was}' toward '{smudge.toward}': \"{smudge.printed}\"",
    }
  }
}

fn quoted(change: Change) -> Text { "\"{change.reading.sentence()}\"" }

fn in_full(events: [Event]) -> Text {
  stories = events.map(event => story(event))
  var out = ""
  for index, told in stories {
    out += paragraph(told.headline)

    // Two words of a sentence that turn at once share a scene, which goes under the second.
    reading = told.scene_of else continue
    is_shared = stories[index + 1..].any(later => later.scene_of == reading)
    if not is_shared { out += paragraph(scene(reading), "    ") }
  }

  out
}

fn in_brief(events: [Event]) -> Text {
  var out = ""
  for event in events {
    told = story(event)
    if not told.is_routine { out += paragraph(told.headline) }
  }

  out
}

// Stands in for a page that is skipped, so that no word turns without having been seen damaged.
pub fn fresh_smudges(reign: Reign) -> Text {
  page = reign.memo
  smudged = places.filter(place => page.word(place).damage?.wear == 1)
  if smudged.is_empty() { return "" }
  blots = smudged.map(place => "{page.spelling(place)} ({page.printed_word(place)})")
  paragraph("Smudged in copy {reign.copy_number}: {blots.join(", ")}.")
}

pub fn waited(seasons: Int, change: Stores) -> Text {
  figures = if change == Stores {} { "no change" } else { change.describe() }
  "You waited {seasons.with_noun("season", "seasons")}: {figures}.\n"
}
