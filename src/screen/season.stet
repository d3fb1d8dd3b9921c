// What the Keeper sees each season: the page, what it does, and what is about to happen to it.
import ../creed { ruling_creed }
import ../memo { places }
import ../prose { in_dabs, listed, paragraph }
import ../reign { Reign, last_copy, season_of, seasons_vowed, upkeep, year_of }
import ../stores { Stores }
import ../vocabulary { Department, capitalized }
import ./rows { change_row, label_width, row, turn_row }

pub fn season_page(reign: Reign) -> Text {
  number = reign.copy_number
  title = "COPY {number} OF {last_copy}, {season_of(number).name} of year {year_of(number)} "
  var out = row("== {title}".pad_end(label_width, '='), store => store.name)
  for index, department in Department.all {
    reading = reign.memo.reading(department)
    mark = if reading == department.founding_reading() { " " } else { "*" }
    label = "{"{index + 1}".pad_start(3)}{mark} {reign.memo.printed_sentence(department)}"
    out += change_row(label, reading.effect())
  }

  out += change_row("     Upkeep of ten thousand employees", upkeep)
  if ruling_creed(reign.memo) is some(ruler) {
    perk = if ruler.bounty == Stores {} { ": {ruler.blessing()}" } else { "" }
    out += change_row("     {capitalized(ruler.title)} rules{perk}", ruler.bounty)
  }

  if reign.disaster_now() is some(due) {
    out += change_row("   ! {due.hazard.title.upper_ascii()} STRIKES", due.effect(reign.memo))
  }

  out += change_row("This season", reign.forecast())
  out += row("In store", store => "{reign.stores.amount(store)}")
  out += warnings(reign) + "\n" + looming(reign) + portents(reign) + nearly_sacred(reign)
  out + vow_line(reign) + "Correction fluid: {in_dabs(reign.dabs)}.\n"
}

fn warnings(reign: Reign) -> Text {
  var rows = ""
  for warning in reign.warnings() {
    names = warning.turning.map(place => reign.memo.spelling(place))
    rows += turn_row(how_soon(warning.copies), names.join(", "), warning.turn)
  }

  if rows.is_empty() { "" } else { "\nWords that will turn unless you rescue them:\n" + rows }
}

fn looming(reign: Reign) -> Text {
  var out = ""
  for omen in reign.omens() {
    copies = omen.copy_number - reign.copy_number
    if copies == 0 { continue }
    cost = "{omen.cost(reign.page_facing(omen))} {omen.hazard.store.name}"
    out += "Omen: {omen.hazard.title} ({how_soon(copies)}). If you do nothing, it costs {cost}.\n"
  }

  out
}

// A warning's figures leave out the creeds, so a change of ruler is foretold by itself.
fn portents(reign: Reign) -> Text {
  var out = ""
  for copies in 1..=reign.foresight() {
    portent = reign.portent(copies) else continue
    var text = "Portent: {portent.incoming?.title else "no creed"} will rule ({how_soon(copies)})."
    if portent.outgoing is some(ruler) and not portent.lost.is_empty() {
      names = portent.lost.map(place => "{reign.memo.spelling(place)}")
      text += " {capitalized(ruler.title)} loses {listed(names)}."
    }

    out += paragraph(text)
  }

  out
}

// Gives a last chance to restore an error in peace.
fn nearly_sacred(reign: Reign) -> Text {
  notices = places.filter_map(place => {
    copies = try reign.copies_until_sacred(place)
    "{reign.memo.spelling(place)} ({how_soon(copies)})"
  })

  if notices.is_empty() { "" } else { paragraph("Soon to be sacred: {notices.join(", ")}.") }
}

fn how_soon(copies: Int) -> Text {
  if copies == 1 { "next" } else { "in {copies}" }
}

fn vow_line(reign: Reign) -> Text {
  vow = reign.vow else return ""
  tally = "Vow: {vow.creed.title} has ruled {vow.seasons} of {seasons_vowed} seasons"
  match vow.progress(reign.seasons_left()) {
    :in_reach(to_spare) => "{tally}, with {to_spare} to spare.\n"
    :too_late => "{tally}. It is too late.\n"
    :fulfilled => "{tally}. Now endure.\n"
  }
}

// Where things stand after the Keeper has used the brush.
pub fn outlook(reign: Reign) -> Text {
  "This season: {reign.forecast().describe()}. Fluid left: {in_dabs(reign.dabs)}.\n"
}
