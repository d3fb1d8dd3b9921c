// The end of a reign: what became of the Office, and its last copy beside its first.
import ./chronicle { Age, emblem }
import ./creed { Creed, ranked_creeds, ruling_creed }
import ./memo { Memo }
import ./prose { listed, page_width, paragraph }
import ./reign { Reign, last_copy, seasons_vowed }
import ./scenes { scene }
import ./stores { Store }
import ./vocabulary { Department }

table polity(creed: Creed) -> Str {
  :wild  => "Wilderness"
  :faith => "Theocracy"
  :revel => "Carnival"
  :war   => "Horde"
  :trade => "Emporium"
  :lore  => "Academy"
}

table temper(creed: Creed) -> Str {
  :wild  => "Antlered"
  :faith => "Holy"
  :revel => "Merry"
  :war   => "Iron"
  :trade => "Gilded"
  :lore  => "Learned"
}

table way_of_life(creed: Creed) -> Str {
  :wild  => "Its people den under their desks, migrate between floors with the seasons, and are managed by whoever has the largest horns."
  :faith => "Its people rise for matins at nine, confess their timesheets, and hope after death to be transferred upstairs."
  :revel => "Its people have been at the same leaving party for a generation. It is no longer known who left."
  :war   => "Its people are born to the lanyard and the spear, and hold it shameful to die outside a meeting."
  :trade => "Its people buy their chairs each morning and sell them each night, and name their children after quarters."
  :lore  => "Its people know the weight of the moon and the Latin for stapler, and have not answered a letter in years."
}

table ruin(store: Store) -> Str {
  :food    => "The last biscuit was divided ten thousand ways, and the people went out to look for lunch, and did not come back."
  :money   => "The treasury was found to hold one button. Bailiffs came for the desks, and then for the floors that they had stood on."
  :loyalty => "One morning nobody read the Memo. They walked out by every door, and it turned out that they always could have."
}

// Names the civilization for its two strongest creeds, and the oldest word of the stronger.
pub fn civilization(page: Memo) -> Text {
  ranks = ranked_creeds(page)
  strongest = ranks.first() else return "the Unreformed Bureaucracy of the Founder"
  words = strongest.sacred_words(page)
  oldest = words.max_by(place => page.word(place).age) else panic("a ranked creed has a word")
  style: Text = if ruling_creed(page) is none {
    "{temper(strongest)} Bureaucracy"
  } else {
    "{ranks.get(1).map(second => temper(second)) else "Undivided"} {polity(strongest)}"
  }

  "the {style} of {emblem(page, oldest)}"
}

fn portrait(page: Memo) -> Text {
  life = ruling_creed(page).map(ruler => way_of_life(ruler))
    else "No one creed has won its people, who believe a little of everything between nine and five."
  var out = paragraph(life)

  strongest = ranked_creeds(page).first() else return out
  var customs = strongest.sacred_words(page).map(place => page.reading(place.department))
  customs.dedup()
  out += "\nThey teach their children these sayings, and what came of them:\n"
  for reading in customs.first_items(3) {
    out += "  \"{reading.sentence()}\"\n" + paragraph(scene(reading), "      ")
  }

  out
}

fn side_by_side(reign: Reign) -> Text {
  width = page_width / 2
  title = if reign.copy_number == last_copy {
    "THE HUNDREDTH COPY"
  } else {
    "THE LAST COPY ({reign.copy_number})"
  }

  var out = "{"  THE FIRST COPY".pad_end(width)}| {title}\n"
  out += "  {"-".repeat(width - 2)}+{"-".repeat(width - 2)}\n"
  for department in Department.all {
    first = "  {department.founding_reading().sentence()}"
    out += "{first.pad_end(width)}| {reign.memo.printed_sentence(department)}\n"
  }

  out
}

// The paragraph on the vow, with the blank line before it, if a vow was made.
fn reckoning(reign: Reign) -> Text {
  vow = reign.vow else return ""
  tally = "You vowed {seasons_vowed} seasons to {vow.creed.title}, and gave it {vow.seasons}."
  "\n" + paragraph("{tally} The vow was {if reign.has_kept_vow() { "kept" } else { "broken" }}.")
}

pub fn epilogue(reign: Reign, ages: [Age]) -> Text {
  require reign.is_over()

  page = reign.memo
  fate = if reign.outcome is :fell(store) {
    "THE OFFICE HAS FALLEN, for want of {store.name}.\n\n"
      + paragraph("{ruin(store)} So ended {civilization(page)}.")
  } else {
    "THE OFFICE HAS ENDURED.\n\n"
      + paragraph("It is known to its neighbors as {civilization(page).upper_ascii()}.")
      + portrait(page)
  }

  eras = listed(ages.map(age => age.name))
  faithful = page.words.count(word => not word.is_error())
  verdict = "Of the Founder's {page.words.size} words of command, the last copy has {faithful}."
  [
    fate + reckoning(reign),
    paragraph("It lived through {eras}."),
    side_by_side(reign),
    paragraph("{verdict} The clerks certify it a true copy."),
  ].join("\n")
}
