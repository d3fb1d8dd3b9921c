// These tests read the text that a player reads, and hold it against what really happens.
import ./playing { figures, positions }
import ./vocabulary { Sense }
import ./word { Damage, Word }

// The text between the first `opening` and the `closing` after it.
fn between(text: Str, opening: Str, closing: Str) -> Text? {
  (_, some(rest)) = text.cut_text(opening) else return none
  (inside, some(_)) = rest.cut_text(closing) else return none
  inside
}

fn lines_starting(shown: Str, prefix: Str) -> List<Text> {
  shown.lines().filter(line => line.starts_with(prefix)).map(line => "{line}")
}

fn row_starting(shown: Str, prefix: Str) -> List<Int> {
  [line] = lines_starting(shown, prefix) else panic("there isn't just one such row")
  figures(line)
}

fn amounts(stores: Stores) -> List<Int> { [stores.food, stores.money, stores.loyalty] }

fn sense_among(place: Place, words: [Str]) -> Sense {
  for sense in 0..4 {
    if words.has(place.spelling(sense)) { return sense }
  }

  panic("no word of this place is there")
}

// All that a player can learn about a word, from its line of the page and from `why`.
fn read_word(place: Place, line: Str, why: Str) -> Word {
  reading = between(why, " reads: ", ".") else panic("no reading")
  clean_words = reading.lower_ascii()
  sense = sense_among(place, clean_words.words().list())
  name = place.spelling(sense)
  age = between(why, "'{name}' has stood for ", " ")?.to_int() else 0

  (verb, some(noun)) = line.cut_text(" the ") else panic("no sentence")
  printed = if place.part is :verb { verb } else { noun }
  if not printed.contains("#") and not printed.contains("_") { return Word { sense, age } }

  wear = if printed.contains("__") { 3 } else if printed.contains("_#") { 2 } else { 1 }
  heading = between(why, "'{name}' is wearing toward '", "'") else panic("no heading")
  Word { sense, age, damage: Damage { toward: sense_among(place, [heading]), wear } }
}

// `advice_ignores_fate` proves that the deputy goes by these things alone.
test "all that the deputy is told can be read off the screen" {
  set_time_limit(120s)
  for reign in positions(reigns: 3) {
    shown = season(reign)
    expect shown.starts_with("== COPY {reign.copy_number} OF 100")
    expect row_starting(shown, "In store") == amounts(reign.stores)
    expect between(shown, "Correction fluid: ", " ") == "{reign.dabs}"

    for index, department in Department.all {
      why = explanation(reign, department)
      for part in Part.all {
        place = Place { department, part }
        word = reign.memo.word(place)

        // The age of a Founder's word isn't printed, though a player could count it.
        known = if word.is_error() { word } else { Word { ..word, age: 0 } }
        expect read_word(place, shown.lines()[index + 1], why) == known
      }
    }

    auguries = omens(reign)
    for omen in reign.omens() {
      expect auguries.contains("{capitalized(omen.hazard.title)}, at copy {omen.copy_number} ")
      expect auguries.contains("Its own force in year {omen.year} ")
    }
  }
}
