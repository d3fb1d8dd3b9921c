// Warnings, omens, portents and "Soon to be sacred", as a player reads them on the season's screen,
// held against what really happens.
import ../creed { creed_at }
import ../game { Game }
import ../helpers/playing { blow, left_alone, positions }
import ../helpers/screens {
  amounts, between, column_totals, figures, lines_of, lines_starting, on_one_line, row_starting,
}
import ../helpers/typing { play }
import ../prose { listed }
import ../screen/season { season_page }
import ../vocabulary { capitalized }

// How the screen says that something is one, two or three copies away.
const distances: List<(Int, Text)> = [(1, "next"), (2, "in 2"), (3, "in 3")]

fn sentence_figures(shown: Str, department: Department) -> List<Int> {
  figures(shown.lines()[Int(department) + 1])
}

// The words that a row under "Words that will turn" names.
fn warned_of(page: Memo, warning: Str) -> List<Place> {
  (label, _) = warning.cut_text(" -> ")
  places.filter(place => label.split_in(ascii_set(" ,")).has(page.spelling(place)))
}

// Each portent on the screen, with its lines joined.
fn portents_in(shown: Str) -> List<Text> {
  (above, _) = shown.cut_text("\nCorrection fluid")
  (prose, _) = above.cut_text("\nSoon to be sacred")
  prose.split_text("\nPortent: ").list()[1..].map(portent => on_one_line(portent))
}

// The lines of the last season shown, from its first omen or portent to the foot of the page.
fn prospects(shown: Str) -> List<Text> {
  lines = lines_of(shown)
  gap = lines.find_last_where(line => line.is_empty()) else panic("no gap")
  copy lines[gap + 1..]
}

// Every way that a word in this place can be about to turn.
fn ripe_words(place: Place) -> List<Word> {
  var words = List<Word>()
  for sense in 0..4 {
    for toward in place.look_alikes(sense) {
      words.push(Word { sense, damage: Damage { toward, wear: 3 } })
    }
  }

  words
}

// Holds the warnings in `shown` against the next three copies, and returns how many of them came
// true in the hundredth.
fn check_warnings(reign: Reign, shown: Str) -> Int {
  var turns_at_the_end = 0
  rows = shown.lines().filter(line => line.contains(" -> "))
  expect rows
    == distances.flat_map(((_, when)) => rows.filter(line => line.starts_with("  {when}  ")))

  for (copies, when) in distances {
    (eve, later) = (left_alone(reign, copies - 1), left_alone(reign, copies))
    if later.outcome is :fell(_) { continue }

    warnings = lines_starting(shown, "  {when}  ")
    turned = places.filter(place => later.memo.spelling(place) != eve.memo.spelling(place))
    var departments = turned.map(place => place.department)
    departments.dedup()
    expect warnings.size == departments.size
    for index, department in departments {
      sentence = later.memo.reading(department).sentence()
      names = turned
        .filter(place => place.department == department)
        .map(place => reign.memo.spelling(place))
        .join(", ")
      expect warnings[index].starts_with("  {when}  {names.pad_end(7)} -> {sentence} ")

      before = sentence_figures(season_page(eve), department)
      then = sentence_figures(season_page(later), department)
      expect figures(warnings[index]) == [0, 1, 2].map(column => then[column] - before[column])
      if later.copy_number == 100 { turns_at_the_end += 1 }
    }
  }

  turns_at_the_end
}

// Does the same for the words that are said to be soon sacred.
fn check_hallowings(reign: Reign, shown: Str) -> Int {
  future = [0, 1, 2, 3].map(copies => left_alone(reign, copies))
  var expected = List<Text>(), hallowed_at_the_end = 0
  for place in places {
    for (copies, when) in distances {
      (eve, later) = (future[copies - 1], future[copies])
      if later.memo.word(place).is_sacred() and not eve.memo.word(place).is_sacred() {
        expected.push("{reign.memo.spelling(place)} ({when})")
        if later.copy_number == 100 { hallowed_at_the_end += 1 }
      }
    }
  }

  // Nothing bears out what was said of a copy that the Office doesn't live to make.
  unmade = distances.filter(((copies, _)) => future[copies].outcome is :fell(_))
  notice = between(on_one_line(shown), "Soon to be sacred: ", ".")
  said = notice.map(names => names.split_text(", ").map(name => "{name}")) else []
  expect said.filter(name => not unmade.any(((_, when)) => name.ends_with("({when})"))) == expected
  hallowed_at_the_end
}

test "the words that will turn are just those that do, and the ledger changes as their rows say" {
  set_time_limit(120s)
  at_the_end = positions(reigns: 12).map(reign => check_warnings(reign, season_page(reign)))
  expect at_the_end.sum() > 0
}

test "a warning's figures are what rescuing its words prevents, and no change is counted twice" {
  set_time_limit(120s)
  var shared_sentences = 0, double_turns = 0
  for reign in positions(reigns: 6) {
    shown = season_page(reign)
    for (copies, when) in distances {
      (eve, later) = (left_alone(reign, copies - 1), left_alone(reign, copies))
      if later.is_over() { continue }

      warnings = lines_starting(shown, "  {when}  ")
      expect column_totals(warnings) == amounts(later.memo.effect().minus(eve.memo.effect()))
      for warning in warnings {
        named = warned_of(reign.memo, warning)
        if reign.dabs < named.size { continue }

        var careful = copy reign
        for place in named { _ = careful.apply(:rescue, place) }
        kept = left_alone(careful, copies)
        if kept.is_over() { continue }
        expect figures(warning) == amounts(later.memo.effect().minus(kept.memo.effect()))

        department = named[0].department
        if eve.memo.reading(department) != reign.memo.reading(department) { shared_sentences += 1 }
        if Part.all.all(part => {
          eve.memo.word(Place { department, part }).ripe_sense() is not none
        }) {
          double_turns += 1
        }
      }
    }
  }

  // Both words of a sentence have turned, one after the other and both at once.
  expect shared_sentences > 0 and double_turns > 0
}

// 'forms' turns first. "File the forts" is [0, -2, 1], and "Pile the forts" is [1, -1, 0].
test "a warning doesn't blame a word for what the other word of its sentence will do" {
  var game = Game(1)
  shown = game.answer("next 6")
  [warning] = lines_starting(shown, "  in 3  file ") else panic("no row")
  expect figures(warning) == [1, 1, -1]
}

test "two words of a sentence that turn at once share a row, which always fits its columns" {
  for department in Department.all {
    (verb, noun) = (Place { department, part: :verb }, Place { department, part: :noun })
    for verb_word in ripe_words(verb) {
      for noun_word in ripe_words(noun) {
        page = Memo {}.with_word(verb, verb_word).with_word(noun, noun_word)
        shown = season_page(Reign { fate: 1, memo: page })
        [row] = shown.lines().filter(line => line.contains(" -> ")) else panic("not one row")
        expect row.starts_with("  next  {page.spelling(verb)}, {page.spelling(noun)} -> ")
        expect row.size == 78
      }
    }
  }
}

test "an omen names each disaster of the next three copies, at the price that it then takes" {
  set_time_limit(120s)
  var repriced = 0, fatal = 0, omens_at_the_end = 0
  for reign in positions(reigns: 12) {
    lines = lines_starting(season_page(reign), "Omen:")
    expect lines.all(line => distances.any(((_, when)) => line.contains("({when})")))
    for (copies, when) in distances {
      later = left_alone(reign, copies)
      if later.outcome is :fell(_) { continue }

      said = lines.filter(line => line.contains("({when})"))
      (hazard, cost) = blow(later) else {
        expect said == []
        continue
      }

      price = "{cost} {hazard.store.name}"
      expect said == ["Omen: {hazard.title} ({when}). If you do nothing, it costs {price}."]
      expect row_starting(season_page(later), "   ! {hazard.title.upper_ascii()} STRIKES")
        == amounts(hazard.store.by(-cost))

      if later.disaster_now()?.cost(reign.memo) != cost { repriced += 1 }
      if left_alone(later, 1).outcome is :fell(_) { fatal += 1 }
      if later.copy_number == 100 { omens_at_the_end += 1 }
    }
  }

  // These reigns have the omens that are easiest to get wrong, and those that matter most.
  expect repriced > 0 and omens_at_the_end > 0 and fatal > 0
}

test "a disaster is seen three copies ahead, and costs what the page then foretells" (fate: u64) {
  var reign = Reign(fate), foretold = Map<Int, List<Int>>()
  while not reign.is_over() {
    now = reign.copy_number
    for omen in reign.omens() {
      cost = omen.cost(reign.memo.ripened(omen.copy_number - now))
      foretold.get_or_insert(omen.copy_number, []).push(cost)
    }

    for event in reign.pass_season().events {
      :struck(_, cost) = event else continue
      expect foretold.get(now) == [cost, cost, cost, cost]
    }
  }
}

test "the portents are just the changes of ruler that come, and name the sacred words that turn" {
  set_time_limit(120s)
  var counts = Set<Int>(), losses = Set<Int>()
  for reign in positions(reigns: 12) {
    future = [0, 1, 2, 3].map(copies => left_alone(reign, copies))
    if future[3].outcome is :fell(_) { continue }

    var expected = List<Text>()
    for (copies, when) in distances {
      (eve, later) = (future[copies - 1].memo, future[copies].memo)
      if ruling_creed(later) == ruling_creed(eve) { continue }

      var portent = "{ruling_creed(later)?.title else "no creed"} will rule ({when})."
      if ruling_creed(eve) is some(outgoing) {
        lost = places
          .filter(place => eve.word(place).is_sacred() and creed_at(eve, place) == outgoing)
          .filter(place => later.spelling(place) != eve.spelling(place))
          .map(place => "{eve.spelling(place)}")
        if not lost.is_empty() {
          portent += " {capitalized(outgoing.title)} loses {listed(lost)}."
        }

        losses.add(lost.size)
      }

      expected.push(portent)
    }

    expect portents_in(season_page(reign)) == expected
    counts.add(expected.size)
  }

  // Rulers have changed twice in three copies, been outgrown, and lost two words at once.
  expect counts.has(2) and losses.has(0) and losses.has(2)
}

test "portents stand between the omens and the sacred words, and count down until they come true" {
  var game = Game(9)
  expect prospects(game.answer("next 20")) == [
    "Omen: the schism (in 3). If you do nothing, it costs 20 loyalty.",
    "Portent: the Host will rule (in 2).",
    "Portent: no creed will rule (in 3). The Host loses drill.",
    "Soon to be sacred: stake (in 2), loot (in 2).",
    "Correction fluid: 6 dabs.",
  ]
  expect prospects(game.answer(""))[1..3] == [
    "Portent: the Host will rule (next).",
    "Portent: no creed will rule (in 2). The Host loses drill.",
  ]

  shown = game.answer("")
  expect shown.contains("The Host now rules the Office")
  expect prospects(shown)[2..]
    == ["Portent: no creed will rule (next). The Host loses drill.", "Correction fluid: 6 dabs."]

  later = game.answer("")
  expect later.contains("No creed now rules the Office.") and not later.contains("Portent")
}

test "a portent tells of the creed that falls with a word, and is gone once the word is rescued" {
  var game = Game(59)
  expect lines_starting(game.answer("next 19"), "Portent")
    == ["Portent: no creed will rule (next). The Market loses donors."]
  expect not play(edit game, "rescue donors, memo, next").contains("Portent")
  expect ruling_creed(game.reign.memo) == :trade
}

test "a portent names each word that the outgoing ruler loses, and skipped pages have none" {
  var game = Game(18)
  expect lines_starting(game.answer("next 36"), "Portent")
    == ["Portent: the Faith will rule (next). The Revel loses mock and dolls."]
}

test "a long portent wraps" {
  var game = Game(348)
  expect game.answer("deputy 63").contains(
    "\nPortent: the College will rule (next). The Market loses donors, bleed and\npile.\n"
  )
}

test "a change of ruler in the hundredth copy is foretold" {
  var game = Game(21)
  expect game.answer("deputy 96")
    .lines()
    .has("Portent: no creed will rule (in 3). The Host loses rile.")
  expect game.answer("deputy 3").contains("No creed now rules the Office.")
}

test "a change of ruler that would come after the hundredth copy isn't foretold" {
  var game = Game(1)
  expect not game.answer("deputy 97").contains("Portent")
  expect ruling_creed(game.reign.memo.ripened(3)) != ruling_creed(game.reign.memo.ripened(2))
}

test "the words that are soon to be sacred are just those that become so, and when" {
  set_time_limit(120s)
  at_the_end = positions(reigns: 12).map(reign => check_hallowings(reign, season_page(reign)))
  expect at_the_end.sum() > 0
}

test "on any seed, each reply to Enter foretells just the turns and sacred words that follow" (
  seed: u64,
) {
  set_time_limit(120s)
  var game = Game(seed)
  var shown = game.first_screen()
  while not game.is_over() {
    _ = check_warnings(game.reign, shown)
    _ = check_hallowings(game.reign, shown)
    shown = game.answer("")
  }
}
