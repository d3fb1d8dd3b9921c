// These tests read the text that a player reads, and hold it against what really happens.
import ./disaster { Disaster, Hazard }
import ./helpers/pages { payee, with_errors }
import ./helpers/playing { left_alone, positions }
import ./helpers/screens {
  amounts, between, column_totals, figures, lines_of, lines_starting, on_one_line, row_starting,
}
import ./prose { listed }
import ./vocabulary { Sense }
import ./word { Damage, Word }

// How the screen says that something is one, two or three copies away.
const distances: List<(Int, Text)> = [(1, "next"), (2, "in 2"), (3, "in 3")]

fn sentence_figures(shown: Str, department: Department) -> List<Int> {
  figures(shown.lines()[Int(department) + 1])
}

// The disaster that strikes in this season, and what it takes from the stores.
fn blow(reign: Reign) -> (Hazard, Int)? {
  if reign.is_over() { return none }
  var later = copy reign
  for event in later.pass_season() {
    if event is :struck(due, cost) { return (due.hazard, cost) }
  }

  none
}

test "the words that will turn are just those that do, and the ledger changes as their rows say" {
  set_time_limit(120s)
  var turns_at_the_end = 0
  for reign in positions(reigns: 12) {
    shown = season(reign)
    rows = shown.lines().filter(line => line.contains(" -> "))
    expect rows
      == distances.flat_map(((_, when)) => rows.filter(line => line.starts_with("  {when}  ")))

    for (copies, when) in distances {
      (eve, later) = (left_alone(reign, copies - 1), left_alone(reign, copies))
      if later.outcome is :fell(_) { continue }

      warnings = lines_starting(shown, "  {when}  ")
      turned = places.filter(place => later.memo.spelling(place) != eve.memo.spelling(place))
      var departments = turned.map(place => place.department)
      departments.dedup()
      expect warnings.size == departments.size
      for index, department in departments {
        sentence = later.memo.reading(department).sentence()
        names = turned
          .filter(place => place.department == department)
          .map(place => reign.memo.spelling(place))
          .join(", ")
        expect warnings[index].starts_with("  {when}  {names.pad_end(7)} -> {sentence} ")

        before = sentence_figures(season(eve), department)
        then = sentence_figures(season(later), department)
        expect figures(warnings[index]) == [0, 1, 2].map(column => then[column] - before[column])
        if later.copy_number == 100 { turns_at_the_end += 1 }
      }
    }
  }

  expect turns_at_the_end > 0
}

// The words that a row under "Words that will turn" names.
fn warned_of(page: Memo, warning: Str) -> List<Place> {
  (label, _) = warning.cut_text(" -> ")
  places.filter(place => label.split_in(ascii_set(" ,")).has(page.spelling(place)))
}

test "a warning's figures are what rescuing its words prevents, and no change is counted twice" {
  set_time_limit(120s)
  var shared_sentences = 0, double_turns = 0
  for reign in positions(reigns: 6) {
    shown = season(reign)
    for (copies, when) in distances {
      (eve, later) = (left_alone(reign, copies - 1), left_alone(reign, copies))
      if later.is_over() { continue }

      warnings = lines_starting(shown, "  {when}  ")
      expect column_totals(warnings) == amounts(later.memo.effect().minus(eve.memo.effect()))
      for warning in warnings {
        named = warned_of(reign.memo, warning)
        if reign.dabs < named.size { continue }

        var careful = copy reign
        for place in named { _ = careful.apply(:rescue, place) }
        kept = left_alone(careful, copies)
        if kept.is_over() { continue }
        expect figures(warning) == amounts(later.memo.effect().minus(kept.memo.effect()))

        department = named[0].department
        if eve.memo.reading(department) != reign.memo.reading(department) { shared_sentences += 1 }
        if Part.all.all(part => {
          eve.memo.word(Place { department, part }).ripe_sense() is not none
        }) {
          double_turns += 1
        }
      }
    }
  }

  // Both words of a sentence have turned, one after the other and both at once.
  expect shared_sentences > 0 and double_turns > 0
}

test "an omen names each disaster of the next three copies, at the price that it then takes" {
  set_time_limit(120s)
  var repriced = 0, fatal = 0, omens_at_the_end = 0
  for reign in positions(reigns: 12) {
    lines = lines_starting(season(reign), "Omen:")
    expect lines.all(line => distances.any(((_, when)) => line.contains("({when})")))
    for (copies, when) in distances {
      later = left_alone(reign, copies)
      if later.outcome is :fell(_) { continue }

      said = lines.filter(line => line.contains("({when})"))
      (hazard, cost) = blow(later) else {
        expect said == []
        continue
      }

      price = "{cost} {hazard.store.name}"
      expect said == ["Omen: {hazard.title} ({when}). If you do nothing, it costs {price}."]
      expect row_starting(season(later), "   ! {hazard.title.upper_ascii()} STRIKES")
        == amounts(hazard.store.by(-cost))

      if later.disaster_now()?.cost(reign.memo) != cost { repriced += 1 }
      if left_alone(later, 1).outcome is :fell(_) { fatal += 1 }
      if later.copy_number == 100 { omens_at_the_end += 1 }
    }
  }

  // These reigns have the omens that are easiest to get wrong, and those that matter most.
  expect repriced > 0 and omens_at_the_end > 0 and fatal > 0
}

// Each portent on the screen, with its lines joined.
fn portents_in(shown: Str) -> List<Text> {
  (above, _) = shown.cut_text("\nCorrection fluid")
  (prose, _) = above.cut_text("\nSoon to be sacred")
  prose.split_text("\nPortent: ").list()[1..].map(portent => on_one_line(portent))
}

test "the portents are just the changes of ruler that come, and name the sacred words that turn" {
  set_time_limit(120s)
  var counts = Set<Int>(), losses = Set<Int>()
  for reign in positions(reigns: 12) {
    future = [0, 1, 2, 3].map(copies => left_alone(reign, copies))
    if future[3].outcome is :fell(_) { continue }

    var expected = List<Text>()
    for (copies, when) in distances {
      (eve, later) = (future[copies - 1].memo, future[copies].memo)
      if ruling_creed(later) == ruling_creed(eve) { continue }

      var portent = "{ruling_creed(later)?.title else "no creed"} will rule ({when})."
      if ruling_creed(eve) is some(outgoing) {
        lost = places
          .filter(place => eve.word(place).is_sacred() and creed_at(eve, place) == outgoing)
          .filter(place => later.spelling(place) != eve.spelling(place))
          .map(place => "{eve.spelling(place)}")
        if not lost.is_empty() {
          portent += " {capitalized(outgoing.title)} loses {listed(lost)}."
        }

        losses.add(lost.size)
      }

      expected.push(portent)
    }

    expect portents_in(season(reign)) == expected
    counts.add(expected.size)
  }

  // Rulers have changed twice in three copies, been outgrown, and lost two words at once.
  expect counts.has(2) and losses.has(0) and losses.has(2)
}

// The rows that `omens` lists for the disaster of this copy, ending with their total.
fn bill(reign: Reign, copy_number: Int) -> List<Text> {
  shown = omens(reign)
  (_, some(rest)) = shown.cut_text(", at copy {copy_number} ") else return []
  lines = lines_of(rest)
  total = lines.find_where(line => line.starts_with("  In all")) else panic("no total")
  copy lines[1..=total]
}

test "the causes that 'omens' lists add up to what the disaster takes, and hold until it does" {
  set_time_limit(120s)
  var warded_off = 0
  for reign in positions(reigns: 12) {
    for copies in 0..=3 {
      later = left_alone(reign, copies)
      if later.is_over() { continue }

      rows = bill(reign, later.copy_number)
      (hazard, cost) = blow(later) else {
        expect rows == []
        continue
      }

      expect figures(rows[rows.size - 1]) == amounts(hazard.store.by(-cost))
      expect column_totals(rows[..rows.size - 1]) == amounts(hazard.store.by(-cost))
      expect rows == bill(later, later.copy_number)
      if rows.any(line => line.starts_with("  Spare protection")) { warded_off += 1 }
    }
  }

  expect warded_off > 0
}

test "the words that are soon to be sacred are just those that become so, and when" {
  set_time_limit(120s)
  var hallowed_at_the_end = 0
  for reign in positions(reigns: 12) {
    future = [0, 1, 2, 3].map(copies => left_alone(reign, copies))
    if future[3].outcome is :fell(_) { continue }

    var expected = List<Text>()
    for place in places {
      for (copies, when) in distances {
        (eve, later) = (future[copies - 1], future[copies])
        if later.memo.word(place).is_sacred() and not eve.memo.word(place).is_sacred() {
          expected.push("{reign.memo.spelling(place)} ({when})")
          if later.copy_number == 100 { hallowed_at_the_end += 1 }
        }
      }
    }

    notice = between(on_one_line(season(reign)), "Soon to be sacred: ", ".")
    expect notice == if expected.is_empty() { none } else { expected.join(", ") }
  }

  expect hallowed_at_the_end > 0
}

fn page_reading(department: Department, verb: Sense, noun: Sense) -> Memo {
  Memo {}
    .with_word(Place { department, part: :verb }, Word { sense: verb })
    .with_word(Place { department, part: :noun }, Word { sense: noun })
}

test "'why' gives each word's share of all 192 readings, and the shares add up" {
  for department in Department.all {
    for verb_sense in 0..4 {
      for noun_sense in 0..4 {
        (verb, noun) = (department.verbs[verb_sense], department.nouns[noun_sense])
        factor = match verb.regard {
          :cherishes => 2
          :uses => 1
          :spurns => -1
        }

        page = page_reading(department, verb_sense, noun_sense)
        why = explanation(page, department)

        own = row_starting(why, "  '{verb.name}' by itself")
        worth = row_starting(why, "  '{noun.name}', times {factor} as '{verb.name}' ")
        total = row_starting(why, "  Each season")
        expect own == [verb.food, verb.money, verb.loyalty]
        expect worth == [noun.food * factor, noun.money * factor, noun.loyalty * factor]
        expect total == [0, 1, 2].map(column => own[column] + worth[column])
        expect total == amounts(page.reading(department).effect())

        founders = lines_starting(why, "Founder's: ").map(line => figures(line))
        first = row_starting(explanation(Memo {}, department), "  Each season")
        expect founders == if verb_sense + noun_sense == 0 { [] } else { [first] }
      }
    }
  }
}

test "'why' says just what each reading adds to the bill of a disaster" {
  for department in Department.all {
    for verb in 0..4 {
      for noun in 0..4 {
        page = page_reading(department, verb, noun)
        var expected = List<Text>()
        for hazard in Hazard.all {
          for cause in Disaster { hazard, year: 10, copy_number: 40 }.causes(page) {
            if cause.label != page.reading(department).sentence() { continue }
            change = if cause.cost > 0 { "{cause.cost} more" } else { "{-cause.cost} less" }
            expected.push("This reading makes {hazard.title} cost {change}.")
          }
        }

        expect lines_starting(explanation(page, department), "This reading makes") == expected
      }
    }
  }
}

test "a spurned noun counts against the Office" {
  why = explanation(with_errors(Memo {}, ["slay"]), :payroll)
  expect why.lines()[1..4].map(line => figures(line)) == [[3, 0, -1], [1, -1, -2], [4, -1, -3]]
}

test "each row of the ledger is its own sentence's, and their sum is what the season does" {
  set_time_limit(120s)
  for reign in positions(reigns: 6) {
    shown = season(reign)
    lines = lines_of(shown)
    for index, department in Department.all {
      reading = reign.memo.reading(department)
      expect lines[index + 1][5..].starts_with(reign.memo.printed_sentence(department))
      expect figures(lines[index + 1]) == amounts(reading.effect())
      expect lines[index + 1].contains("*") == (reading != department.founding_reading())
    }

    bottom = lines.find_where(line => line.starts_with("This season")) else panic("no total")
    (total, held) = (column_totals(lines[1..bottom]), row_starting(shown, "In store"))
    expect figures(lines[bottom]) == total
    expect amounts(left_alone(reign, 1).stores)
      == [0, 1, 2].map(column => min(held[column] + total[column], 150))
  }
}

test "'why' says when an error is sacred, and whose word it is turning into" {
  for (age, status) in [(11, "may become"), (12, "is")] {
    page = Memo {}.with_word(payee, Word { sense: 1, age, damage: Damage { toward: 2, wear: 1 } })
    expect explanation(page, :payroll).ends_with(
      "'stag' has stood for {age} copies, and {status} sacred to the Wild.\n"
        + "'stag' is wearing toward 'stars', a word of the College.\n"
    )
  }
}

test "'creeds' lists each error under its creed, and crowns only the ruler" {
  set_time_limit(120s)
  for reign in positions(reigns: 3) {
    shown = creeds(reign)
    for creed in Creed.all {
      title = capitalized(creed.title)
      expect shown.contains("{title} RULES") == (ruling_creed(reign.memo) == creed)

      entry = between("{shown}  The", "\n  {title} ", "\n  The") else panic("a creed is missing")
      held = places.filter(place => creed_at(reign.memo, place) == creed)
      expect entry.lines()[1..].join(" ").words().list().join(" ")
        == held.map(place => reign.memo.printed_word(place)).join(" ")
    }
  }
}
