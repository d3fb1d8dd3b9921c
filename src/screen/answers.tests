// 'why', 'omens' and 'creeds'.
import ../disaster { Disaster, Hazard }
import ../game { Game }
import ../helpers/pages { payee, with_errors }
import ../helpers/playing { blow, left_alone, positions }
import ../helpers/screens {
  amounts, between, column_totals, figures, lines_of, lines_starting, row_starting,
}
import ../helpers/typing { game_after, play_until }
import ../vocabulary { Sense }
import ../word { Damage, Word }

fn page_reading(department: Department, verb: Sense, noun: Sense) -> Memo {
  Memo {}
    .with_word(Place { department, part: :verb }, Word { sense: verb })
    .with_word(Place { department, part: :noun }, Word { sense: noun })
}

// The rows that `omens` lists for the disaster of this copy, ending with their total.
fn bill(reign: Reign, copy_number: Int) -> List<Text> {
  shown = omens(reign)
  (_, some(rest)) = shown.cut_text(", at copy {copy_number} ") else return []
  lines = lines_of(rest)
  total = lines.find_where(line => line.starts_with("  In all")) else panic("no total")
  copy lines[1..=total]
}

test "'why' gives each word's share of all 192 readings, and the shares add up" {
  for department in Department.all {
    for verb_sense in 0..4 {
      for noun_sense in 0..4 {
        (verb, noun) = (department.verbs[verb_sense], department.nouns[noun_sense])
        factor = match verb.regard {
          :cherishes => 2
          :uses => 1
          :spurns => -1
        }

        page = page_reading(department, verb_sense, noun_sense)
        why = explanation(page, department)

        own = row_starting(why, "  '{verb.name}' by itself")
        worth = row_starting(why, "  '{noun.name}', times {factor} as '{verb.name}' ")
        total = row_starting(why, "  Each season")
        expect own == [verb.food, verb.money, verb.loyalty]
        expect worth == [noun.food * factor, noun.money * factor, noun.loyalty * factor]
        expect total == [0, 1, 2].map(column => own[column] + worth[column])
        expect total == amounts(page.reading(department).effect())

        founders = lines_starting(why, "Founder's: ").map(line => figures(line))
        first = row_starting(explanation(Memo {}, department), "  Each season")
        expect founders == if verb_sense + noun_sense == 0 { [] } else { [first] }
      }
    }
  }
}

test "'why' says just what each reading adds to the bill of a disaster" {
  for department in Department.all {
    for verb in 0..4 {
      for noun in 0..4 {
        page = page_reading(department, verb, noun)
        var expected = List<Text>()
        for hazard in Hazard.all {
          for cause in Disaster { hazard, year: 10, copy_number: 40 }.causes(page) {
            if cause.label != page.reading(department).sentence() { continue }
            change = if cause.cost > 0 { "{cause.cost} more" } else { "{-cause.cost} less" }
            expected.push("This reading makes {hazard.title} cost {change}.")
          }
        }

        expect lines_starting(explanation(page, department), "This reading makes") == expected
      }
    }
  }
}

test "a spurned noun counts against the Office" {
  why = explanation(with_errors(Memo {}, ["slay"]), :payroll)
  expect why.lines()[1..4].map(line => figures(line)) == [[3, 0, -1], [1, -1, -2], [4, -1, -3]]
}

test "'why' says when an error is sacred, and whose word it is turning into" {
  for (age, status) in [(11, "may become"), (12, "is")] {
    page = Memo {}.with_word(payee, Word { sense: 1, age, damage: Damage { toward: 2, wear: 1 } })
    expect explanation(page, :payroll).ends_with(
      "'stag' has stood for {age} copies, and {status} sacred to the Wild.\n"
        + "'stag' is wearing toward 'stars', a word of the College.\n"
    )
  }
}

test "'why' traces a sentence to its words, and says where a damaged one is heading" {
  var game = Game(1)
  rows = game.answer("why 1").lines()[1..4].map(line => figures(line))
  expect rows == [[0, -5, 0], [-2, 2, 4], [-2, -3, 4]]
  expect game.answer("why 3").contains("makes the flood cost 8 less")

  place = play_until(edit game, word => word.damage is not none)
  later = game.reign.memo.ripened(3).spelling(place)
  expect game.answer("why {Int(place.department) + 1}").contains("wearing toward '{later}'")
}

test "the causes that 'omens' lists add up to what the disaster takes, and hold until it does" {
  set_time_limit(120s)
  var warded_off = 0
  for reign in positions(reigns: 12) {
    for copies in 0..=3 {
      later = left_alone(reign, copies)
      if later.is_over() { continue }

      rows = bill(reign, later.copy_number)
      (hazard, cost) = blow(later) else {
        expect rows == []
        continue
      }

      expect figures(rows[rows.size - 1]) == amounts(hazard.store.by(-cost))
      expect column_totals(rows[..rows.size - 1]) == amounts(hazard.store.by(-cost))
      expect rows == bill(later, later.copy_number)
      if rows.any(line => line.starts_with("  Spare protection")) { warded_off += 1 }
    }
  }

  expect warded_off > 0
}

test "the bill of a disaster that is more than warded off adds up to nothing" {
  var game = game_after(3, "deputy 6")
  rows = game.answer("omens").lines()[1..].map(line => figures(line))
  expect rows[rows.size - 1] == [0, 0, 0]
  expect [0, 1, 2].map(column => rows.sum(row => row[column])) == [0, 0, 0]
}

test "'creeds' lists each error under its creed, and crowns only the ruler" {
  set_time_limit(120s)
  for reign in positions(reigns: 3) {
    shown = creeds(reign)
    for creed in Creed.all {
      title = capitalized(creed.title)
      expect shown.contains("{title} RULES") == (ruling_creed(reign.memo) == creed)

      entry = between("{shown}  The", "\n  {title} ", "\n  The") else panic("a creed is missing")
      held = places.filter(place => creed_at(reign.memo, place) == creed)
      expect entry.lines()[1..].join(" ").words().list().join(" ")
        == held.map(place => reign.memo.printed_word(place)).join(" ")
    }
  }
}
