// 'why', 'omens' and 'creeds'.
import ../disaster { Disaster, Hazard }
import ../game { Game }
import ../helpers/pages { payee, with_errors }
import ../helpers/playing { blow, left_alone, positions }
import ../helpers/screens {
  amounts, between, column_totals, figures, lines_of, lines_starting, row_starting,
}
import ../helpers/typing { game_after, play_until }
import ../vocabulary { Sense }
import ../word { Damage, Word }

fn page_reading(department: Department, verb: Sense, noun: Sense) -> Memo {
  Memo {}
    .with_word(Place { department, part: :verb }, Word { sense: verb })
    .with_word(Place { department, part: :noun }, Word { sense: noun })
}

// The rows that `omens` lists for the disaster of this copy, ending with their total.
fn bill(reign: Reign, copy_number: Int) -> List<Text> {
  shown = omens(reign)
  (_, some(rest)) = shown.cut_text(", at copy {copy_number} ") else return []
  lines = lines_of(rest)
  total = lines.find_where(line => line.starts_with("  In all")) else panic("no total")
  copy lines[1..=total]
}

test "'why' gives a sentence's shares, its scene, its say in a disaster and its words' creeds" {
  var game = game_after(6, "deputy 28")
  expect game.answer("why 1").lines() == [
    "Payroll reads: Pray to the staff.                         food   money loyalty",
    "  'pray' by itself                                           .       .      +2",
    "  'staff', times 1 as 'pray' uses it                        -1      +1      +2",
    "  Each season                                               -1      +1      +4",
    "Founder's: Pay the staff.                                   -2      -3      +4",
    "Unpaid but worshipped, the staff began to appear in stained glass.",
    "'pray' has stood for 14 copies, and is sacred to the Faith.",
    "'pray' is wearing toward 'pay', a word of the Founder.",
    "'staff' is wearing toward 'stars', a word of the College.",
  ]
  expect game.answer("why 3").lines() == [
    "Works reads: Mend the jam in spring.                      food   money loyalty",
    "  'mend' by itself                                           .      -2       .",
    "  'jam', times 2 as 'mend' cherishes it                     +2       .      +2",
    "  Each season                                               +2      -2      +2",
    "Founder's: Mend the dam in spring.                          +4      -2       .",
    "The Works reset ten tons of runny jam. The river was left to itself.",
    "This reading makes the plague of mice cost 8 more.",
    "'jam' has stood for 9 copies, and may become sacred to the Revel.",
  ]
  expect game.answer("why 9").lines() == [
    "Archives reads: Rile the worms in order.                  food   money loyalty",
    "  'rile' by itself                                          -1       .      +2",
    "  'worms', times -1 as 'rile' spurns it                     -1       .      +1",
    "  Each season                                               -2       .      +3",
    "Founder's: File the forms in order.                          .      +2      -1",
    "The worms were taunted until they turned, and quit the fields.",
    "This reading makes the audit cost 4 less.",
    "'rile' has stood for 19 copies, and is sacred to the Host.",
    "'worms' has stood for 17 copies, and is sacred to the College.",
    "'worms' is wearing toward 'farms', a word of the Market.",
  ]
  expect game.answer("why 12").lines() == [
    "Posterity reads: Sweep the swords forever.                food   money loyalty",
    "  'sweep' by itself                                          .      +2       .",
    "  'swords', times -1 as 'sweep' spurns it                    .      -1      +1",
    "  Each season                                                .      +1      +1",
    "Founder's: Keep the words forever.                           .      -1      +2",
    "The swords were swept under a rug, which people learned to go round.",
    "This reading makes the hostile takeover cost 4 more.",
    "'sweep' has stood for 20 copies, and is sacred to the College.",
    "'swords' has stood for 20 copies, and is sacred to the Host.",
    "'swords' is wearing toward 'words', a word of the Founder.",
  ]
}

test "'why' gives each word's share of all 192 readings, and the shares add up" {
  for department in Department.all {
    for verb_sense in 0..4 {
      for noun_sense in 0..4 {
        (verb, noun) = (department.verbs[verb_sense], department.nouns[noun_sense])
        factor = match verb.regard {
          :cherishes => 2
          :uses => 1
          :spurns => -1
        }

        page = page_reading(department, verb_sense, noun_sense)
        why = explanation(page, department)

        own = row_starting(why, "  '{verb.name}' by itself")
        worth = row_starting(why, "  '{noun.name}', times {factor} as '{verb.name}' ")
        total = row_starting(why, "  Each season")
        expect own == [verb.food, verb.money, verb.loyalty]
        expect worth == [noun.food * factor, noun.money * factor, noun.loyalty * factor]
        expect total == [0, 1, 2].map(column => own[column] + worth[column])
        expect total == amounts(page.reading(department).effect())

        founders = lines_starting(why, "Founder's: ").map(line => figures(line))
        first = row_starting(explanation(Memo {}, department), "  Each season")
        expect founders == if verb_sense + noun_sense == 0 { [] } else { [first] }
      }
    }
  }
}

test "'why' says just what each reading adds to the bill of a disaster" {
  for department in Department.all {
    for verb in 0..4 {
      for noun in 0..4 {
        page = page_reading(department, verb, noun)
        var expected = List<Text>()
        for hazard in Hazard.all {
          for cause in Disaster { hazard, year: 10, copy_number: 40 }.causes(page) {
            if cause.label != page.reading(department).sentence() { continue }
            change = if cause.cost > 0 { "{cause.cost} more" } else { "{-cause.cost} less" }
            expected.push("This reading makes {hazard.title} cost {change}.")
          }
        }

        expect lines_starting(explanation(page, department), "This reading makes") == expected
      }
    }
  }
}

test "a spurned noun counts against the Office" {
  why = explanation(with_errors(Memo {}, ["slay"]), :payroll)
  expect why.lines()[1..4].map(line => figures(line)) == [[3, 0, -1], [1, -1, -2], [4, -1, -3]]
}

test "'why' says when an error is sacred, and whose word it is turning into" {
  for (age, status) in [(11, "may become"), (12, "is")] {
    page = Memo {}.with_word(payee, Word { sense: 1, age, damage: Damage { toward: 2, wear: 1 } })
    expect explanation(page, :payroll).ends_with(
      "'stag' has stood for {age} copies, and {status} sacred to the Wild.\n"
        + "'stag' is wearing toward 'stars', a word of the College.\n"
    )
  }
}

test "'why' traces a sentence to its words, and says where a damaged one is heading" {
  var game = Game(1)
  rows = game.answer("why 1").lines()[1..4].map(line => figures(line))
  expect rows == [[0, -5, 0], [-2, 2, 4], [-2, -3, 4]]
  expect game.answer("why 3").contains("makes the flood cost 8 less")

  place = play_until(edit game, word => word.damage is not none)
  later = game.reign.memo.ripened(3).spelling(place)
  expect game.answer("why {Int(place.department) + 1}").contains("wearing toward '{later}'")
}

test "'omens' is quiet, or gives the bill of each disaster in sight" {
  var game = Game(15)
  expect game.answer("omens") == "The auguries are quiet.\n"
  _ = game.answer("deputy 5")
  expect game.answer("omens").lines() == [
    "The flood, at copy 6                                      food   money loyalty",
    "  Its own force in year 2                                  -16       .       .",
    "  Mend the dam in spring.                                   +8       .       .",
    "  In all, if you do nothing                                 -8       .       .",
    "The audit, at copy 9                                      food   money loyalty",
    "  Its own force in year 3                                    .      -3       .",
    "  Errors not yet sacred: 2                                   .      -4       .",
    "  File the forms in order.                                   .      +8       .",
    "  Spare protection brings no profit                          .      -1       .",
    "  In all, if you do nothing                                  .       .       .",
  ]
  _ = game.answer("deputy 19")
  expect game.answer("omens").lines() == [
    "The schism, at copy 28                                    food   money loyalty",
    "  Its own force in year 7                                    .       .     -11",
    "  Sacred words outside a ruling creed: 2                     .       .      -4",
    "  The protection of the Host                                 .       .     +10",
    "  In all, if you do nothing                                  .       .      -5",
  ]
}

test "the causes that 'omens' lists add up to what the disaster takes, and hold until it does" {
  set_time_limit(120s)
  var warded_off = 0
  for reign in positions(reigns: 12) {
    for copies in 0..=3 {
      later = left_alone(reign, copies)
      if later.is_over() { continue }

      rows = bill(reign, later.copy_number)
      (hazard, cost) = blow(later) else {
        expect rows == []
        continue
      }

      expect figures(rows[rows.size - 1]) == amounts(hazard.store.by(-cost))
      expect column_totals(rows[..rows.size - 1]) == amounts(hazard.store.by(-cost))
      expect rows == bill(later, later.copy_number)
      if rows.any(line => line.starts_with("  Spare protection")) { warded_off += 1 }
    }
  }

  expect warded_off > 0
}

test "the bill of a disaster that is more than warded off adds up to nothing" {
  var game = game_after(3, "deputy 6")
  rows = game.answer("omens").lines()[1..].map(line => figures(line))
  expect rows[rows.size - 1] == [0, 0, 0]
  expect [0, 1, 2].map(column => rows.sum(row => row[column])) == [0, 0, 0]
}

test "'creeds' gives each blessing, and prints each word as the page has it" {
  var game = game_after(6, "deputy 28")
  expect game.answer("creeds").lines() == [
    "The creed with the most sacred words rules, if it has at least 3.",
    "  The Wild (food +3)",
    "  The Faith (loyalty +3)",
    "      P__Y flock",
    "  The Revel (food -2, loyalty +5)",
    "      jam",
    "  The Host (every disaster costs 10 less)",
    "      RILE #WORDS",
    "  The Market (money +3)",
    "      grill",
    "  The College RULES (1 more dab a year)",
    "      BEARD _#RMS lead HIDE SWEEP",
  ]
}

test "'creeds' lists each error under its creed, and crowns only the ruler" {
  set_time_limit(120s)
  for reign in positions(reigns: 3) {
    shown = creeds(reign)
    for creed in Creed.all {
      title = capitalized(creed.title)
      expect shown.contains("{title} RULES") == (ruling_creed(reign.memo) == creed)

      entry = between("{shown}  The", "\n  {title} ", "\n  The") else panic("a creed is missing")
      held = places.filter(place => creed_at(reign.memo, place) == creed)
      expect entry.lines()[1..].join(" ").words().list().join(" ")
        == held.map(place => reign.memo.printed_word(place)).join(" ")
    }
  }
}
