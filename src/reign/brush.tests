// 'rescue', 'restore' and 'fix', and revolts and their warnings.
import ../game { Game, game_at }
import ../helpers/pages { payee }
import ../helpers/playing { left_alone, positions, survives_enter }
import ../helpers/screens { ledger, on_one_line }
import ../helpers/typing { game_after, hinted_order, play_until }

fn warning_of_revolt(reign: Reign, place: Place) -> Text {
  var game = game_at(reign)
  on_one_line(game.answer("restore {reign.memo.spelling(place)}"))
}

test "a word that is rescued at the last moment keeps its meaning" {
  var reign = reign_with(Word { sense: 1, damage: Damage { toward: 2, wear: 3 } })
  _ = reign.apply(:rescue, payee)
  _ = reign.pass_season()
  expect reign.memo.spelling(payee) == "stag" and reign.dabs == 2
}

test "restoring brings back the Founder's word, for two dabs" {
  var reign = reign_with(Word { sense: 1 })
  expect reign.apply(:rescue, payee) fails :not_damaged
  _ = reign.apply(:restore, payee)
  expect reign.memo == Memo {} and reign.dabs == 1
  expect reign.apply(:restore, payee) fails :not_an_error

  var poor = Reign { ..reign_with(Word { sense: 1 }), dabs: 1 }
  expect poor.apply(:restore, payee) fails :too_little_fluid
}

test "a word can be named as it is read or as it is printed" {
  var game = Game(3)
  place = play_until(edit game, word => word.damage is not none)
  page = game.reign.memo
  expect game.answer("rescue unicorn").contains("can't tell which word")
  expect game.answer("restore {page.spelling(place)}").contains("already the Founder's")

  name = each("{page.spelling(place)}", page.printed_word(place).upper_ascii())
  expect game.answer("rescue {name}").starts_with("You touch up '{page.spelling(place)}'")
  expect game.answer("rescue {page.spelling(place)}").contains("is not damaged")
}

test "the Keeper is told when the fluid has run out" {
  var game = Game(3), answer = ""
  while answer.is_empty() or answer.starts_with("You touch up") {
    place = play_until(edit game, word => word.damage is not none)
    answer = game.answer("rescue {game.reign.memo.spelling(place)}")
  }

  expect answer == "That takes 1 dab, and you have 0. More is issued each spring.\n"
}

test "after the brush, the Keeper is told the season's new total and the fluid that is left" {
  set_time_limit(120s)
  var strokes = 0
  for reign in positions(reigns: 3) {
    var game = game_at(reign)
    order = hinted_order(edit game)
    if order == "next" { continue }

    answer = game.answer(order)
    rows = ledger(game.answer("memo"))
    [food, money, loyalty] = rows[rows.size - 2] else panic("there are three columns")
    total = Stores { food, money, loyalty }.describe()
    expect answer.contains("\nThis season: {total}. Fluid left: {game.reign.dabs} dab")
    strokes += 1
  }

  expect strokes > 100
}

test "restoring a sacred word causes revolt, and rescuing one doesn't" {
  sacred = Word { sense: 1, age: 12, damage: Damage { toward: 2, wear: 1 } }
  var reign = reign_with(sacred)
  expect reign.apply(:rescue, payee) is [:rescued(_)]
  expect reign.stores.loyalty == 80 and reign.memo.word(payee).is_sacred()
  expect reign.apply(:restore, payee) is [:revolt(_)]
  expect reign.stores.loyalty == 40 and not reign.is_over()

  var shaky = Reign { ..reign_with(sacred), stores: Stores { food: 9, money: 9, loyalty: 40 } }
  _ = shaky.apply(:restore, payee)
  expect shaky.outcome == :fell(:loyalty)
}

test "a sacred word is only restored if the Keeper insists" {
  var game = Game(1)  // Left alone, this reign lasts long enough to have a sacred word.
  place = play_until(edit game, word => word.is_sacred())
  before = game.reign
  name = before.memo.spelling(place)
  expect game.answer("restore {name}").contains("To restore it means revolt")
  expect game.reign == before
  expect game.answer("restore {name} anyway").contains("REVOLT!")
  expect game.reign.stores.loyalty == before.stores.loyalty - 40
}

test "a revolt is called fatal at a loyalty of 40, and not at 41" {
  loyalty = each(40, 41)
  reign = Reign {
    ..reign_with(Word { sense: 1, age: 12 }),
    stores: Stores { food: 9, money: 9, loyalty },
  }

  warning = warning_of_revolt(reign, payee)
  expect warning.contains("will end your reign") == (loyalty == 40)
}

test "a revolt that is fatal at once closes the age, and the ending follows" {
  var game = game_after(15, "next 40")
  expect game.answer("restore slay").lines() == [
    "'slay' is sacred. To restore it means revolt: loyalty -40, which will end your",
    "reign. If you are sure, type 'restore slay anyway'.",
  ]
  expect game.answer("restore slay anyway").starts_with("""
    You paint out 'SLAY': "Pay the stars." REVOLT! Desks are piled across the
    stairs, and your effigy is laminated. Loyalty -40.
    No creed now rules the Office.

      THE FIFTH AGE, CALLED THE AGE OF LITTLE NOTE
      | In those days the margins darkened, and it was thought they had always
      | been so. The Keeper laid the brush upon SLAY, and there was war in the
      | corridors.

    THE OFFICE HAS FALLEN, for want of loyalty.

    One morning nobody read the Memo. They walked out by every door, and it turned
    out that they always could have. So ended the Gilded Bureaucracy of the Dame.
    """)
}

test "the warning of a revolt says that it will end the reign just when it will" {
  set_time_limit(120s)
  var was_fatal = Set<Bool>()
  for reign in positions(reigns: 12) {
    place = places.first_where(each_place => reign.memo.word(each_place).is_sacred()) else continue
    if reign.dabs < 2 { continue }

    var game = game_at(reign)
    order = "restore {reign.memo.spelling(place)}"
    warning = on_one_line(game.answer(order))
    expect warning.contains("revolt: loyalty -40") and game.reign == reign

    answer = game.answer("{order} anyway")
    expect warning.contains("will end your reign") == game.is_over()
    expect answer.contains("HAS FALLEN, for want of loyalty") == game.is_over()
    was_fatal.add(game.is_over())
  }

  expect was_fatal.size == 2
}

test "the warning of a revolt says so if the season would finish the Office, by any store" {
  (seed, script, order, name, want) = each(
    (8, "next 20", "fix herd", "herd", "loyalty"),
    (19, "next 18", "restore wake", "wake", "money"),
  )
  var game = game_after(u64(seed), script)
  expect game.answer(order).lines() == [
    "'{name}' is sacred. To restore it means revolt: loyalty -40, and this season",
    "would then end your reign. If you are sure, type 'restore {name} anyway'.",
  ]
  expect game.answer("{order} anyway").contains("REVOLT!") and not game.is_over()
  expect game.answer(each("", "wait")).contains("THE OFFICE HAS FALLEN, for want of {want}.")
}

test "a revolt's warning foretells the end just when confirming it and pressing Enter brings it" {
  set_time_limit(120s)
  var ends = Set<Outcome>(), saved = 0, lost_anyway = 0, in_last_season = Set<Bool>()
  for position in positions(reigns: 2) {
    for place in places.filter(each_place => position.memo.word(each_place).is_sacred()) {
      for (food, money, loyalty) in [(1, 1, 41), (0, 9, 60), (9, 0, 60), (9, 9, 36)] {
        reign = on_the_brink(position, Stores { food, money, loyalty })
        var restored = copy reign
        _ = restored.apply(:restore, place)
        outcome = left_alone(restored, 1).outcome
        is_fatal = outcome is :fell(_)

        warning = warning_of_revolt(reign, place)
        expect warning.contains("end your reign") == is_fatal
        expect warning.contains("-40, which will end your reign. If") == restored.is_over()
        expect warning.contains("-40, and this season would then end your reign. If")
          == (is_fatal and not restored.is_over())

        if restored.is_over() { continue }
        ends.add(outcome)
        if reign.copy_number == 100 { in_last_season.add(is_fatal) }
        if survives_enter(reign) { continue }
        if is_fatal { lost_anyway += 1 } else { saved += 1 }
      }
    }
  }

  // Each store has run out, and a season that was fatal already has been both saved and lost.
  expect ends.size == 5 and saved > 0 and lost_anyway > 0 and in_last_season.size == 2
}

test "'fix' paints out a damaged error, and doesn't preserve it" {
  var game = game_after(2, "next 5")
  expect game.answer("fix beast").lines() == [
    "You paint out 'beast': \"Hire the best at once.\"",
    "    The best were hired, at a price, and mentioned it often.",
    "This season: food +3, money +3, loyalty +4. Fluid left: 4 dabs.",
  ]
}

test "'fix' rescues a Founder's word, restores a clean error, and is listed after 'restore'" {
  var game = game_after(1, "next 5")
  expect game.answer("fix staff") == "'staff' is not damaged.\n"
  expect game.answer("fix doors").starts_with("You touch up 'doors'")
  expect game.answer("fix cows").starts_with("You paint out 'cows': \"Count the coins twice.\"")
  expect game.answer("fix DAM anyway").lines() == [
    "You touch up 'dam': \"Mend the dam in spring.\"",
    "This season: food +5, money -9, loyalty +2. Fluid left: 2 dabs.",
  ]
  expect game.answer("fix") == "Name one word, as in 'rescue staff' or 'restore stag'.\n"
  expect game.answer("help").contains(
    "of an error (2)\n  fix WORD             restore an error, or rescue the Founder's word\n"
  )
}

test "with one dab, 'fix' refuses a damaged error, and doesn't fall back on a rescue" {
  var game = game_after(2, "next 5, restore beast, next 2, rescue bake, rescue guests, rescue dam")
  expect game.answer("fix woods")
    == "That takes 2 dabs, and you have 1. More is issued each spring.\n"
  expect game.answer("fix count").lines() == [
    "You touch up 'count': \"Count the coins twice.\"",
    "This season: food -3, money +4, loyalty +5. Fluid left: 0 dabs.",
  ]
}

test "'fix' warns of a revolt in the words of 'restore', and 'anyway' confirms it" {
  var game = game_after(1, "next 17")
  expect game.answer("fix cows").lines() == [
    "'cows' is sacred. To restore it means revolt: loyalty -40. If you are sure,",
    "type 'restore cows anyway'.",
  ]
  expect game.answer("fix cows anyway").lines() == [
    "You paint out 'COWS': \"Count the coins twice.\" REVOLT! Desks are piled across",
    "the stairs, and your effigy is laminated. Loyalty -40.",
    "This season: food -3, money -2, loyalty -3. Fluid left: 4 dabs.",
  ]
}

test "'fix' leaves the Founder's word, clean, or else it changes nothing" {
  set_time_limit(120s)
  var mended = Set<(Bool, Bool, Bool)>()
  for reign in positions(reigns: 2) {
    for place in places {
      for insistence in ["", " anyway"] {
        var game = game_at(reign)
        answer = game.answer("fix {reign.memo.spelling(place)}{insistence}")
        if not answer.starts_with("You ") {
          expect game == game_at(reign)
          continue
        }

        expect game.reign.memo.printed_word(place) == place.spelling(0)
        was = reign.memo.word(place)
        mended.add((was.is_error(), was.is_sacred(), was.damage is none))
      }
    }
  }

  // It has mended a damaged Founder's word, and errors that were clean or not, and sacred or not.
  expect mended.size == 5
}

test "'fix' is just 'restore' on an error, and just 'rescue' on a Founder's word" {
  set_time_limit(120s)
  var bottles = Set<Int>()
  for reign in positions(reigns: 2) {
    bottles.add(reign.dabs)
    for place in places {
      for insistence in ["", " anyway"] {
        name = reign.memo.spelling(place)
        twin = if name == place.spelling(0) {
          "rescue {name}"
        } else {
          "restore {name}{insistence}"
        }

        var fixed = game_at(reign), expected = game_at(reign)
        expect fixed.answer("fix {name}{insistence}") == expected.answer(twin)
        expect fixed == expected
      }
    }
  }

  expect bottles.size == 7
}
