// The deputy's advice, what it goes by, and the reigns that it vouches for.
import ./creed { Creed }
import ./game { Game }
import ./helpers/pages { with_errors }
import ./helpers/playing { positions, survives_enter }
import ./helpers/screens { amounts, between, row_starting, words_after }
import ./helpers/typing { follow_hints, game_after, hinted_order }
import ./memo { Memo, Part }
import ./reign { Vow, on_the_brink, staged, with_vow }
import ./screen/answers
import ./screen/season { season_page }
import ./stores { Stores }
import ./vocabulary { Department, Sense, capitalized }
import ./word { Damage }

fn sense_among(place: Place, words: [Str]) -> Sense {
  for sense in 0..4 {
    if words.has(place.spelling(sense)) { return sense }
  }

  panic("no word of this place is there")
}

// All that a player can learn about a word, from its line of the page and from `why`.
fn read_word(place: Place, line: Str, why: Str) -> Word {
  reading = between(why, " reads: ", ".") else panic("no reading")
  clean_words = reading.lower_ascii()
  sense = sense_among(place, clean_words.words().list())
  name = place.spelling(sense)
  age = between(why, "'{name}' has stood for ", " ")?.to_int() else 0

  (verb, some(noun)) = line.cut_text(" the ") else panic("no sentence")
  printed = if place.part is :verb { verb } else { noun }
  if not printed.contains("#") and not printed.contains("_") { return Word { sense, age } }

  wear = if printed.contains("__") { 3 } else if printed.contains("_#") { 2 } else { 1 }
  heading = between(why, "'{name}' is wearing toward '", "'") else panic("no heading")
  Word { sense, age, damage: Damage { toward: sense_among(place, [heading]), wear } }
}

// The creeds whose vow this order would go against.
fn creeds_wronged(reign: Reign, given: Advice) -> List<Creed> {
  own = creed_at(reign.memo, given.place)
  robbed = Creed.all.filter(creed => given.remedy is :restore and own == creed)
  damage = reign.memo.word(given.place).damage else return robbed
  heading = creed_at(reign.memo.with_word(given.place, Word { sense: damage.toward }), given.place)
  robbed + Creed.all.filter(creed => own != creed and heading == creed)
}

// With the claim on `survivable_fate`, this is what makes every seed survivable.
test "a seed whose every fate is hopeless gets the fate of last resort, which can be survived" {
  expect survivable_fate(7, attempts: 0) == fate_of_last_resort
  expect deputy_survives(fate_of_last_resort)
}

test "different seeds get different fates" {
  expect Set.of([survivable_fate(1), survivable_fate(2), fate_of_last_resort]).size == 3
}

test "a Keeper who does nothing loses" {
  for fate in 0..20 {
    var reign = Reign(u64(fate))
    while not reign.is_over() { _ = reign.pass_season() }
    expect reign.outcome is :fell(_)
  }
}

test "the deputy leaves a clean page alone" { expect advice(Reign(1)) is none }

test "a player who types every hint reaches the hundredth copy" (seed: u64) {
  set_time_limit(120s)
  var game = Game(seed)
  while not game.is_over() {
    order = hinted_order(edit game)
    _ = game.answer(order)
  }

  expect game.reign.outcome == :survived and game.reign.copy_number == 100
}

// So the deputy who vouches for a reign does nothing that the hints don't tell the player to do.
test "typing every hint gives the same reign, season by season, as handing over the brush" {
  var game = Game(u64(each(0..8)))
  while not game.is_over() {
    var delegated = copy game
    _ = delegated.answer("deputy")
    _ = follow_hints(edit game)
    _ = game.answer("next")
    expect game.reign == delegated.reign
  }
}

// `advice_ignores_fate` proves that the deputy goes by these things alone.
test "all that the deputy is told can be read off the screen" {
  set_time_limit(120s)
  for reign in positions(reigns: 3) {
    shown = season_page(reign)
    expect shown.starts_with("== COPY {reign.copy_number} OF 100")
    expect row_starting(shown, "In store") == amounts(reign.stores)
    expect between(shown, "Correction fluid: ", " ") == "{reign.dabs}"

    for index, department in Department.all {
      why = answers.explanation(reign.memo, department)
      for part in Part.all {
        place = Place { department, part }
        word = reign.memo.word(place)

        // The age of a Founder's word isn't printed, though a player could count it.
        known = if word.is_error() { word } else { Word { ..word, age: 0 } }
        expect read_word(place, shown.lines()[index + 1], why) == known
      }
    }

    auguries = answers.omens(reign)
    for omen in reign.omens() {
      expect auguries.contains("{capitalized(omen.hazard.title)}, at copy {omen.copy_number} ")
      expect auguries.contains("Its own force in year {omen.year} ")
    }
  }
}

test "the deputy passes over an order that would make a safe season fatal" {
  (seed, script, hint, painted) = each(
    (590, "deputy 30, next 35", "restore feed", "feed"),
    (2890, "deputy 11, next 37", "next", ""),
    (3129, "deputy 10, next 28", "restore worms", "worms stars rock"),
  )
  var game = game_after(u64(seed), script)
  expect hinted_order(edit game) == hint
  expect words_after(game.answer("deputy 1"), "You paint out '").join(" ") == painted
  expect not game.is_over()
}

test "on the brink, no order of the deputy's makes a season fatal that was safe or was saved" {
  set_time_limit(120s)
  var orders_while_safe = 0, orders_since_saved = 0, orders_before_saving = 0
  for position in positions(reigns: 1) {
    for (food, money, loyalty) in [(1, 1, 1), (1, 1, 41), (-2, 1, 41), (1, -2, 1), (1, 1, -4)] {
      var reign = on_the_brink(position, Stores { food, money, loyalty }), futile = 0
      began_safe = survives_enter(reign)
      while advice(reign) is some(given) {
        was_safe = survives_enter(reign)
        _ = reign.apply(given.remedy, given.place)
        if was_safe {
          expect survives_enter(reign)
          if began_safe { orders_while_safe += 1 } else { orders_since_saved += 1 }
        } else if not survives_enter(reign) {
          futile += 1
        }
      }

      if survives_enter(reign) { orders_before_saving += futile }
    }
  }

  // The deputy still works in a safe season, and will take more than one order to save a fatal one.
  expect orders_while_safe > 0 and orders_since_saved > 0 and orders_before_saving > 0
}

test "a vow binds the deputy and the hint, and not the Keeper's own brush" {
  var game = game_after(1, "next 4")
  expect hinted_order(edit game) == "rescue coins"
  _ = game.answer("vow wild")
  expect hinted_order(edit game) == "next"
  expect game.answer("deputy 1").starts_with("'coins' has turned: \"Count the cows twice.\"")
  expect hinted_order(edit game) == "rescue load"
  expect game.answer("restore cows").starts_with("You paint out 'cows'")

  shown = game.answer("deputy 6")
  expect words_after(shown, "You touch up '") == ["bread", "grain"]
  expect words_after(shown, "You paint out '") == ["forts"]
}

test "the deputy doesn't restore an error that is wearing toward the vow's creed, but I may" {
  var game = game_after(24, "vow wild, deputy 14")
  expect game.answer("why 3").contains("'jam' is wearing toward 'ram', a word of the Wild.")
  expect game.answer("hint") == "Your deputy would let the page ripen, and type: next\n"
  expect game.answer("deputy 1").starts_with("== COPY 16 ")
  expect game.answer("restore jam").starts_with("You paint out 'jam'")
}

test "a vow binds the deputy even when only breaking it would save the Office" {
  page = with_errors(Memo {}, ["stag", "cows"])
  reign = staged(page, Stores { food: 99, money: 5, loyalty: 99 })
  expect advice(reign)?.remedy == :restore
  expect advice(with_vow(reign, Vow { creed: :wild })) is none
}

test "an error that is wearing toward a creed is spared only by a vow to it that is in reach" {
  jam = Place { department: :works, part: :noun }
  page = with_errors(Memo {}, ["jam"]).smudged(jam, jam.sense_of("ram") else panic("no ram"))
  reign = staged(page, Stores { food: 5, money: 150, loyalty: 150 })
  expect advice(with_vow(reign, Vow { creed: :wild })) is none

  vow: Vow? = each(none, Vow { creed: :faith }, Vow { creed: :wild, seasons: 70 })
  expect advice(with_vow(reign, vow)) == Advice { remedy: :restore, place: jam }
}

test "a vow changes the deputy's advice just when it is in reach and the advice would wrong it" {
  set_time_limit(120s)
  var overruled = Set<Remedy>(), has_second_choice = false
  for reign in positions(reigns: 2) {
    usual = advice(reign)
    for creed in Creed.all {
      // These leave the vow with nothing to spare, just too late, and fulfilled.
      barely = 70 - (101 - reign.copy_number)
      for seasons in [max(barely, 0), barely - 1, 70].filter(count => count >= 0) {
        given = advice(with_vow(reign, Vow { creed, seasons }))
        is_bound = barely <= seasons < 70
        if is_bound and usual is some(first) and creeds_wronged(reign, first).has(creed) {
          expect given is none
            or given is some(second) and not creeds_wronged(reign, second).has(creed)
          overruled.add(first.remedy)
          if given is not none { has_second_choice = true }
        } else {
          expect given == usual
        }
      }
    }
  }

  expect overruled.size == 2 and has_second_choice
}
