// These tests know only what a player knows: the text on the screen.
import ./memo
import ./word { Word }

// The three numbers at the end of a row of the ledger.
fn figures(line: Str) -> List<Int> {
  cells = line.words().list()
  cells.last_items(3)
    .map(cell => if cell == "." { 0 } else { cell.to_int() else panic("no figure") })
}

// The rows between the season's heading and the blank line after it.
fn ledger(shown: Str) -> List<List<Int>> {
  lines = shown.lines()
  heading = lines.find_last_where(line => line.starts_with("== COPY")) else panic("no heading")
  bottom = lines.find_last_where(line => line.starts_with("In store")) else panic("no stores")
  lines[heading + 1..=bottom].map(line => figures(line))
}

test "the rows on the screen add up, and are just what happens to the stores" (seed: u64) {
  var game = Game(seed)
  var rows = ledger(game.opening())
  loop {
    shown = game.answer("")
    if game.is_over() { break }
    later = ledger(shown)
    for column in 0..3 {
      total = rows[..rows.size - 2].sum(row => row[column])
      expect rows[rows.size - 2][column] == total
      expect later[later.size - 1][column] == min(rows[rows.size - 1][column] + total, 150)
    }

    rows = later
  }
}

test "a word turns just when and how the screen last warned that it would" (seed: u64) {
  var game = Game(seed)
  var shown = game.opening()
  while not game.is_over() {
    before = game.reign.memo
    warnings = shown.lines().filter(line => line.starts_with("  next  ")).map(line => "{line}")
    shown = game.answer("")
    if game.is_over() { break }

    turned = memo.places.filter(place => game.reign.memo.spelling(place) != before.spelling(place))
    expect turned.size == warnings.size
    for place in turned {
      sentence = game.reign.memo.reading(place.department).sentence()
      expect warnings.any(
        line => line.contains(" {before.spelling(place)} ") and line.contains(sentence)
      )
    }
  }
}

// Plays a seed, with no orders, until some word is as wanted.
fn play_until(edit game: Game, is_wanted: fn(Word) -> Bool) -> memo.Place {
  loop {
    if memo.places.first_where(place => is_wanted(game.reign.memo.word(place))) is some(place) {
      return place
    }

    _ = game.answer("")
  }
}

test "a word can be named as it is read or as it is printed" {
  var game = Game(3)
  place = play_until(edit game, word => word.damage is not none)
  page = game.reign.memo
  expect game.answer("rescue unicorn").contains("can't tell which word")
  expect game.answer("restore {page.spelling(place)}").contains("already the Founder's")

  name = each("{page.spelling(place)}", page.printed_word(place).upper_ascii())
  expect game.answer("rescue {name}").starts_with("You touch up '{page.spelling(place)}'")
  expect game.answer("rescue {page.spelling(place)}").contains("is not damaged")
}

test "a sacred word is only restored if the Keeper insists" {
  var game = Game(1)  // Left alone, this reign lasts long enough to have a sacred word.
  place = play_until(edit game, word => word.is_sacred())
  before = game.reign
  name = before.memo.spelling(place)
  expect game.answer("restore {name}").contains("means revolt")
  expect game.reign == before
  expect game.answer("restore {name} anyway").contains("REVOLT!")
  expect game.reign.stores.loyalty == before.stores.loyalty - 40
}

test "the Keeper is told when the fluid has run out" {
  var game = Game(3), answer = ""
  while answer.is_empty() or answer.starts_with("You touch up") {
    place = play_until(edit game, word => word.damage is not none)
    answer = game.answer("rescue {game.reign.memo.spelling(place)}")
  }

  expect answer == "That takes 1 dab, and you have 0. More is issued each spring.\n"
}

test "a player who types every hint reaches the hundredth copy" (seed: u64) {
  set_time_limit(120s)
  var game = Game(seed)
  while not game.is_over() {
    (_, some(order)) = game.answer("hint").cut_text("type: ") else panic("no order in the hint")
    _ = game.answer(order)
  }

  expect game.reign.outcome == :survived and game.reign.copy_number == 100
}

test "the chronicle has an age for every ten seasons, and for the part of one that ends in a fall" {
  var game = Game(1)
  expect game.answer("chronicle") == "The first age has not yet ended.\n"
  expect not game.answer("deputy 9").contains("FIRST AGE")
  expect game.answer("deputy").contains("THE FIRST AGE")
  expect game.answer("chronicle").contains("THE FIRST AGE")

  _ = game.answer(each("deputy 100", "next 100"))
  expect game.chronicle.ages.size == game.reign.copy_number.ceil_div(10)
}
