// These tests know only what a player knows: the text on the screen.
import ./memo

// The three numbers at the end of a row of the ledger.
fn figures(line: Str) -> List<Int> {
  cells = line.words().list()
  cells.last_items(3)
    .map(cell => if cell == "." { 0 } else { cell.to_int() else panic("no figure") })
}

// The rows between the season's heading and the blank line after it.
fn ledger(shown: Str) -> List<List<Int>> {
  lines = shown.lines()
  heading = lines.find_last_where(line => line.starts_with("== COPY")) else panic("no heading")
  bottom = lines.find_last_where(line => line.starts_with("In store")) else panic("no stores")
  lines[heading + 1..=bottom].map(line => figures(line))
}

test "the rows on the screen add up, and are just what happens to the stores" (seed: u64) {
  var game = Game(seed)
  var rows = ledger(game.opening())
  loop {
    shown = game.answer("")
    if game.is_over() { break }
    later = ledger(shown)
    for column in 0..3 {
      total = rows[..rows.size - 2].sum(row => row[column])
      expect rows[rows.size - 2][column] == total
      expect later[later.size - 1][column] == min(rows[rows.size - 1][column] + total, 150)
    }

    rows = later
  }
}

test "a word turns just when and how the screen last warned that it would" (seed: u64) {
  var game = Game(seed)
  var shown = game.opening()
  while not game.is_over() {
    before = game.reign.memo
    warnings = shown.lines().filter(line => line.starts_with("  next  ")).map(line => "{line}")
    shown = game.answer("")
    if game.is_over() { break }

    turned = memo.places.filter(place => game.reign.memo.spelling(place) != before.spelling(place))
    expect turned.size == warnings.size
    for place in turned {
      sentence = game.reign.memo.reading(place.department).sentence()
      expect warnings.any(
        line => line.contains(" {before.spelling(place)} ") and line.contains(sentence)
      )
    }
  }
}

test "a word can be named as it is read or as it is printed" {
  var game = Game(3)
  _ = game.answer("next 9")
  expect game.answer("rescue court").contains("can't tell which word")
  expect game.answer("rescue ram").contains("type 'restore ram'")
  expect game.answer("restore pay").contains("already the Founder's")
  expect game.answer(each("rescue count", "r Cou#t")).contains("Count the coins twice.")
  expect game.answer("restore ram").contains("Mend the dam in spring.")
  expect game.answer("restore pests").contains("Fluid left: 1 dab.")
  expect game.answer("restore bard").starts_with("That takes 2 dabs, and you have 1.")
}
