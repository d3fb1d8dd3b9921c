// These tests type orders at a game, and check both its answers and the reign behind them.
import ./helpers/playing { left_alone, positions }
import ./helpers/screens {
  figures, ledger, ledger_ruler, lines_of, lines_starting, news_lines, on_one_line, without_margin,
  words_after,
}
import ./helpers/typing { Move, follow_hints, game_after, hinted_order, line_for, play, play_until }

// Without hints a reign rarely lasts long enough for a creed to rule.
test "the rows on the screen add up, and are just what happens to the stores" (
  seed: u64,
  follows_hints: Bool,
) {
  set_time_limit(120s)
  var game = Game(seed)
  loop {
    if follows_hints { _ = follow_hints(edit game) }
    rows = ledger(game.answer("memo"))
    shown = game.answer("")
    if game.is_over() { break }
    later = ledger(shown)
    for column in 0..3 {
      total = rows[..rows.size - 2].sum(row => row[column])
      expect rows[rows.size - 2][column] == total
      expect later[later.size - 1][column] == min(rows[rows.size - 1][column] + total, 150)
    }
  }
}

test "'why' traces a sentence to its words, and says where a damaged one is heading" {
  var game = Game(1)
  rows = game.answer("why 1").lines()[1..4].map(line => figures(line))
  expect rows == [[0, -5, 0], [-2, 2, 4], [-2, -3, 4]]
  expect game.answer("why 3").contains("makes the flood cost 8 less")

  place = play_until(edit game, word => word.damage is not none)
  later = game.reign.memo.ripened(3).spelling(place)
  expect game.answer("why {Int(place.department) + 1}").contains("wearing toward '{later}'")
}

// A game that begins in this position, with nothing in its chronicle.
pub fn game_at(reign: Reign) -> Game { Game { seed: 0, reign, chronicle: Chronicle() } }

test "'memo', 'omens', 'creeds' and 'why' show the reign that is being played" {
  for reign in positions(reigns: 1) {
    var game = game_at(reign)
    expect game.answer("memo") == screen.season(reign)
    expect game.answer("omens") == screen.omens(reign)
    expect game.answer("creeds") == screen.creeds(reign)
    expect game.answer("why 12") == screen.explanation(reign.memo, :posterity)
  }
}

test "whatever is typed, the answer fits a terminal, and looking costs nothing" (
  seed: u64,
  moves: List<Move>,
) {
  set_time_limit(120s)
  looks = [
    "memo", "omens", "creeds", "chronicle", "hint", "help", "rescue unicorn", "paths pay",
    "paths wild",
  ]
  var game = Game(seed), shown = game.opening()
  for move in moves {
    shown += game.answer(line_for(game, move))
    if game.is_over() { break }

    before = game.reign
    for look in looks { shown += game.answer(look) }
    for number in 1..=12 { shown += game.answer("why {number}") }
    expect game.reign == before
  }

  expect shown.lines().filter(line => line.size > 79) == []
}

test "the bill of a disaster that is more than warded off adds up to nothing" {
  var game = game_after(3, "deputy 6")
  rows = game.answer("omens").lines()[1..].map(line => figures(line))
  expect rows[rows.size - 1] == [0, 0, 0]
  expect [0, 1, 2].map(column => rows.sum(row => row[column])) == [0, 0, 0]
}

test "the seed that the opening and the ending give is the one that replays the reign" {
  var game = Game(7)
  expect game.opening().starts_with("THE HUNDREDTH COPY (seed 7)\n")
  expect game.answer(each("deputy 100", "next 100")).ends_with("start with --seed 7.\n")
}

test "'help' lists 'vow', 'coax' and 'paths' after 'fix'" {
  var game = Game(1)
  expect game.answer("help").lines()[6..9] == [
    "  vow CREED            swear that this creed will rule for 70 seasons",
    "  coax WORD to OTHER   smudge a word toward a look-alike, once an age (1)",
    "  paths WORD or CREED  see what you could coax, and what it would change",
  ]
}
