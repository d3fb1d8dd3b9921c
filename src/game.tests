// The sitting as a whole: its seed, and how each line finds its answer. What an order does is
// tested beside the code that does it.
import ./helpers/playing { positions }
import ./helpers/typing { Move, line_for }

// A game that begins in this position, with nothing in its chronicle.
pub fn game_at(reign: Reign) -> Game { Game { seed: 0, reign, chronicle: Chronicle() } }

test "'memo', 'omens', 'creeds' and 'why' show the reign that is being played" {
  for reign in positions(reigns: 1) {
    var game = game_at(reign)
    expect game.answer("memo") == season_page(reign)
    expect game.answer("omens") == answers.omens(reign)
    expect game.answer("creeds") == answers.creeds(reign)
    expect game.answer("why 12") == answers.explanation(reign.memo, :posterity)
  }
}

test "whatever is typed, the answer fits a terminal, and looking costs nothing" (
  seed: u64,
  moves: List<Move>,
) {
  set_time_limit(120s)
  looks = [
    "memo", "omens", "creeds", "chronicle", "hint", "help", "rescue unicorn", "paths pay",
    "paths wild",
  ]
  var game = Game(seed), shown = game.first_screen()
  for move in moves {
    shown += game.answer(line_for(game, move))
    if game.is_over() { break }

    before = game.reign
    for look in looks { shown += game.answer(look) }
    for number in 1..=12 { shown += game.answer("why {number}") }
    expect game.reign == before
  }

  expect shown.lines().filter(line => line.size > 79) == []
}

test "the seed that the first screen and the ending give is the one that replays the reign" {
  var game = Game(7)
  expect game.first_screen().starts_with("THE HUNDREDTH COPY (seed 7)\n")
  expect game.answer(each("deputy 100", "next 100")).ends_with("start with --seed 7.\n")
}

test "'help' lists 'vow', 'coax' and 'paths' after 'fix'" {
  var game = Game(1)
  expect game.answer("help").lines()[6..9] == [
    "  vow CREED            swear that this creed will rule for 70 seasons",
    "  coax WORD to OTHER   smudge a word toward a look-alike, once an age (1)",
    "  paths WORD or CREED  see what you could coax, and what it would change",
  ]
}
