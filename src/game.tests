// The sitting as a whole: its seed, and how each line finds its answer. What an order does is
// tested beside the code that does it.
import ./helpers/playing { positions }
import ./helpers/screens { between, lines_starting }
import ./helpers/typing { Move, game_after, line_for, play }

// A game that begins in this position, with nothing in its chronicle.
pub fn game_at(reign: Reign) -> Game { Game { seed: 0, reign, chronicle: Chronicle() } }

const readme: [u8] = embed "../README.md"

test "the example in README.md runs as shown" {
  text = readme.utf8_lossy()
  expect text.contains("Start `tmp/main --seed 1`.")
  example = between(text, "```\n", "```") else panic("no example")

  var game = Game(1)
  turns = lines_starting(example, "> ").map(line => "{line}\n{game.answer(line[2..])}")
  expect turns.join("\n") == example
}

test "'memo', 'omens', 'creeds' and 'why' show the reign that is being played" {
  for reign in positions(reigns: 1) {
    var game = game_at(reign)
    expect game.answer("memo") == season_page(reign)
    expect game.answer("omens") == answers.omens(reign)
    expect game.answer("creeds") == answers.creeds(reign)
    expect game.answer("why 12") == answers.explanation(reign.memo, :posterity)
  }
}

test "whatever is typed, the answer fits a terminal, and looking costs nothing" (
  seed: u64,
  moves: List<Move>,
) {
  set_time_limit(120s)
  looks = [
    "memo", "omens", "creeds", "chronicle", "hint", "help", "rescue unicorn", "paths pay",
    "paths wild",
  ]
  var game = Game(seed), shown = game.first_screen()
  for move in moves {
    shown += game.answer(line_for(game, move))
    if game.is_over() { break }

    before = game.reign
    for look in looks { shown += game.answer(look) }
    for number in 1..=12 { shown += game.answer("why {number}") }
    expect game.reign == before
  }

  expect shown.lines().filter(line => line.size > 79) == []
}

test "the seed that the first screen and the ending give is the one that replays the reign" {
  var game = Game(7)
  expect game.first_screen().starts_with("THE HUNDREDTH COPY (seed 7)\n")
  expect game.answer(each("deputy 100", "next 100")).ends_with("start with --seed 7.\n")
}

test "'help' lists 'vow', 'coax' and 'paths' after 'fix'" {
  var game = Game(1)
  expect game.answer("help").lines()[6..9] == [
    "  vow CREED            swear that this creed will rule for 70 seasons",
    "  coax WORD to OTHER   smudge a word toward a look-alike, once an age (1)",
    "  paths WORD or CREED  see what you could coax, and what it would change",
  ]
}

test "each short form of an order does what the long one does, and 'quit' ends the game" {
  var short = Game(1), long = Game(1)
  shown = play(edit short, "n, n 4, h, r DO__S, r doors, w 4, m, ?, deputy")
  expect shown == play(
    edit long,
    "next, next 4, hint, rescue doors, rescue doors, why 4, memo, help, deputy 1",
  )
  expect shown.contains("""
    Your deputy would type: restore cows
    You touch up 'doors': "Lock the doors at night."
    This season: food +9, money -15, loyalty +2. Fluid left: 5 dabs.
    'doors' is not damaged.
    Accounts reads: Count the cows twice.
    """)
  expect short.answer("quit") == "You lay down the brush at copy 7. The seed was 1.\n"
  expect short.is_over()
}

test "a mistyped order is told what is wrong with it, and changes nothing" {
  var game = Game(1)
  expect play(edit game, "dance, next 0, deputy x, why, why 13, restore staff").lines() == [
    "The clerks know no such order. Type 'help' for the ones they do.",
    "Give a number of seasons, as in 'next 4'.",
    "Give a number of seasons, as in 'next 4'.",
    "Give a sentence's number, from 1 to 12, as in 'why 1'.",
    "Give a sentence's number, from 1 to 12, as in 'why 1'.",
    "'staff' is already the Founder's word.",
  ]
  _ = game.answer("next 5")
  expect play(edit game, "rescue cows, restore cows later").lines() == [
    "'cows' is wrong, but not damaged. To undo the error, type 'restore cows'.",
    "Name one word, as in 'rescue staff' or 'restore stag'.",
  ]
  expect game == game_after(1, "next 5")
}
