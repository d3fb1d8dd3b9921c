// What 'paths' lists, held against the coaxes that work and the turns that follow.
import ./game { Game, game_at }
import ./helpers/playing { left_alone, positions }
import ./helpers/screens { figures }
import ./helpers/typing { game_after }

// The rows of a reply to 'paths'.
fn path_rows(reign: Reign, subject: Str) -> List<Text> {
  var game = game_at(reign)
  game.answer("paths {subject}").lines()[1..].map(line => "{line}")
}

// The sentence and the figures of a warning or a path.
fn said_by(row: Str) -> (Text, List<Int>) {
  (_, some(rest)) = row.cut_text(" -> ") else panic("no arrow")
  (rest.cut('.').0, figures(row))
}

test "'paths' lists the coaxes toward a creed or from a word, even once the age's coax is spent" {
  var game = Game(7)
  expect game.answer("paths wild").lines() == [
    "Words that you could coax:                                food   money loyalty",
    "  Wild     staff   -> Pay the stag.                         +2      -2      -2",
    "  Wild     dam     -> Mend the ram in spring.               -2      +2      -2",
    "  Wild     coins   -> Count the cows twice.                 +4      -6       .",
    "  Wild     bread   -> Bake the bream at dawn.               +2       .      -4",
    "  Wild     guests  -> Bill the pests promptly.              -1      -2       .",
    "  Wild     heed    -> Feed the board at all times.          -3      +1      -1",
    "  Wild     heed    -> Herd the board at all times.          +2      -1      -1",
    "  Wild     board   -> Heed the boar at all times.           +2      -2      +1",
    "  Wild     carts   -> Load the cats by noon.                +2      -6      +2",
    "  Wild     best    -> Hire the beast at once.               -6       .       .",
    "  Wild     best    -> Hire the bees at once.                +2       .      -4",
    "  Wild     words   -> Keep the woods forever.               +4       .      -2",
  ]
  expect game.answer("paths STAFF").lines()[1..] == [
    "  Wild     staff   -> Pay the stag.                         +2      -2      -2",
    "  Market   staff   -> Pay the stamp.                        +2      +2      -6",
    "  College  staff   -> Pay the stars.                        +4      -2      -4",
  ]

  // 'staff' will turn in the same copy as 'pay' would, so these figures are joint.
  _ = game.answer("coax staff to stag")
  expect game.answer("paths pay").lines()[1..] == [
    "  Revel    pay     -> Play with the stag.                   +1      +2       .",
    "  Faith    pay     -> Pray to the stag.                     +2      +3      -1",
    "  Host     pay     -> Slay the stag.                        +5      +3      -6",
  ]
  expect game.answer("paths dragon").starts_with("The clerks can't tell which word you mean.")
}

test "'paths' has the Founder's word, allows for earlier turns, and leaves out sacred words" {
  var game = game_after(8, "next 17")
  expect game.answer("paths farms") == "There is no such path now.\n"
  expect game.answer("paths ram").lines()[1..] == [
    "  Founder  ram     -> Mend the dam in spring.               +2      -2      +2",
    "  Revel    ram     -> Mend the jam in spring.                .      -2      +4",
  ]
  expect game.answer("paths file").lines()[1..] == [
    "  Host     file    -> Fire the worms in order.              -3      +2      +4",
    "  Market   file    -> Pile the worms in order.               .       .      +1",
    "  Host     file    -> Rile the worms in order.              -4       .      +6",
  ]
}

test "the last paths are in copy 97" {
  var game = game_after(2, "deputy 96")
  expect game.answer("paths revel").lines()[1..] == [
    "  Revel    store   -> Share the grain for winter.           -3      +1      +2",
    "  Revel    count   -> Court the cows twice.                 -2      -1      +4",
    "  Revel    charts  -> Laud the tarts by noon.               +1      -1      +1",
  ]
  _ = game.answer("")
  expect game.answer("paths revel") == "There is no such path now.\n"
}

test "'paths' has a row for just the coaxes that work, and the warning and the turn bear it out" {
  set_time_limit(120s)
  var joint_turns = 0, turns_at_the_end = 0
  for reign in positions(reigns: 1).filter(position => position.dabs > 0) {
    var all_rows = List<Text>()
    for place in places {
      name = reign.memo.spelling(place)
      var rows = path_rows(reign, name)
      all_rows += rows
      for other in [0, 1, 2, 3].map(sense => place.spelling(sense)).sorted() {
        var game = game_at(reign)
        if not game.answer("coax {name} to {other}").starts_with("You smudge") { continue }

        row = rows.remove(0)
        [warning] = game.answer("memo").lines().filter(line => {
          line.starts_with("  in 3  ")
            and line.cut_text(" -> ").0.split_in(ascii_set(" ,")).has(name)
        }) else panic("not one warning")

        expect row[11..].starts_with("{name} ") and row.size == 78
        expect said_by(row) == said_by(warning)
        if warning.contains(",") { joint_turns += 1 }

        (eve, later) = (left_alone(game.reign, 2), left_alone(game.reign, 3))
        if later.is_over() { continue }
        (was, now) = (eve.memo.reading(place.department), later.memo.reading(place.department))
        expect eve.memo.spelling(place) == name and later.memo.spelling(place) == other
        expect row.contains(" -> {now.sentence()} ")
        change = now.effect().minus(was.effect())
        expect figures(row) == [change.food, change.money, change.loyalty]
        expect "the {row[..11].trim()}" == (creed_at(later.memo, place)?.title else "the Founder")
        if later.copy_number == 100 { turns_at_the_end += 1 }
      }

      expect rows == []
    }

    for creed in Creed.all {
      expect path_rows(reign, creed.title)
        == all_rows.filter(row => "the {row[..11].trim()}" == creed.title)
    }
  }

  expect joint_turns > 0 and turns_at_the_end > 0
}
