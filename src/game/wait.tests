// 'wait', on some examples and against a Keeper who presses Enter.
import ../helpers/playing { positions }
import ../helpers/screens { lines_of, news_lines }
import ../helpers/typing { Move, game_after, line_for }
import ../memo { places }

// The lines of the reply to 'wait', down to the first of the season's screen or the ending.
fn wait_report(edit game: Game) -> List<Text> {
  lines = lines_of(game.answer("wait"))
  summary = lines.find_where(line => line.starts_with("You waited")) else panic("no summary")
  copy lines[..summary + 3]
}

// Presses Enter until spring or the end, and returns what 'wait' should have said of it.
fn wait_by_hand(edit game: Game) -> List<Text> {
  first = game.reign
  var pages = List<Reign>(), told = List<List<Text>>()
  loop {
    shown = game.answer("")
    pages.push(game.reign)
    told.push(news_lines(shown).filter(line => {
      not line.starts_with("    ") and not line.starts_with("Stationery")
    }))

    if game.is_over() or shown.contains(", spring of year ") { break }
  }

  // These have turned, though they were clean on the only page that the Keeper saw.
  unseen = places.filter(place => {
    first.memo.word(place).damage is none
      and game.reign.memo.spelling(place) != first.memo.spelling(place)
  })

  if not unseen.is_empty() {
    page = pages[0].memo
    blots = unseen.map(place => "{page.spelling(place)} ({page.printed_word(place)})")
    notice = paragraph("Smudged in copy {pages[0].copy_number}: {blots.join(", ")}.")
    told[0] += lines_of(notice)
  }

  (was, now) = (first.stores, game.reign.stores)
  changes = [
    ("food", now.food - was.food),
    ("money", now.money - was.money),
    ("loyalty", now.loyalty - was.loyalty),
  ]
    .filter(((_, gain)) => gain != 0)
    .map(((name, gain)) => "{name} {if gain > 0 { "+" } else { "" }}{gain}")
  span: Text = if pages.size == 1 { "1 season" } else { "{pages.size} seasons" }
  total: Text = if changes.is_empty() { "no change" } else { changes.join(", ") }
  told.flat_map(lines => lines) + ["You waited {span}: {total}."]
}

// Returns the reply to 'wait'.
fn check_wait(game: Game) -> Text {
  var waiting = copy game, pressing = copy game
  shown = waiting.answer("wait")
  expect news_lines(shown) == wait_by_hand(edit pressing)
  expect waiting == pressing
  expect shown.ends_with(".\n\n{pressing.view()}")
  shown
}

test "'wait' runs to spring from each season, with the headlines and none of the scenes" {
  var game = Game(0)
  expect wait_report(edit game) == [
    "You waited 4 seasons: food +20, money +12, loyalty +8.",
    "",
    "== COPY 5 OF 100, spring of year 2 ===================    food   money loyalty",
  ]

  _ = game.answer("")
  expect wait_report(edit game)[..8] == [
    "The audit came, and cost 4 money.",
    "'store' has turned: \"Stone the brain for winter.\"",
    "'grain' has turned: \"Stone the brain for winter.\"",
    "'bake' has turned: \"Stake the bread at dawn.\"",
    "'mend' has turned: \"Rend the dam in spring.\"",
    "'bread' has turned: \"Stake the dread at dawn.\"",
    "'heed' has turned: \"Feed the board at all times.\"",
    "You waited 3 seasons: food +19, money -5, loyalty +6.",
  ]

  _ = game.answer("next 2")
  expect wait_report(edit game)[3] == "You waited 2 seasons: food -18, money -5, loyalty +17."
  _ = game.answer("next 3")
  expect wait_report(edit game) == [
    "'brain' has turned: \"Store the grain for winter.\"",
    "You waited 1 season: food -5, money -1, loyalty +5.",
    "",
    "== COPY 17 OF 100, spring of year 5 ==================    food   money loyalty",
  ]
}

test "'wait' is refused with anything after it, and is listed after 'next'" {
  var game = Game(1)
  expect game.answer(each("wait 3", "wait for spring"))
    == "Type 'wait' alone, or 'next N' for a number of seasons.\n"
  expect game == Game(1)
  expect game.answer("help").lines()[1..3] == [
    "  Enter, or next N     obey this copy and make the next, once or N times",
    "  wait                 let the seasons pass until spring, and report briefly",
  ]
}

test "'wait' tells of sacred words and a new ruler, and leaves out a store that stays full" {
  var game = game_after(6, "deputy 20")
  expect wait_report(edit game)[..8] == [
    "The flood came, and cost 20 food.",
    "'grain' has turned: \"Store the rain for winter.\"",
    "Nobody now doubts 'RILE'. It has become sacred.",
    "'staff' has turned: \"Pray to the stars.\"",
    "'lock' has turned: \"Flock to the doors at night.\"",
    "Nobody now doubts 'WORMS'. It has become sacred.",
    "The College now rules the Office: 1 more dab a year.",
    "You waited 4 seasons: food -4, money +2.",
  ]
}

test "'wait' says so if no store has changed" {
  var game = game_after(18, "deputy 31")
  expect wait_report(edit game)[0] == "You waited 1 season: no change."
}

test "'wait' stops at a fall, and counts the fatal season and its loss in full" {
  var game = game_after(20, "next 16")
  expect game.reign.stores.loyalty == 14
  expect wait_report(edit game).last_items(4) == [
    "",
    "You waited 3 seasons: food -4, money +14, loyalty -18.",
    "",
    "THE OFFICE HAS FALLEN, for want of loyalty.",
  ]
}

test "'wait' runs from copy 97 to the ending" {
  var game = game_after(3, "vow wild, deputy 96")
  report = wait_report(edit game)
  expect report[4..7] == [
    "'mend' has turned: \"Send for the jam in spring.\"",
    "",
    "  THE TENTH AGE, CALLED THE AGE OF THE CHINS",
  ]
  expect report.last_items(3)
    == ["You waited 4 seasons: food -10, money +2, loyalty +24.", "", "THE OFFICE HAS ENDURED."]
}

test "'wait' gives an age that ends, and the vow's line on the spring's page" {
  var game = game_after(7, "vow wild, coax staff to stag, next 17")
  shown = game.answer("wait")
  expect shown.contains("winter.\"\n\n  THE SECOND AGE, CALLED THE AGE OF THE GUSTS\n")
  expect shown.contains(".\n\nYou waited 3 seasons: money -4, loyalty -14.\n\n== COPY 21 ")
  expect shown.contains("\nVow: the Wild has ruled 0 of 70 seasons, with 10 to spare.\n")
}

// Other words are smudged in copies 3 and 4, but the spring's page shows those.
test "a word that is smudged and turns within one 'wait' is shown damaged first" {
  var game = Game(3)
  expect wait_report(edit game)[..4] == [
    "Smudged in copy 2: pay (p#y), staff (sta#f), words (wo#ds).",
    "'pay' has turned: \"Pray to the stamp.\"",
    "'staff' has turned: \"Pray to the stamp.\"",
    "'words' has turned: \"Keep the woods forever.\"",
  ]
}

test "'wait' counts each of its seasons toward a vow" {
  var game = game_after(18, "deputy 30, vow revel")
  expect check_wait(game).contains("\nVow: the Revel has ruled 2 of 70 seasons, with 0 to spare.\n")
}

test "'wait' is just pressing Enter until spring, told briefly, from anywhere in a reign" {
  set_time_limit(120s)
  replies = positions(reigns: 6).map(reign => check_wait(game_at(reign)))
  for sign in ["Smudged", "now rules", "AGE, CALLED", "no change", "HAS FALLEN", "HAS ENDURED"] {
    expect replies.any(reply => reply.contains(sign))
  }
}

test "whatever was typed before, 'wait' leaves the vow and the chronicle as Enter would" (
  seed: u64,
  creed: Creed,
  moves: List<Move>,
) {
  set_time_limit(120s)
  var game = Game(seed)
  for move in [Move.vow(creed)] + moves {
    _ = game.answer(line_for(game, move))
    if game.is_over() { break }
    _ = check_wait(game)
  }
}
