// What the news tells, held against the pages before and after.
import ../creed { Creed, ruling_creed }
import ../game { Game, game_at }
import ../helpers/playing { positions }
import ../helpers/screens { lines_of, lines_starting, news_lines, on_one_line }
import ../helpers/typing { Move, follow_hints, line_for }
import ../memo { Place }
import ../vocabulary { Department }

// Whether this is the word, with some of its letters clogged or dropped.
fn is_blot_of(blot: Str, name: Str) -> Bool {
  if blot.size != name.size { return false }
  for index, letter in blot.bytes {
    if letter is not '#' | '_' and letter != name[index] { return false }
  }

  true
}

fn place_of(name: Str) -> Place {
  places.first_where(place => [0, 1, 2, 3].any(sense => place.spelling(sense) == name))
    else panic("no such word")
}

// The headlines of turned words and the scenes in these lines of news.
fn turns_and_scenes(news: [Text]) -> Text {
  news
    .filter(line => line.contains("' has turned: ") or line.starts_with("    "))
    .map(line => "{line}\n")
    .join("")
}

test "the news tells of every turn, sacred word, new ruler and disaster, and of no others" {
  set_time_limit(120s)
  for before in positions(reigns: 6) {
    var game = game_at(before)
    news = on_one_line(game.answer(""))
    page = game.reign.memo
    for place in places {
      (was, name) = (before.memo.word(place), before.memo.spelling(place))
      sentence = page.reading(place.department).sentence()
      expect news.contains("'{name}' has turned: \"{sentence}\"") == (page.spelling(place) != name)
      expect news.contains("Nobody now doubts '{name.upper_ascii()}'")
        == (page.word(place).is_sacred() and not was.is_sacred())
    }

    expect news.contains("now rules the Office")
      == (ruling_creed(page) != ruling_creed(before.memo))
    if before.disaster_now() is some(due) {
      expect news.contains(" came, and cost {due.cost(before.memo)} {due.hazard.store.name}.")
    } else {
      expect not news.contains(" came, and cost ")
    }
  }
}

test "a revolt that unseats a creed, or hands the Office to another, is told in the news" {
  (seed, seasons, name, news) = each(
    (1, 48, "wire", "No creed now rules the Office."),
    (4, 76, "grill", "The Revel now rules the Office: food -2, loyalty +5."),
  )
  var game = Game(u64(seed))
  expect game.answer("deputy {seasons}").contains("The Market rules")
  expect game.answer("restore {name} anyway").lines().has(news)
}

test "whatever is typed, the news names each new ruler at once, and never the same one twice" (
  seed: u64,
  moves: List<Move>,
) {
  set_time_limit(120s)
  var game = Game(seed), named: Creed? = none

  // Creeds take decades to form, so the deputy plays the first years and the last.
  for move in List.filled(4, Move.delegate(10)) + moves + List.filled(60, Move.delegate(1)) {
    if game.is_over() { break }
    for line in game.answer(line_for(game, move)).lower_ascii().lines() {
      (title, some(_)) = line.cut_text(" now rules the office") else continue
      ruler = Creed.all.first_where(creed => creed.title.lower_ascii() == title)
      expect ruler != named
      named = ruler
    }

    expect named == ruling_creed(game.reign.memo)
  }
}

test "a word that is smudged and turns within one 'next 5' is shown damaged first" {
  var game = Game(1)
  (earlier, some(_)) = game.answer("next 5").cut_text("'coins' has turned") else panic("no turn")
  expect lines_starting(earlier, "Smudged") == [
    "Smudged in copy 3: coins (co#ns).",
    "Smudged in copy 4: doors (do#rs), load (l#ad).",
    "Smudged in copy 5: dam (#am).",
  ]
}

test "whatever is typed, no word turns unless its damage was printed since it was last clean" (
  seed: u64,
  moves: List<Move>,
) {
  set_time_limit(120s)
  var game = Game(seed), shown = game.first_screen()
  for move in moves + [:delegate(12)] {
    if not game.is_over() { shown += game.answer(line_for(game, move)) }
  }

  var blots = List<Text>(), blots_before_clean = Map<Place, Int>()
  lowered = shown.lower_ascii()
  for line in lowered.lines() {
    for token in line.words() {
      if token.has('#') or token.has('_') { blots.push(token.trim_chars(ascii_set("\"'().,"))) }
    }

    [before, name, after, ..] = line.split('\'').list() else continue
    has_turned = after.starts_with(" has turned")
    if has_turned {
      expect blots[(blots_before_clean.get(place_of(name)) else 0)..].any(
        blot => is_blot_of(blot, name)
      )
    }

    if has_turned or before == "you touch up " or before == "you paint out " {
      blots_before_clean[place_of(name)] = blots.size
    }
  }
}

test "when both words of a sentence turn at once, its scene is told once, under the second" {
  var game = Game(0)
  expect game.answer("next 8").contains("""
    'store' has turned: "Stone the brain for winter."
    'grain' has turned: "Stone the brain for winter."
        Thinking was driven out with rocks. Meetings became much shorter.
    'bake' has turned: "Stake the bread at dawn."
        Loaves were impaled along the walls as a warning to other loaves.
    """)
}

test "each sentence that turns or is restored has its scene once, after its headlines" {
  set_time_limit(120s)
  var double_turns = 0, restored_and_turned = 0
  for reign in positions(reigns: 6) {
    for is_delegated in [false, true] {
      var game = game_at(reign), by_hand = game_at(reign), expected = ""
      if is_delegated {
        expected += turns_and_scenes(lines_of(follow_hints(edit by_hand)))
      }

      news = news_lines(game.answer(if is_delegated { "deputy" } else { "" }))
      (was, now) = (by_hand.reign.memo, game.reign.memo)
      for department in Department.all {
        reading = now.reading(department)
        turned = places.filter(place => {
          place.department == department and now.spelling(place) != was.spelling(place)
        })

        for place in turned {
          expected += "'{was.spelling(place)}' has turned: \"{reading.sentence()}\"\n"
        }

        if turned.is_empty() { continue }
        expected += paragraph(scene(reading), "    ")
        if turned.size == 2 { double_turns += 1 }
        if was.reading(department) != reign.memo.reading(department) { restored_and_turned += 1 }
      }

      expect turns_and_scenes(news) == expected
    }
  }

  expect double_turns > 0 and restored_and_turned > 0
}
