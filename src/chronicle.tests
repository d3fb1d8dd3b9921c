// The ages: what each is called, what it records, and whom it is credited to.
import ./disaster { disaster_of_year }
import ./event { Change }
import ./game { Game }
import ./helpers/pages { with_errors }
import ./helpers/playing { left_alone, positions }
import ./helpers/screens { ledger_ruler, without_margin, words_after }
import ./helpers/typing { follow_hints, game_after, play }
import ./memo { places }
import ./reign { on_the_brink }
import ./vocabulary { Department }

// How the chronicle ends its sentence on each disaster that it takes lightly.
const trifles: List<Text> = [
  "bottom drawers.", "a complaint.", "and departed.", "it died.", "second kettle.", "lozenges.",
]

// Whom an age names as its ruler, such as "the Wild" or "no creed". It is empty if it names nobody.
fn credited(account: Str) -> Text {
  text = without_margin(account)
  crowned = Creed.all.filter(creed => text.contains("And {creed.title} had dominion,"))
  vacancy = if text.contains("And no creed had the mastery,") { "no creed" } else { "" }
  crowned.map(creed => "{creed.title}").join(", ") + vacancy
}

// A game, with the ruler that the ledger showed in each season that has been obeyed.
data Watched { game: Game, rulers: List<Text> = [] }

fn Watched.press_enter(edit self) {
  @rulers.push(ledger_ruler(@game.answer("memo")) else "no creed")
  _ = @game.answer("")
}

// The rest of the reign under a Keeper who does nothing, or nothing but restore sacred words.
fn Watched.misruled(self, is_iconoclast: Bool) -> Watched {
  var rest = self
  while not rest.game.is_over() {
    page = rest.game.reign.memo
    idol = places.first_where(place => page.word(place).is_sacred())
    if is_iconoclast and rest.game.reign.dabs >= 2 and idol is some(place) {
      _ = rest.game.answer("restore {page.spelling(place)} anyway")
    } else {
      rest.press_enter()
    }
  }

  rest
}

// Holds each age against the ledgers of its seasons, and notes the odd kinds of age that it meets.
fn Watched.check_dominions(self, edit met: Set<Text>) {
  var last = "no creed"
  for index, age in @game.chronicle.ages {
    seasons = @rulers[index * 10..].first_items(10)
    if seasons.is_empty() {
      expect credited(age.account) == ""
      if last != "no creed" { met.add("no season") }
      continue
    }

    tallies = seasons.map(ruler => seasons.count(other => other == ruler))
    latest = tallies.find_last_where(tally => tallies.max() == tally) else panic("no tally")
    winner = seasons[latest]
    expect credited(age.account) == if winner == last { "" } else { winner }
    last = winner

    if tallies.count(tally => tally == tallies[latest]) > tallies[latest] { met.add("a tie") }
    if winner != seasons[seasons.size - 1] { met.add("an ousted winner") }
    if tallies[latest] * 2 < seasons.size { met.add("a minority") }
  }
}

test "words make the names of ages" {
  page = with_errors(Memo {}, ["stag", "pray", "share"])
  expect age_name(page, places[1]) == "the Age of the Stag"
  expect age_name(page, places[0]) == "the Age of the Great Praying"
  expect age_name(page, places[2]) == "the Age of the Great Sharing"
}

test "an age's name and holy words take in the copy that its last season makes" {
  var turning = game_after(0, "next 9")
  first = turning.answer("")
  expect first.contains("'keep' has turned") and first.contains("THE AGE OF THE GREAT STEEPING")

  var hallowing = game_after(0, "deputy 19")
  second = without_margin(hallowing.answer(""))
  expect second.contains("Nobody now doubts 'DREAD'")
  expect second.contains("The people took for holy STAKE and DREAD.")
}

test "an age is never named for an error that was put right" {
  change = Change { place: places[1], was: "staff", reading: Memo {}.reading(:payroll) }
  var chronicle = Chronicle()
  chronicle.witness(Report { events: [:misread(change)] })
  expect chronicle.close_age(Reign(1)).contains("THE FIRST AGE, CALLED THE AGE OF LITTLE NOTE")
}

test "an age records its own disasters and revolts, and not those of the age before" {
  change = Change { place: places[1], was: "stag", reading: Memo {}.reading(:payroll) }
  var chronicle = Chronicle()
  flood = Disaster { hazard: :flood, year: 2, copy_number: 6 }
  chronicle.witness(Report { events: [:struck(flood, 30), :revolt(change)] })
  first = without_margin(chronicle.close_age(Reign(1)))
  expect first.contains("In year 2 came the flood, and the harvest went by")
  expect first.contains("laid the brush upon STAG")

  second = chronicle.close_age(Reign(1))
  expect not second.contains("flood") and not second.contains("STAG")
}

test "an age quotes two readings, and none is ever quoted twice" {
  readings = [0, 0, 1, 2].map(noun => Department.payroll.reading(0, noun))
  var chronicle = Chronicle()
  expect chronicle.quote(readings).size == 2
  [last] = chronicle.quote(readings) else panic("one reading was left")
  expect last.starts_with("It was written, \"Pay the stars.\"")
}

test "an age is remembered for its leanest store if that is below 40, or else for its fullest" {
  expect fortunes(Stores { food: 150, money: 39, loyalty: 60 }).contains("the treasury echoed")
  expect fortunes(Stores { food: 150, money: 39, loyalty: 38 }).contains("the people muttered")
  expect fortunes(Stores { food: 150, money: 40, loyalty: 60 }).contains("its lunches")
}

test "the chronicle has an age for every ten seasons, and for the part of one that ends in a fall" {
  var game = Game(1)
  expect game.answer("chronicle") == "The first age has not yet ended.\n"
  expect not game.answer("deputy 9").contains("FIRST AGE")
  expect game.answer("deputy").contains("THE FIRST AGE")
  expect game.answer("chronicle").contains("THE FIRST AGE")

  _ = game.answer(each("deputy 100", "next 100"))
  expect game.chronicle.ages.size == game.reign.copy_number.ceil_div(10)
}

test "each age records its disasters, sacred words and revolts, and no others" {
  set_time_limit(120s)
  var game = Game(u64(each(0..6)))
  order = each("deputy 10", "next 10")
  while not game.is_over() {
    first = game.reign.copy_number
    news = game.answer(order)
    account = without_margin(game.chronicle.ages[first / 10].account)

    for year in 2..=25 {
      due = disaster_of_year(game.reign.fate, year) else panic("a quiet year")
      expect account.contains("In year {year} came {due.hazard.title},")
        == (first <= due.copy_number <= min(first + 9, game.reign.copy_number))
    }

    holy = words_after(news, "Nobody now doubts '")
    expect account.contains("took for holy") == not holy.is_empty()
    expect holy.is_empty() or account.contains("took for holy {listed(holy)}.")

    defiled = words_after(news, "You paint out '").filter(name => name == name.upper_ascii())
    expect account.contains("laid the brush") == news.contains("REVOLT!")
    expect defiled.is_empty() or account.contains("laid the brush upon {listed(defiled)},")
    expect account.contains("brush lay dry")
      == not (news.contains("You touch up") or news.contains("You paint out"))
  }
}

test "the chronicle doesn't make light of the disaster that ended the reign" {
  var game = Game(31)
  shown = without_margin(play(edit game, "deputy 1, next 30"))
  expect shown.contains("The schism came, and cost 16 loyalty.")
  expect shown.contains("THE OFFICE HAS FALLEN, for want of loyalty.")
  expect shown.contains("In year 6 came the schism, and the East Wing cursed the West Wing,")
}

test "a disaster is told as heavy just if it cost 20, or cost anything as its store ran out" {
  set_time_limit(120s)
  var met = Set<(Int, Bool, Bool)>()
  for position in positions(reigns: 6) {
    due = position.disaster_now() else continue
    for (food, money, loyalty) in [(1, 1, 1), (0, 1, 1), (1, 0, 1), (1, 1, 0), (-3, -3, -3)] {
      var reign = on_the_brink(position, Stores { food, money, loyalty }), chronicle = Chronicle()
      cost = due.cost(reign.memo)
      chronicle.witness(reign.pass_season())
      ran_out = reign.stores.amount(due.hazard.store) <= 0
      if cost < 20 {
        met.add((cost.sign(), ran_out, reign.outcome == :fell(due.hazard.store)))
      }

      // A fall in the next season, by revolt or by want, is no fault of this disaster's.
      idol = places.first_where(place => reign.memo.word(place).is_sacred())
      if not reign.is_over() and idol is some(place) { _ = reign.apply(:restore, place) }

      account = without_margin(chronicle.close_age(left_alone(reign, 1)))
      expect account.contains("In year {due.year} came {due.hazard.title}, and ")
      is_heavy = cost >= 20 or (cost > 0 and ran_out)
      expect trifles.any(ending => account.contains(ending)) == not is_heavy
    }
  }

  // Free or not, a light disaster has seen its store last, run out first, and run out with another.
  expect met.size == 6
}

test "a tie goes to whichever of those tied ruled latest, even if that is no creed" {
  expect dominant([:wild, :faith, :faith, :wild]) == :wild
  expect dominant([:wild, :wild, :faith, :faith, :revel]) == :faith
  expect dominant([:wild, none]) is none
  expect dominant([none, none, :wild]) is none
}

// The Revel comes to rule with copy 41, and falls with copy 51.
test "an age is credited to the creed that ruled it, and not to the ruler of the next copy" {
  game = game_after(77, "deputy 60")
  expect game.chronicle.ages[3..].map(age => credited(age.account)) == ["", "the Revel", "no creed"]
}

test "an age belongs to whoever ruled the most of its ledgers, or the latest of those who tie" {
  set_time_limit(120s)
  var met = Set<Text>()
  for seed in 0..12 {
    var watched = Watched { game: Game(u64(seed)) }, delegated = copy watched.game
    while not watched.game.is_over() {
      if watched.rulers.size % 10 == 0 {
        for is_iconoclast in [false, true] {
          watched.misruled(is_iconoclast).check_dominions(edit met)
        }
      }

      _ = follow_hints(edit watched.game)
      watched.press_enter()
    }

    watched.check_dominions(edit met)

    // Under 'deputy N' too, what counts is the page as the brush leaves it.
    _ = delegated.answer("deputy 100")
    expect delegated.chronicle == watched.game.chronicle
  }

  expect met == Set.of(["no season", "a tie", "an ousted winner", "a minority"])
}
