// Making a vow, counting its seasons and keeping it. How it binds the deputy is in deputy.tests.
import ../ending { epilogue }
import ../game { Game }
import ../helpers/pages { payee, with_errors }
import ../helpers/screens { ledger_ruler }
import ../helpers/typing { follow_hints, game_after, play }
import ../screen/season { season_page }

// The Wild rules this page.
fn wild_page() -> Memo { with_errors(Memo {}, ["stag", "ram", "cows"], age: 12) }

type Delay = Int where 0 <= it <= 30

test "a vow is free, shows just above the fluid, and can be made only once" {
  var game = Game(3)
  expect game.first_screen().contains(
    "for the rest.\nFor a harder reign, look at 'creeds' and then type 'vow CREED'.\n\n== COPY 1 "
  )
  expect game.answer("vow dragons")
    == "Name a creed: wild, faith, revel, host, market or college.\n"
  _ = game.answer("deputy 30")
  unvowed = game.answer("memo")
  expect game.answer("vow host") == "You vow that the Host will rule for 70 seasons.\n"
  expect game.answer("vow faith") == "You are already vowed to the Host.\n"
  expect game.answer("memo") == unvowed.replace(
    "Correction fluid",
    "Vow: the Host has ruled 0 of 70 seasons, with 0 to spare.\nCorrection fluid",
  )
  expect game.answer("deputy 1")
    .contains("\nVow: the Host has ruled 0 of 70 seasons. It is too late.\nCorrection fluid")
  expect game.answer("vow host") == "You are already vowed to the Host.\n"
}

test "a vow is refused after copy 31" {
  var game = game_after(2, "deputy 31")
  before = game
  expect game.answer("vow market") == "It is too late to keep a vow.\n"
  expect game == before
}

test "a vow counts a season under its own creed, from the one in which it is made" {
  (creed, seasons) = each((Creed.wild, 1), (Creed.faith, 0))
  var reign = Reign { fate: 1, memo: wild_page() }
  _ = reign.pass_season()
  _ = reign.make_vow(creed)
  _ = reign.pass_season()
  expect reign.vow?.seasons == seasons
}

test "a fatal season counts toward a vow, and a fatal revolt doesn't" {
  stores = Stores { food: 9, money: 1, loyalty: 9 }
  var starved = Reign { fate: 1, memo: wild_page(), stores, vow: Vow { creed: :wild } }
  var deposed = copy starved
  _ = starved.pass_season()
  expect starved.is_over() and starved.vow?.seasons == 1
  _ = deposed.apply(:restore, payee)
  expect deposed.is_over() and deposed.vow?.seasons == 0
}

test "a vow that has had its seasons goes on counting, and asks only that the Office endure" {
  vow = Vow { creed: :wild, seasons: 71 }
  var reign = Reign { fate: 1, copy_number: 90, memo: wild_page(), vow }
  _ = reign.pass_season()
  expect season_page(reign).contains("\nVow: the Wild has ruled 72 of 70 seasons. Now endure.\n")
}

test "the vow's line counts the seasons whose ledger its creed ruled" (seed: u64, delay: Delay) {
  set_time_limit(120s)
  var game = Game(seed)
  if delay > 0 { _ = game.answer("deputy {delay}") }

  // The creed that is going to rule is the one whose count can go wrong.
  var scout = copy game
  _ = scout.answer("deputy 20")
  title = ruling_creed(scout.reign.memo)?.title else "the Wild"
  _ = game.answer("vow {title}")

  var ruled = 0
  while not game.is_over() {
    // The brush can unseat a creed, so the page that is obeyed is the one after the last hint.
    _ = follow_hints(edit game)
    shown = game.answer("memo")
    spare = (101 - game.reign.copy_number) - (70 - ruled)
    outlook: Text = if ruled >= 70 {
      ". Now endure."
    } else if spare < 0 {
      ". It is too late."
    } else {
      ", with {spare} to spare."
    }

    expect shown.contains("\nVow: {title} has ruled {ruled} of 70 seasons{outlook}\nCorrection ")
    if ledger_ruler(shown) == title { ruled += 1 }
    _ = game.answer("")
  }

  expect game.reign.vow?.seasons == ruled
}

test "a vow is kept if the hundredth season brings it to 70, unless that season is fatal" {
  (seasons, money, verdict) = each((69, 99, "kept"), (68, 99, "broken"), (69, 1, "broken"))
  var reign = Reign {
    fate: 1,
    copy_number: 100,
    memo: wild_page(),
    stores: Stores { food: 99, money, loyalty: 99 },
    vow: Vow { creed: :wild, seasons },
  }

  _ = reign.pass_season()
  expect epilogue(reign, []).contains(
    ".\n\nYou vowed 70 seasons to the Wild, and gave it {seasons + 1}. The vow was {verdict}.\n\nIt "
  )
}

test "a vow of just 70 seasons is kept, with the help of four coaxes" {
  script = """
    vow wild, coax board to boar, next 6, restore hide, next 3, rescue count, next 1,
    rescue boar, coax best to bees, next 4, restore weep, next 1, restore hide, next 1,
    restore loot, next 1, rescue boar, rescue bees, rescue mend, next 3, rescue woods,
    coax coins to cows, next 5, rescue train, next 4, rescue rock, next 1, coax carts to cats,
    next 1, rescue woods, rescue mount, rescue train, next 2, rescue bees, next 1,
    restore drill anyway, next 1, rescue dread, next 1, restore fire, next 2, rescue cows,
    next 10, rescue boar, next 3, rescue file, restore donors, next 1, rescue boar, next 6,
    rescue dread, rescue bill, next 1, rescue woods, next 3, rescue cats, next 1, restore mock,
    next 1, rescue woods, next 2, rescue keep, next 1, rescue woods, next 1, rescue cats, next 1,
    rescue lock, next 1, restore farms anyway, next 3, rescue hide, next 2, rescue cows, next 2,
    rescue stag, next 1, restore bleed anyway, next 1, rescue pests, next 4, rescue boar,
    rescue forms, next 2, rescue ram, next 1, rescue stag, next 1, rescue boar, rescue cats,
    next 1, rescue ram, rescue vend, rescue lock, next 2, rescue cats, next 3, rescue mount,
    next 6, restore train, next 1
    """
  var game = Game(5)
  shown = play(edit game, script)
  expect shown.count("You smudge") == 4
  expect shown.contains("\nVow: the Wild has ruled 69 of 70 seasons, with 0 to spare.\n")
  expect shown.contains("\nYou vowed 70 seasons to the Wild, and gave it 70. The vow was kept.\n")
}

test "a vow of 71 seasons is broken if the Office then falls" {
  script = """
    vow wild, coax board to boar, next 4, rescue forms, next 2, rescue store, rescue grain,
    next 3, restore rend, rescue forms, next 1, rescue best, rescue lock, next 4, rescue feed,
    rescue lock, next 2, rescue mend, next 2, restore hide, next 1, rescue rain, next 1,
    rescue feed, next 1, rescue forms, next 10, rescue wire, rescue steep, next 4, rescue stone,
    rescue forms, next 1, rescue boar, rescue rend, next 3, rescue dam, next 1, rescue cows,
    next 2, rescue wire, next 1, rescue lock, next 4, rescue bill, next 1, rescue bees, next 3,
    rescue rend, next 3, restore flock, next 1, rescue stone, next 2, rescue stag, next 2,
    rescue hunt, rescue dolls, next 3, rescue hunt, next 1, rescue forms, next 7, rescue hunt,
    rescue lock, next 1, rescue file, next 2, rescue words, next 2, rescue feed, rescue stone,
    restore drill, next 3, rescue cows, restore mock, next 2, rescue stag, next 1, rescue file,
    next 2, rescue bees, next 1, rescue dread, next 1, rescue boar, next 1, rescue cows, next 1,
    rescue bees, next 1, rescue rain, next 1, rescue woods, next 2, next 100
    """
  var game = Game(0)
  shown = play(edit game, script)
  expect shown.contains("\nVow: the Wild has ruled 70 of 70 seasons. Now endure.\n")
  expect shown.contains("THE OFFICE HAS FALLEN, for want of loyalty.")
  expect shown.contains("\nYou vowed 70 seasons to the Wild, and gave it 71. The vow was broken.\n")
}

test "a vow is recorded in its own age alone, and is reckoned before the list of ages" {
  var game = game_after(3, "deputy 30, vow host")
  expect game.answer("deputy 100").contains(
    "stir.\n\nYou vowed 70 seasons to the Host, and gave it 0. The vow was broken.\n\nIt lived "
  )

  [age] = game.chronicle.ages.filter(each_age => each_age.account.contains("vowed"))
    else panic("not one age")
  expect age.account.lines()[..3] == [
    "  THE FOURTH AGE, CALLED THE AGE OF THE GREAT STAKING",
    "  | And the copier was warm, and the people gathered about it. The Keeper",
    "  | vowed the Office to the Host. It was written, \"Stake the dread at dawn.\"",
  ]
}
