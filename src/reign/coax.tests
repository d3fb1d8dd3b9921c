// When a coax is allowed, and what comes of it.
import ../game { Game }
import ../helpers/pages { payee }
import ../helpers/screens { without_margin }
import ../helpers/typing { game_after, play }

test "a coaxed word warns and turns like any other, and the next coax comes with copy 11" {
  var game = Game(7)
  expect game.answer("coax staff to stag").lines() == [
    "You smudge 'staff' toward 'stag': \"Pay the sta#f.\"",
    "This season: food +5, money +3, loyalty +2. Fluid left: 2 dabs.",
  ]
  expect game.answer("memo")
    .lines()
    .has("  in 3  staff   -> Pay the stag.                            +2      -2      -2")
  expect game.answer("next 3").starts_with("'staff' has turned: \"Pay the stag.\"")

  // The vow is recorded first, though it was made second.
  _ = play(edit game, "vow the Wild, next 6")
  expect game.answer("coax pay to pray") == "You have already coaxed a word in this age.\n"
  account = without_margin(game.answer(""))
  expect account.contains(
    "legible. The Keeper vowed the Office to the Wild. The Keeper's thumb was seen upon 'staff'. It"
  )
  expect not account.contains("lay dry")

  expect game.answer("Coax PAY to Pray")
    .starts_with("You smudge 'pay' toward 'pray': \"P#y the stag.\"\n")
  expect game.answer("next 3").contains("'pay' has turned: \"Pray to the stag.\"")
}

test "a coax is refused for the first reason that applies, and then costs nothing" {
  (seed, orders, order, reason) = each(
    (1, "memo", "coax staff stag", "Name two words, as in 'coax staff to stag'."),
    (
      1,
      "memo",
      "coax dragon to stag",
      "The clerks can't tell which word you mean. Name it as it is now read.",
    ),
    (1, "memo", "coax staff to pray", "No clerk would take 'staff' for that. Type 'paths staff'."),
    (1, "memo", "coax staff to staff", "No clerk would take 'staff' for that. Type 'paths staff'."),
    (8, "next 17", "coax ram to dame", "No clerk would take 'ram' for that. Type 'paths ram'."),
    (8, "next 17", "coax farms to forms", "'farms' is sacred, and you dare not smudge it."),
    (1, "coax staff to stars", "coax sta#f to dragon", "'staff' is already damaged."),
    (
      1,
      "coax staff to stars, r staff",
      "coax staff to stag",
      "You have already coaxed a word in this age.",
    ),
    (2, "deputy 97", "coax count to court", "'count' is already damaged."),
    (
      2,
      "deputy 97",
      "coax grain to dragon",
      "No clerk would take 'grain' for that. Type 'paths grain'.",
    ),
    (
      2,
      "deputy 96, coax store to share, n",
      "coax grain to rain",
      "It is too late for a word to turn.",
    ),
    (
      3,
      "deputy 30",
      "coax pay to slay",
      "That takes 1 dab, and you have 0. More is issued each spring.",
    ),
  )
  var game = game_after(u64(seed), orders)
  before = game
  expect game.answer(order) == "{reason}\n"
  expect game == before
}

test "having coaxed in this age is given as the reason before having no fluid" {
  var reign = Reign { fate: 1, copy_number: 20, dabs: 0, last_coaxed: 11 }
  expect reign.coax(payee, 1) fails :already_coaxed
  reign = Reign { ..reign, last_coaxed: 10 }
  expect reign.coax(payee, 1) fails :too_little_fluid
}

test "a word that is coaxed in copy 97 turns in the hundredth" {
  var game = game_after(2, "deputy 96, coax store to share, next 2")
  expect game.answer("").contains("'store' has turned: \"Share the grain for winter.\"")
  expect game.answer("").contains("near. The Keeper's thumb was seen upon 'store'. It was written")
}

test "a coaxed error keeps its age, and causes no revolt if it is sacred by the time it turns" {
  var game = game_after(8, "next 17")
  expect game.answer("coax herd to heed").starts_with("You smudge 'herd' toward 'heed'")
  expect game.answer("").contains("Nobody now doubts 'HERD'.")
  shown = game.answer("next 2")
  expect shown.contains("'herd' has turned: \"Heed the bard at all times.\"")
  expect not shown.contains("REVOLT") and game.reign.stores.loyalty == 47
}

test "a coaxed word is shown damaged before it turns, even if every page between is skipped" {
  var game = Game(0)
  shown = play(edit game, "coax pay to pray, deputy 12")
  expect shown.starts_with("You smudge 'pay' toward 'pray': \"P#y the staff.\"\n")
  expect shown.contains("'pay' has turned: \"Pray to the staff.\"")
}
