import ./word

test "the founding memo is obeyed, and upkeep is paid" {
  var reign = Reign(1)
  _ = reign.pass_season()
  expect reign.copy_number == 2
  expect reign.stores == Stores { food: 74, money: 72, loyalty: 72 }
}

test "a store holds no more than its limit" {
  var reign = Reign { fate: 1, stores: Stores { food: 149, money: 1, loyalty: 150 } }
  _ = reign.pass_season()
  expect reign.stores == Stores { food: 150, money: 3, loyalty: 150 }
}

test "the Office falls when a store reaches zero, even in the last season" {
  // "Pay the stag" takes two more from the treasury than "Pay the staff".
  page = Memo {}.with_word(places[1], word.Word { sense: 1 })
  for (money, outcome) in [(0, Outcome.fell(:money)), (1, Outcome.survived)] {
    stores = Stores { food: 9, money, loyalty: 9 }
    var reign = Reign { fate: 1, copy_number: 100, memo: page, stores }
    _ = reign.pass_season()
    expect reign.outcome == outcome
    expect reign.memo == page
  }
}

test "a year has four seasons" {
  expect season_of(1) == :spring and year_of(4) == 1 and year_of(5) == 2
  expect season_of(100) == :winter and year_of(100) == 25
}
