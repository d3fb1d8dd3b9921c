// The passing of seasons. The helpers also serve the tests of this module's parts, and of others.
import ./ending { epilogue }
import ./helpers/pages { payee, with_errors }

fn reign_with(payee_word: Word) -> Reign {
  Reign { fate: 1, memo: Memo {}.with_word(payee, payee_word) }
}

// Only this module can set a reign's fields, so the tests of others get odd positions from here.
pub fn staged(memo: Memo, stores: Stores = starting_stores) -> Reign {
  Reign { fate: 1, memo, stores }
}

pub fn with_vow(reign: Reign, vow: Vow?) -> Reign { Reign { ..reign, vow } }

// The reign with a full bottle, and with stores that this season would leave at these amounts.
pub fn on_the_brink(reign: Reign, left: Stores) -> Reign {
  held = left.minus(reign.forecast())
  (food, money, loyalty) = (max(held.food, 1), max(held.money, 1), max(held.loyalty, 1))
  Reign { ..reign, dabs: bottle_size, stores: Stores { food, money, loyalty } }
}

test "the founding memo is obeyed, and upkeep is paid" {
  var reign = Reign(1)
  _ = reign.pass_season()
  expect reign.copy_number == 2
  expect reign.stores == Stores { food: 85, money: 83, loyalty: 82 }
}

test "a store holds no more than its limit" {
  var reign = Reign { fate: 1, stores: Stores { food: 149, money: 1, loyalty: 150 } }
  _ = reign.pass_season()
  expect reign.stores == Stores { food: 150, money: 4, loyalty: 150 }
}

test "the Office falls when a store reaches zero, even in the last season" {
  page = with_errors(Memo {}, ["stag", "cows"])
  for (money, outcome) in [(5, Outcome.fell(:money)), (6, Outcome.survived)] {
    stores = Stores { food: 99, money, loyalty: 99 }
    var reign = Reign { fate: 1, copy_number: 100, memo: page, stores }
    expect reign.forecast().money == -5
    _ = reign.pass_season()
    expect reign.outcome == outcome
    expect reign.memo == page
    expect epilogue(reign, []).contains("| THE HUNDREDTH COPY\n")
  }
}

test "a year has four seasons" {
  expect season_of(1) == :spring and year_of(4) == 1 and year_of(5) == 2
  expect season_of(100) == :winter and year_of(100) == 25
}

test "three dabs come each spring, up to what the bottle holds" {
  var reign = Reign { fate: 1, dabs: 1 }, dabs = List<Int>()
  for _ in 0..8 {
    _ = reign.pass_season()
    dabs.push(reign.dabs)
  }

  expect dabs == [1, 1, 1, 4, 4, 4, 4, 6]
}

test "an error becomes sacred in its twelfth copy, and a Founder's word never does" {
  var reign = reign_with(Word { sense: 1, age: 11 })
  expect not reign.memo.word(payee).is_sacred()
  expect reign.pass_season().events
    .any(event => event is :hallowed(change) and change.was == "stag")
  expect reign.memo.printed_sentence(:payroll) == "Pay the STAG."
  expect not Word { age: 99 }.is_sacred()
}

test "a ruling creed brings its blessing" {
  (young, old_enough) = (11, 12)
  wild = ["stag", "ram", "cows"]
  expect ordinary_season(with_errors(Memo {}, wild, old_enough))
    == ordinary_season(with_errors(Memo {}, wild, young)).plus(Stores { food: 3 })

  college = with_errors(Memo {}, ["stars", "brain", "charts"], young)
  var reign = Reign { fate: 1, copy_number: 4, memo: college, dabs: 0 }
  expect reign.pass_season().events.any(event => event == :new_ruler(:lore))
  expect reign.dabs == 4
}
