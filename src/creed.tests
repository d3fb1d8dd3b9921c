import ./pages { with_errors }
import ./word { Word }

test "every error has a creed, no Founder's word does, and the creeds are evenly matched" {
  var sizes = Map<Creed, Int>()
  for place in places {
    for sense in 0..4 {
      creed = creed_at(Memo {}.with_word(place, Word { sense }), place)
      expect (creed is none) == (sense == 0)
      if creed is some(found) { sizes.increment(found) }
    }
  }

  expect sizes.values() == [12, 12, 12, 12, 12, 12]
}

test "three sacred words make a creed rule, and a tie goes to the elder" {
  var page = with_errors(Memo {}, ["stag", "ram"], age: 12)
  expect ruling_creed(page) is none
  expect ruling_creed(with_errors(page, ["cows"], age: 11)) is none

  page = with_errors(page, ["cows"], age: 12)
  expect ruling_creed(page) == :wild
  expect ruling_creed(with_errors(page, ["pray", "adore", "weep"], age: 13)) == :faith
  expect ruling_creed(with_errors(page, ["pray", "adore"], age: 90)) == :wild
}

test "each creed has its blessing" {
  expect Creed.all.map(creed => creed.blessing()) == [
    "food +3",
    "loyalty +3",
    "food -2, loyalty +5",
    "every disaster costs 10 less",
    "money +3",
    "1 more dab a year",
  ]
}
