import ./helpers/pages { with_errors }
import ./vocabulary { Sense }
import ./word { Word }

test "every error has a creed, no Founder's word does, and the creeds are evenly matched" {
  var sizes = Map<Creed, Int>()
  for place in places {
    for sense in 0..4 {
      creed = creed_at(Memo {}.with_word(place, Word { sense }), place)
      expect (creed is none) == (sense == 0)
      if creed is some(found) { sizes.increment(found) }
    }
  }

  expect sizes.values() == [12, 12, 12, 12, 12, 12]
}

test "three sacred words make a creed rule, and a tie goes to the elder" {
  var page = with_errors(Memo {}, ["stag", "ram"], age: 12)
  expect ruling_creed(page) is none
  expect ruling_creed(with_errors(page, ["cows"], age: 11)) is none

  page = with_errors(page, ["cows"], age: 12)
  expect ruling_creed(page) == :wild
  expect ruling_creed(with_errors(page, ["pray", "adore", "weep"], age: 13)) == :faith
  expect ruling_creed(with_errors(page, ["pray", "adore"], age: 90)) == :wild
}

test "each creed has its blessing" {
  expect Creed.all.map(creed => creed.blessing()) == [
    "food +3",
    "loyalty +3",
    "food -2, loyalty +5",
    "every disaster costs 10 less",
    "money +3",
    "1 more dab a year",
  ]
}

type Age = Int where 0 <= it < 30

test "on any page, no creed has more sacred words than the ruler, or as many and older" (
  words: [(Sense, Age); 24],
) {
  var page = Memo {}, strengths = [(0, 0); 6]
  for index, (sense, age) in words {
    page = page.with_word(places[index], Word { sense, age })
    creed = creed_at(page, places[index]) else continue
    (count, years) = strengths[Int(creed)]
    if age >= 12 { strengths[Int(creed)] = (count + 1, years + age) }
  }

  ruler = ruling_creed(page)
  expect (ruler is none) == strengths.all(((count, _)) => count < 3)
  if ruler is some(creed) {
    expect strengths.all(rival => rival <= strengths[Int(creed)])
  }
}

test "four young sacred words outrank three old ones" {
  wild = with_errors(Memo {}, ["stag", "ram", "cows", "cats"], age: 12)
  expect ruling_creed(with_errors(wild, ["pray", "adore", "weep"], age: 90)) == :wild
}
