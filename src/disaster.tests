import ./pages { with_errors }

fn cost_in_year_ten(hazard: Hazard, page: Memo) -> Int {
  Disaster { hazard, year: 10, copy_number: 40 }.cost(page)
}

test "every reign meets each hazard four times, one a year" (fate: u64) {
  expect disaster_of_year(fate, 1) is none

  var visits = Map<Hazard, Int>()
  for year in 2..=25 {
    disaster = disaster_of_year(fate, year) else panic("a quiet year")
    expect year * 4 - 3 <= disaster.copy_number <= year * 4
    visits.increment(disaster.hazard)
  }

  expect visits.values() == [4, 4, 4, 4, 4, 4]
}

test "a flood is held by a mended dam, and worsened by a rent one or by stored rain" {
  expect cost_in_year_ten(:flood, Memo {}) == 16
  expect cost_in_year_ten(:flood, with_errors(Memo {}, ["ram"])) == 24
  expect cost_in_year_ten(:flood, with_errors(Memo {}, ["rend"])) == 28
  expect cost_in_year_ten(:flood, with_errors(Memo {}, ["rain"])) == 24
}

test "a disaster that is more than warded off brings no profit" {
  expect cost_in_year_ten(:flood, with_errors(Memo {}, ["stars", "charts", "woods"])) == 0
}

test "an audit fines errors until they are sacred" {
  expect cost_in_year_ten(:audit, Memo {}) == 2
  expect cost_in_year_ten(:audit, with_errors(Memo {}, ["pray", "stag"])) == 6
  expect cost_in_year_ten(:audit, with_errors(Memo {}, ["pray", "stag"], age: 12)) == 2
}

test "a schism feeds on sacred words that don't belong to the ruling creed" {
  wild = with_errors(Memo {}, ["ram", "cows", "cats"], age: 12)
  expect cost_in_year_ten(:schism, wild) == cost_in_year_ten(:schism, Memo {})
  expect cost_in_year_ten(:schism, with_errors(wild, ["pray", "adore"], age: 12)) == 10
}

test "the Host defends the Office" {
  host = ["slay", "stone", "hunt"]
  expect cost_in_year_ten(:mice, with_errors(Memo {}, host, age: 11)) == 20
  expect cost_in_year_ten(:mice, with_errors(Memo {}, host, age: 12)) == 10
}

test "no noun has a say in two hazards, since the screen would name only one" {
  for noun in Noun.all {
    expect Hazard.all.count(hazard => influence(hazard, noun) != 0) <= 1
  }
}
