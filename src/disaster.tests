import ./helpers/pages { with_errors }

fn cost_in_year_ten(hazard: Hazard, page: Memo) -> Int {
  Disaster { hazard, year: 10, copy_number: 40 }.cost(page)
}

test "every reign meets each hazard four times, one a year" (fate: u64) {
  expect disaster_of_year(fate, 1) is none

  var visits = Map<Hazard, Int>()
  for year in 2..=25 {
    disaster = disaster_of_year(fate, year) else panic("a quiet year")
    expect year * 4 - 3 <= disaster.copy_number <= year * 4
    visits.increment(disaster.hazard)
  }

  expect visits.values() == [4, 4, 4, 4, 4, 4]
}

test "a flood is held by a mended dam, and worsened by a rent one or by stored rain" {
  expect cost_in_year_ten(:flood, Memo {}) == 16
  expect cost_in_year_ten(:flood, with_errors(Memo {}, ["ram"])) == 24
  expect cost_in_year_ten(:flood, with_errors(Memo {}, ["rend"])) == 28
  expect cost_in_year_ten(:flood, with_errors(Memo {}, ["rain"])) == 24
}

test "a disaster that is more than warded off brings no profit" {
  expect cost_in_year_ten(:flood, with_errors(Memo {}, ["stars", "charts", "woods"])) == 0
}

test "an audit fines errors until they are sacred" {
  expect cost_in_year_ten(:audit, Memo {}) == 2
  expect cost_in_year_ten(:audit, with_errors(Memo {}, ["pray", "stag"])) == 6
  expect cost_in_year_ten(:audit, with_errors(Memo {}, ["pray", "stag"], age: 12)) == 2
}

test "a schism feeds on sacred words that don't belong to the ruling creed" {
  wild = with_errors(Memo {}, ["ram", "cows", "cats"], age: 12)
  expect cost_in_year_ten(:schism, wild) == cost_in_year_ten(:schism, Memo {})
  expect cost_in_year_ten(:schism, with_errors(wild, ["pray", "adore"], age: 12)) == 10
}

test "the Host defends the Office" {
  host = ["slay", "stone", "hunt"]
  expect cost_in_year_ten(:mice, with_errors(Memo {}, host, age: 11)) == 20
  expect cost_in_year_ten(:mice, with_errors(Memo {}, host, age: 12)) == 10
}

test "no noun has a say in two hazards, since the screen would name only one" {
  for noun in Noun.all {
    expect Hazard.all.count(hazard => influence(hazard, noun) != 0) <= 1
  }
}

test "each hazard strikes its own store, and costs one more with every year" {
  (hazard, in_year_ten) = each(
    (Hazard.flood, Stores { food: -16 }),
    (Hazard.mice, Stores { food: -20 }),
    (Hazard.audit, Stores { money: -2 }),
    (Hazard.takeover, Stores { money: -20 }),
    (Hazard.schism, Stores { loyalty: -6 }),
    (Hazard.cold, Stores { loyalty: -26 }),
  )
  for year in 10..=25 {
    expect Disaster { hazard, year, copy_number: year * 4 }.effect(Memo {})
      == in_year_ten.plus(hazard.store.by(10 - year))
  }
}

test "in any year, the fate can bring any hazard in any season" {
  for year in 2..=25 {
    var seen = Set<(Hazard, Int)>()
    for fate in 0..400 {
      disaster = disaster_of_year(u64(fate), year) else panic("a quiet year")
      seen.add((disaster.hazard, disaster.copy_number))
    }

    expect seen.size == 6 * 4
  }
}
