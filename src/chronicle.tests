import ./helpers/pages { with_errors }
import ./helpers/screens { without_margin }
import ./memo { places }
import ./reign { Change }
import ./vocabulary { Department }

test "words make the names of ages" {
  page = with_errors(Memo {}, ["stag", "pray", "share"])
  expect age_name(page, places[1]) == "the Age of the Stag"
  expect age_name(page, places[0]) == "the Age of the Great Praying"
  expect age_name(page, places[2]) == "the Age of the Great Sharing"
}

test "an age is never named for an error that was put right" {
  change = Change { place: places[1], was: "staff", reading: Memo {}.reading(:payroll) }
  var chronicle = Chronicle()
  chronicle.witness(:misread(change))
  expect chronicle.close_age(Reign(1)).contains("THE FIRST AGE, CALLED THE AGE OF LITTLE NOTE")
}

test "an age records its own disasters and revolts, and not those of the age before" {
  change = Change { place: places[1], was: "stag", reading: Memo {}.reading(:payroll) }
  var chronicle = Chronicle()
  chronicle.witness(:struck(Disaster { hazard: :flood, year: 2, copy_number: 6 }, 30))
  chronicle.witness(:revolt(change))
  first = without_margin(chronicle.close_age(Reign(1)))
  expect first.contains("In year 2 came the flood, and the harvest went by")
  expect first.contains("laid the brush upon STAG")

  second = chronicle.close_age(Reign(1))
  expect not second.contains("flood") and not second.contains("STAG")
}

test "an age quotes two readings, and none is ever quoted twice" {
  readings = [0, 0, 1, 2].map(noun => Department.payroll.reading(0, noun))
  var chronicle = Chronicle()
  expect chronicle.quote(readings).size == 2
  [last] = chronicle.quote(readings) else panic("one reading was left")
  expect last.starts_with("It was written, \"Pay the stars.\"")
}

test "an age is remembered for its leanest store if that is below 40, or else for its fullest" {
  expect fortunes(Stores { food: 150, money: 39, loyalty: 60 }).contains("the treasury echoed")
  expect fortunes(Stores { food: 150, money: 39, loyalty: 38 }).contains("the people muttered")
  expect fortunes(Stores { food: 150, money: 40, loyalty: 60 }).contains("its lunches")
}

test "a tie goes to whichever of those tied ruled latest, even if that is no creed" {
  expect dominant([:wild, :faith, :faith, :wild]) == :wild
  expect dominant([:wild, :wild, :faith, :faith, :revel]) == :faith
  expect dominant([:wild, none]) is none
  expect dominant([none, none, :wild]) is none
}
