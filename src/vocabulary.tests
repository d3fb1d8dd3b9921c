test "the stag's progress is as the spec tells it" {
  staff = Department.payroll.founding_reading()
  paid = Department.payroll.reading(0, 1)
  worshipped = Department.payroll.reading(1, 1)
  expect staff.sentence() == "Pay the staff."
  expect paid.sentence() == "Pay the stag."
  expect paid.effect() == Stores { money: -5, loyalty: 2 }
  expect worshipped.sentence() == "Pray to the stag."
  expect worshipped.effect() == Stores { loyalty: 3 }
}

test "every reading has an effect, and changing either word changes it" {
  for department in Department.all {
    for verb in 0..4 {
      for noun in 0..4 {
        reading = department.reading(verb, noun)
        expect reading.effect() != Stores {}
        for other in 0..4 {
          expect other == verb or department.reading(other, noun).effect() != reading.effect()
          expect other == noun or department.reading(verb, other).effect() != reading.effect()
        }
      }
    }
  }
}

test "there are twelve sentences, and each word belongs to just one of them" {
  expect Department.all.size == 12

  var spellings = Set<Text>()
  for department in Department.all {
    for verb in department.verbs { spellings.add(verb.name) }
    for noun in department.nouns { spellings.add(noun.name) }
  }

  expect spellings.size == 12 * 8
  expect spellings.size == Verb.all.size + Noun.all.size
}
