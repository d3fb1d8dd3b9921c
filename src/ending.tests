import ./helpers/pages { with_errors }

test "a civilization is named for what it holds sacred" {
  expect civilization(with_errors(Memo {}, ["stag"])) == "the Unreformed Bureaucracy of the Founder"

  stag = with_errors(Memo {}, ["stag"], age: 50)
  expect civilization(stag) == "the Antlered Bureaucracy of the Stag"

  wild = with_errors(stag, ["cats", "bees"], age: 12)
  expect civilization(wild) == "the Undivided Wilderness of the Stag"
  expect civilization(with_errors(wild, ["pray"], age: 12)) == "the Holy Wilderness of the Stag"
}
