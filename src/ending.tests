// What the Office is said to have become, and its last copy beside its first.
import ./game { Game }
import ./helpers/pages { with_errors }
import ./helpers/screens { on_one_line }
import ./memo { places }

test "a civilization is named for what it holds sacred" {
  expect civilization(with_errors(Memo {}, ["stag"])) == "the Unreformed Bureaucracy of the Founder"

  stag = with_errors(Memo {}, ["stag"], age: 50)
  expect civilization(stag) == "the Antlered Bureaucracy of the Stag"

  wild = with_errors(stag, ["cats", "bees"], age: 12)
  expect civilization(wild) == "the Undivided Wilderness of the Stag"
  expect civilization(with_errors(wild, ["pray"], age: 12)) == "the Holy Wilderness of the Stag"
}

test "different reigns found different civilizations" {
  set_time_limit(120s)
  var names = Set<Text>(), pages = List<Memo>()
  for seed in 0..8 {
    var game = Game(u64(seed))
    _ = game.answer("deputy 100")
    page = game.reign.memo
    names.add(civilization(page))
    for other in pages {
      expect Department.all.count(
        department => page.reading(department) != other.reading(department)
      ) >= 6
    }

    pages.push(page)
  }

  expect names.size == 8
}

test "the ending sets the last copy beside the first, whether the Office stands or falls" {
  (order, verdict, title) = each(
    ("deputy 100", "HAS ENDURED", "THE HUNDREDTH COPY"),
    ("next 100", "HAS FALLEN", "THE LAST COPY"),
  )
  var game = Game(1)
  shown = game.answer(order)
  expect shown.contains(verdict)
  faithful = places.count(place => game.reign.memo.spelling(place) == place.spelling(0))
  expect on_one_line(shown).contains("the last copy has {faithful}.")
  expect shown.lines().any(line => line.contains("THE FIRST COPY") and line.contains(title))
  for department in Department.all {
    expect shown.lines().any(line => {
      line.trim().starts_with(department.founding_reading().sentence())
        and line.ends_with("| {game.reign.memo.printed_sentence(department)}")
    })
  }
}
