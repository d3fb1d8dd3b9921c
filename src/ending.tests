// What the Office is said to have become, and its last copy beside its first.
import ./game { Game }
import ./helpers/pages { with_errors }
import ./helpers/screens { on_one_line }
import ./memo { places }

test "a civilization is named for what it holds sacred" {
  expect civilization(with_errors(Memo {}, ["stag"])) == "the Unreformed Bureaucracy of the Founder"

  stag = with_errors(Memo {}, ["stag"], age: 50)
  expect civilization(stag) == "the Antlered Bureaucracy of the Stag"

  wild = with_errors(stag, ["cats", "bees"], age: 12)
  expect civilization(wild) == "the Undivided Wilderness of the Stag"
  expect civilization(with_errors(wild, ["pray"], age: 12)) == "the Holy Wilderness of the Stag"
}

test "different reigns found different civilizations" {
  set_time_limit(120s)
  var names = Set<Text>(), pages = List<Memo>()
  for seed in 0..8 {
    var game = Game(u64(seed))
    _ = game.answer("deputy 100")
    page = game.reign.memo
    names.add(civilization(page))
    for other in pages {
      expect Department.all.count(
        department => page.reading(department) != other.reading(department)
      ) >= 6
    }

    pages.push(page)
  }

  expect names.size == 8
}

test "the ending sets the last copy beside the first, whether the Office stands or falls" {
  (order, verdict, title) = each(
    ("deputy 100", "HAS ENDURED", "THE HUNDREDTH COPY"),
    ("next 100", "HAS FALLEN", "THE LAST COPY"),
  )
  var game = Game(1)
  shown = game.answer(order)
  expect shown.contains(verdict)
  faithful = places.count(place => game.reign.memo.spelling(place) == place.spelling(0))
  expect on_one_line(shown).contains("the last copy has {faithful}.")
  expect shown.lines().any(line => line.contains("THE FIRST COPY") and line.contains(title))
  for department in Department.all {
    expect shown.lines().any(line => {
      line.trim().starts_with(department.founding_reading().sentence())
        and line.ends_with("| {game.reign.memo.printed_sentence(department)}")
    })
  }
}

test "a famine has its own ending, with the last copy as it was printed" {
  var game = Game(12)
  expect game.answer("next 100").contains("""
    THE OFFICE HAS FALLEN, for want of food.

    The last biscuit was divided ten thousand ways, and the people went out to
    look for lunch, and did not come back. So ended the Unreformed Bureaucracy of
    the Founder.

    It lived through the Age of the Great Flocking and the Age of the Blest.

      THE FIRST COPY                       | THE LAST COPY (15)
      -------------------------------------+-------------------------------------
      Pay the staff.                       | Pay the staff.
      Store the grain for winter.          | Share the brain for winter.
      Mend the dam in spring.              | Rend the dam in spring.
      Count the coins twice.               | Count the coins twice.
      Lock the doors at night.             | Flock to the dolls at night.
      Bake the bread at dawn.              | _#ake the dead at dawn.
      Bill the guests promptly.            | Drill the guests promptly.
      Heed the board at all times.         | Heed the bo__ at all times.
      File the forms in order.             | Fi__ the for__ in order.
      Load the carts by noon.              | L_#d the tarts by noon.
      Hire the best at once.               | Hire the blest at once.
      Keep the words forever.              | Keep the words forever.

    Of the Founder's 24 words of command, the last copy has 13. The clerks certify
    it a true copy.
    """)
}

test "an Office that endures with no ruler is a bureaucracy, which still has its sayings" {
  var game = Game(4)
  expect game.answer("deputy 100").contains("""
    THE OFFICE HAS ENDURED.

    It is known to its neighbors as THE LEARNED BUREAUCRACY OF THE GREAT SENDING.
    No one creed has won its people, who believe a little of everything between
    nine and five.

    They teach their children these sayings, and what came of them:
      "Send for the dam in spring."
          The dam was summoned. It sent its regrets, and some sandbags.
      "Lead the carts by noon."
          Scholars walked before the carts, and found a shorter way to market.

    It lived through the Age of the Great Herding, the Age of the Great Stoning,
    the Age of the Brain, the Age of the Great Faking, the Age of the Chins, the
    Age of the Dread, the Age of the Ghosts, the Age of the Worms, the Age of the
    Great Riling and the Age of the Great Staking.
    """)
}
