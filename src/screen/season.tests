// The season's ledger. What the page foretells is tested in reign/foresight.tests.
import ../game { Game }
import ../helpers/playing { left_alone, positions }
import ../helpers/screens { amounts, column_totals, figures, ledger, lines_of, row_starting }
import ../helpers/typing { follow_hints }

test "each row of the ledger is its own sentence's, and their sum is what the season does" {
  set_time_limit(120s)
  for reign in positions(reigns: 6) {
    shown = season_page(reign)
    lines = lines_of(shown)
    for index, department in Department.all {
      reading = reign.memo.reading(department)
      expect lines[index + 1][5..].starts_with(reign.memo.printed_sentence(department))
      expect figures(lines[index + 1]) == amounts(reading.effect())
      expect lines[index + 1].contains("*") == (reading != department.founding_reading())
    }

    bottom = lines.find_where(line => line.starts_with("This season")) else panic("no total")
    (total, held) = (column_totals(lines[1..bottom]), row_starting(shown, "In store"))
    expect figures(lines[bottom]) == total
    expect amounts(left_alone(reign, 1).stores)
      == [0, 1, 2].map(column => min(held[column] + total[column], 150))
  }
}

// Without hints a reign rarely lasts long enough for a creed to rule.
test "the rows on the screen add up, and are just what happens to the stores" (
  seed: u64,
  follows_hints: Bool,
) {
  set_time_limit(120s)
  var game = Game(seed)
  loop {
    if follows_hints { _ = follow_hints(edit game) }
    rows = ledger(game.answer("memo"))
    shown = game.answer("")
    if game.is_over() { break }
    later = ledger(shown)
    for column in 0..3 {
      total = rows[..rows.size - 2].sum(row => row[column])
      expect rows[rows.size - 2][column] == total
      expect later[later.size - 1][column] == min(rows[rows.size - 1][column] + total, 150)
    }
  }
}
