// The rows of the game's tables, which all have a label and a column for each store.
import ../reign { Turn }
import ../stores { Store, Stores, signed }

pub const label_width = 54
const column_width = 8

pub fn row(label: Str, cell: fn(Store) -> Text) -> Text {
  cells = Store.all.map(store => cell(store).pad_start(column_width))
  "{label.pad_end(label_width)}{cells.join("")}\n"
}

pub fn change_row(label: Str, change: Stores) -> Text {
  row(label, store => if change.amount(store) == 0 { "." } else { signed(change.amount(store)) })
}

// A row of the warnings or of the paths.
pub fn turn_row(lead: Str, names: Str, turn: Turn) -> Text {
  change_row("  {lead}  {names.pad_end(7)} -> {turn.reading.sentence()}", turn.change)
}
