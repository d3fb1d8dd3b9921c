// Helps tests to read what the game prints.
import ../stores { Stores }

pub fn lines_of(shown: Str) -> List<Text> { shown.lines().map(line => "{line}") }

// Undoes the wrapping of paragraphs, so that a phrase can be found wherever its lines break.
pub fn on_one_line(shown: Str) -> Text { shown.replace("\n", " ") }

// Does the same for the chronicle, whose lines have a margin.
pub fn without_margin(shown: Str) -> Text { shown.replace("\n  |", "") }

// The text between the first `start` and the `end` after it.
pub fn between(text: Str, start: Str, end: Str) -> Text? {
  (_, some(rest)) = text.cut_text(start) else return none
  (inside, some(_)) = rest.cut_text(end) else return none
  inside
}

pub fn lines_starting(shown: Str, prefix: Str) -> List<Text> {
  lines_of(shown).filter(line => line.starts_with(prefix))
}

// The quoted word of each line that begins this way.
pub fn words_after(shown: Str, prefix: Str) -> List<Text> {
  shown.lines().filter_map(line => line.strip_prefix(prefix).map(rest => "{rest.cut('\'').0}"))
}

// The three numbers at the end of a row of the ledger.
pub fn figures(line: Str) -> List<Int> {
  cells = line.words().list()
  cells.last_items(3)
    .map(cell => if cell == "." { 0 } else { cell.to_int() else panic("no figure") })
}

// The stores, in the order of a row's figures.
pub fn amounts(stores: Stores) -> List<Int> { [stores.food, stores.money, stores.loyalty] }

pub fn row_starting(shown: Str, prefix: Str) -> List<Int> {
  [line] = lines_starting(shown, prefix) else panic("there isn't just one such row")
  figures(line)
}

pub fn column_totals(lines: [Text]) -> List<Int> {
  [0, 1, 2].map(column => lines.sum(line => figures(line)[column]))
}

// The figures of the last ledger shown, from its first sentence down to "In store".
pub fn ledger(shown: Str) -> List<List<Int>> {
  lines = shown.lines()
  heading = lines.find_last_where(line => line.starts_with("== COPY")) else panic("no heading")
  bottom = lines.find_last_where(line => line.starts_with("In store")) else panic("no stores")
  lines[heading + 1..=bottom].map(line => figures(line))
}

// The title of the creed that the season's ledger says is ruling.
pub fn ledger_ruler(shown: Str) -> Text? {
  line =
    try shown.lines().first_where(row => row.starts_with("     The ") and row.contains(" rules"))
  "the {line.trim().trim_prefix("The ").cut(' ').0}"
}

// The lines of news in a reply, which come before the season's screen or the ending.
pub fn news_lines(shown: Str) -> List<Text> {
  lines = lines_of(shown).filter(line => not line.is_empty())
  end = lines.find_where(line => line.starts_with("== COPY") or line.starts_with("THE OFFICE HAS"))
    else panic("no screen")
  copy lines[..end]
}
