// Small helpers for writing English to a terminal.
import unicode/wrapping

pub const page_width = 78

// Wraps a paragraph to the page, with every line indented and ended.
pub fn paragraph(text: Str, indent: Str = "") -> Text {
  rows = wrapping.at_spaces(text, F64(page_width - indent.size), word => F64(word.size))
  rows.map(row => "{indent}{row}\n").join("")
}

// Joins items as in "a, b and c".
pub fn listed(items: [Text]) -> Text {
  if items.size < 2 { return items.join("") }
  "{items[..items.size - 1].join(", ")} and {items[items.size - 1]}"
}

pub fn in_dabs(count: Int) -> Text { count.with_noun("dab", "dabs") }

expect listed(["a"]) == "a" and listed(["a", "b", "c"]) == "a, b and c"
expect paragraph("a b", "  ") == "  a b\n"
expect paragraph("word ".repeat(20)).lines().map(line => line.size) == [74, 24]
