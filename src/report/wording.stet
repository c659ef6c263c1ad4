// What the sections of the report share. Entries are listed in the order of their labels, so the
// report doesn't depend on the order of the file's lines.
import unicode
import ../puzzle/puzzle { Entry, Puzzle }
import ../solving/role_order { Order }

// Lines up the rows' cells in columns.
pub fn columns(indent: Str, rows: [List<Text>]) -> Text {
  unicode.format_table(rows, []).lines().map(line => "{indent}{line}\n").join("")
}

// Shorter labels go first, so that 2 comes before 10.
pub fn by_label(entries: [Entry], chosen: [Size]) -> List<Size> {
  chosen.sorted_by(at => (entries[at].label.size, entries[at].label))
}

// Shows a part with all of its forms, as in "mi/me".
pub fn part_name(puzzle: Puzzle, name: Str) -> Text { puzzle.variants.forms_of(name).join("/") }

pub fn order_text(puzzle: Puzzle, order: Order) -> Text {
  order.map(role => puzzle.roles[role]).join(", ")
}

pub fn labels(entries: [Entry], chosen: [Size]) -> List<Text> {
  by_label(entries, chosen).map(at => entries[at].label)
}

// Names some entries, as in "phrases 1, 4".
pub fn named(noun: Str, entries: [Entry], chosen: [Size]) -> Text {
  "{noun}{if chosen.size == 1 { "" } else { "s" }} {labels(entries, chosen).join(", ")}"
}
