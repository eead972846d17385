import unicode
import ./samples

fn report_of(lines: [Str]) -> Text { render(samples.book_of(lines), :layers_only) }

test "joints are grouped by specimen, under their first spellings, with the newest layer first" {
  expect report_of([
    "T-2 rib apply epoxy",
    "T-1 jaw wash with water",
    "t-2 jaw apply B-98",
    "T-2 RIB apply B-72 in acetone",
  ]) == """
    Specimen T-2
      rib: current consolidant B-72
        line 4: B-72 in acetone
        line 1: epoxy
      jaw: current consolidant B-98
        line 3: B-98

    Specimen T-1
      jaw: no consolidant

    4 steps accepted, 0 rejected, 0 malformed

    """
}

test "removing the newest layer makes the one below it current" {
  report = report_of([
    "T-1 jaw apply epoxy",
    "T-1 jaw apply B-72",
    "T-1 jaw wash with acetone dissolving 2",
  ])
  expect report.starts_with("Specimen T-1\n  jaw: current consolidant epoxy\n    line 1: epoxy\n\n")
}

test "a registered joint is reported without layers, and counts as a step" {
  expect report_of(["T-1 jaw register"])
    == "Specimen T-1\n  jaw: no consolidant\n\n1 step accepted, 0 rejected, 0 malformed\n"
}

test "steps that were left out show only in the counts" {
  expect report_of([]) == "0 steps accepted, 0 rejected, 0 malformed\n"
  expect report_of(["T-1 jaw apply PVAc", "T-1", "T-2"])
    == "0 steps accepted, 1 rejected, 2 malformed\n"
}

test "large counts are all written the same way" {
  lines = ["T-1 jaw wash with water", "T-1 jaw apply PVAc", "T-1"].flat_map(
    line => List.filled(1000, line)
  )
  expect report_of(lines).ends_with("1,000 steps accepted, 1,000 rejected, 1,000 malformed\n")
}

// Reads a list as a person would: a comma ends a name, unless it's between double quotes.
fn names_in(list: Str) -> List<Text> {
  var found: List<Text> = [""], is_quoted = false
  for char in list.chars {
    match char {
      '"' => is_quoted = not is_quoted
      ',' if not is_quoted => found.push("")
      else => found[found.size - 1].push_char(char)
    }
  }

  found.map(name => Text(name.trim()))
}

// There are few of these, so that one name often looks like a list of others.
table Piece   | written: Str {
  ethanol     | "ethanol"
  water       | "water"
  separator   | ", "
  comma       | ","
  space       | " "
  apostrophe  | "'"
  curly_quote | "\u{201c}"
  backslash   | "\\"
}

data Column { name: List<Piece>, is_safe: Bool }

test "a list of safe solvents reads back as just those solvents" (columns: List<Column>) {
  var heading = "resin", row = "shellac", used = Set<Text>(), safe = List<Text>()
  for column in columns {
    name = unicode.words(column.name.map(piece => piece.written).join("")).join(" ")
    if name.is_empty() or not used.add(name) { continue }  // The table would be refused.

    heading.add(" \"{name}\"")
    row.add(if column.is_safe { " no" } else { " yes" })
    if column.is_safe { safe.push(name) }
  }

  grid = samples.table_of("{heading}\n{row}")
  book = samples.sound_book_of(["T-1 jaw apply shellac"], grid)
  lists = render(book, :with_safe_solvents(grid))
    .lines()
    .filter_map(line => line.strip_prefix("    safe solvents: "))
  expect lists.flat_map(list => names_in(list)) == safe
}
