// The user's table of which solvents dissolve which resins: a grid with a column for each solvent
// and a row for each resin. Every pair has its own cell, so none is safe just by being left out.
import ./names { Name }
import ./words { Malformed }

pub type Effect = dissolves | spares | unknown

// The solvents and the resins have the file's order and spelling. Rows and cells go by their keys.
pub type Table {
  pub readonly solvents: List<Name>,
  pub readonly resins: List<Name>,
  rows: Map<Text, Row>,
}
  // No solvent has two columns, so one answer can't overwrite another.
  claim every later in 0..@solvents.size {
    every earlier in 0..later { @solvents[earlier].key != @solvents[later].key }
  }

  // Each resin has a row, and nothing else does.
  claim @rows.keys() == @resins.map(resin => resin.key)

  // Each row has a cell for each solvent, and for nothing else.
  claim every _, row in @rows { row.keys() == @solvents.map(solvent => solvent.key) }

// What each solvent does to one resin.
type Row = Map<Text, Effect>

pub type BadTable = empty | at_line(line: Int, reason: Text)

pub fn Table.has_solvent(self, solvent: Name) -> Bool {
  claim result == any column in @solvents { column.key == solvent.key }

  @solvents.any(column => column.key == solvent.key)
}

pub fn Table.has_resin(self, resin: Name) -> Bool {
  claim result == any key, _ in @rows { key == resin.key }

  @rows.has(resin.key)
}

pub fn Table.effect(self, solvent: Name, resin: Name) -> Effect {
  // The answer is the pair's own cell, and without one it's unknown.
  claim if @rows.get(resin.key) is some(row) and row.get(solvent.key) is some(cell) {
    result == cell
  } else {
    result == :unknown
  }

  row = @rows.get(resin.key) else return :unknown
  row.get(solvent.key) else :unknown
}

// Fails at the first mistake, since no log can be trusted against a part of a table.
pub fn parse(lines: [List<u8>]) -> Table {
  claim if succeeds { result.is_written_in(lines) }

  // No line is passed over, so a damaged or contradictory row can't go unnoticed.
  claim if succeeds {
    every line in lines { is_read_into(result, line) }
  }

  var parsed: Table? = none
  for index, line in lines {
    invariant if parsed is some(grid) { grid.is_written_in(lines) }
    invariant every done in lines[..index] { is_read_into(parsed, done) }

    add_line(edit parsed, line) catch e { fail BadTable.at_line(index + 1, e.reason) }
  }

  parsed else fail BadTable.empty
}

fn add_line(edit parsed: Table?, line: [u8]) {
  claim if succeeds { is_read_into(parsed, line) }
  claim if succeeds and old parsed is some(earlier) {
    parsed is some(grid)
      and grid.solvents == earlier.solvents
      and every resin, row in earlier.rows { identical(grid.rows.get(resin), some(row)) }
  }

  cells = words.split(line)
  if cells.is_empty() { return }

  if edit parsed is some(started) { started.add_row(cells) } else { parsed = from_heading(cells) }
}

fn from_heading(cells: [Text]) -> Table {
  claim if succeeds {
    is_heading(cells, result.solvents) and result.rows.is_empty()
  }

  if Name(cells[0]).key != "resin" {
    fail Malformed { reason: "expected a heading: the word 'resin', and then the solvents" }
  }

  var solvents = List<Name>()
  for cell in cells[1..] {
    solvent = Name(cell)
    if solvents.any(column => column.key == solvent.key) {
      fail Malformed { reason: "{solvent} already has a column" }
    }

    solvents.push(solvent)
  }

  Table { solvents, resins: [], rows: Map() }
}

fn Table.add_row(edit self, cells: [Text]) {
  claim @solvents == old @solvents

  // It adds one row, and replaces none.
  claim if succeeds {
    Name(cells[0]) returns resin
      and not (old @rows).has(resin.key)
      and @rows.get(resin.key) is some(row)
      and is_row(cells, resin.key, row)
      and every other: Text {
        other == resin.key or identical(@rows.get(other), (old @rows).get(other))
      }
  }

  resin = Name(cells[0])
  if @has_resin(resin) { fail Malformed { reason: "{resin} already has a row" } }

  answers = cells[1..]
  if answers.size != @solvents.size {
    expected = @solvents.size.with_noun("answer", "answers")
    fail Malformed { reason: "expected {expected} after {resin}, but found {answers.size}" }
  }

  var row: Row = Map()
  for column, answer in answers {
    invariant row.keys() == @solvents[..column].map(solvent => solvent.key)
    invariant every at, effect in row.values() { answers[at].lower_ascii() == answer_for(effect) }

    row[@solvents[column].key] = parse_effect(answer)
  }

  @rows[resin.key] = row
  @resins.push(resin)
}

fn parse_effect(answer: Str) -> Effect {
  claim if succeeds { answer.lower_ascii() == answer_for(result) }

  match answer.lower_ascii() {
    "yes" => :dissolves
    "no" => :spares
    "?" => :unknown
    else => fail Malformed { reason: "expected 'yes', 'no' or '?', but found '{answer}'" }
  }
}

// The table holds nothing that wasn't written: its columns come from a line, and so does each row.
spec fn Table.is_written_in(self, lines: [List<u8>]) -> Bool {
  (any line in lines {
    words.split(line) returns cells and is_heading(cells, @solvents)
  })
    and every resin, row in @rows {
      any line in lines {
        words.split(line) returns cells and is_row(cells, resin, row)
      }
    }
}

// Whether the line has no words, or is the table's heading or one of its rows.
spec fn is_read_into(parsed: Table?, line: [u8]) -> Bool {
  words.split(line) returns cells
    and (cells.is_empty() or (parsed is some(grid) and grid.has_line(cells)))
}

spec fn Table.has_line(self, cells: [Text]) -> Bool {
  is_heading(cells, @solvents) or any resin, row in @rows { is_row(cells, resin, row) }
}

spec fn is_heading(cells: [Text], solvents: [Name]) -> Bool {
  cells.size == solvents.size + 1
    and has_key(cells[0], "resin")
    and every column, solvent in solvents {
      Name(cells[column + 1]) returns name and name == solvent
    }
}

// Whether the words are the resin's name, and then the row's answers in the order of the columns.
spec fn is_row(cells: [Text], resin: Text, row: Row) -> Bool {
  cells.size == row.size + 1 and has_key(cells[0], resin) and every column, effect in row.values() {
    cells[column + 1].lower_ascii() == answer_for(effect)
  }
}

spec fn has_key(word: Text, key: Text) -> Bool { Name(word) returns name and name.key == key }

spec fn answer_for(effect: Effect) -> [u8] {
  match effect {
    :dissolves => "yes"
    :spares => "no"
    :unknown => "?"
  }
}
