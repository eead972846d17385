// The user's table of which solvents dissolve which resins: a grid with a column for each solvent
// and a row for each resin. Every pair has its own cell, so none is safe just by being left out.
import ./names { Name }
import ./words { Malformed }

pub type Effect = dissolves | spares | unknown

// Substances are held by the keys of their names. The solvents are in the order of their columns.
pub type Table { solvents: List<Text>, resins: Map<Text, Row> }

// What each solvent does to one resin.
type Row = Map<Text, Effect>

pub type BadTable = empty | at_line(line: Int, reason: Text)

pub fn Table.has_solvent(self, solvent: Name) -> Bool { @solvents.has(solvent.key) }

pub fn Table.has_resin(self, resin: Name) -> Bool { @resins.has(resin.key) }

pub fn Table.effect(self, solvent: Name, resin: Name) -> Effect {
  // The answer is the pair's own cell, and without one it's unknown.
  claim if @resins.get(resin.key) is some(row) and row.get(solvent.key) is some(cell) {
    result == cell
  } else {
    result == :unknown
  }

  row = @resins.get(resin.key) else return :unknown
  row.get(solvent.key) else :unknown
}

// Fails at the first mistake, since no log can be trusted against a part of a table.
pub fn parse(lines: [List<u8>]) -> Table {
  var parsed: Table? = none
  for index, line in lines {
    add_line(edit parsed, line) catch e { fail BadTable.at_line(index + 1, e.reason) }
  }

  parsed else fail BadTable.empty
}

fn add_line(edit parsed: Table?, line: [u8]) {
  cells = words.split(line)
  if cells.is_empty() { return }

  if edit parsed is some(started) { started.add_row(cells) } else { parsed = from_heading(cells) }
}

fn from_heading(cells: [Text]) -> Table {
  if Name(cells[0]).key != "resin" {
    fail Malformed { reason: "expected a heading: the word 'resin', and then the solvents" }
  }

  var solvents = List<Text>()
  for cell in cells[1..] {
    solvent = Name(cell)
    if solvents.has(solvent.key) { fail Malformed { reason: "{solvent} already has a column" } }
    solvents.push(solvent.key)
  }

  Table { solvents, resins: Map() }
}

fn Table.add_row(edit self, cells: [Text]) {
  resin = Name(cells[0])
  if @has_resin(resin) { fail Malformed { reason: "{resin} already has a row" } }

  answers = cells[1..]
  if answers.size != @solvents.size {
    expected = @solvents.size.with_noun("answer", "answers")
    fail Malformed { reason: "expected {expected} after {resin}, but found {answers.size}" }
  }

  var row: Row = Map()
  for column, answer in answers { row[@solvents[column]] = parse_effect(answer) }
  @resins[resin.key] = row
}

fn parse_effect(answer: Str) -> Effect {
  match answer.lower_ascii() {
    "yes" => :dissolves
    "no" => :spares
    "?" => :unknown
    else => fail Malformed { reason: "expected 'yes', 'no' or '?', but found '{answer}'" }
  }
}
