// The grammar of the log, which has one step on a line:
//
//     SPECIMEN JOINT apply RESIN [in SOLVENT] [dissolving LINE, ...]
//     SPECIMEN JOINT wash with SOLVENT [dissolving LINE, ...]
import ./names { Name }
import ./words { Malformed }

pub data Step {
  specimen: Name,
  joint: Name,
  action: Action,
  // The layers that it means to dissolve, by the lines that applied them. A resin's name wouldn't
  // do, since declaring a surface coat would then also cover a buried layer of the same resin.
  declared: Set<Int>,
}

pub type Action = apply(resin: Name, carrier: Name?) | wash(solvent: Name)

pub fn Step.solvent(self) -> Name? {
  match @action {
    :apply(_, carrier) => carrier
    :wash(solvent) => solvent
  }
}

// Returns none for a line that's blank or only a comment.
pub fn parse(line: [u8]) -> Step? {
  all_words = words.split(line)
  if all_words.is_empty() { return none }

  var cursor = Cursor { rest: all_words }
  specimen = cursor.name("a specimen")
  joint = cursor.name("a joint")
  action = cursor.action()
  Step { specimen, joint, action, declared: cursor.declarations() }
}

// The words of a line that haven't been read yet.
type Cursor { rest: [Text] }

fn Cursor.action(edit self) -> Action {
  if @skip("apply") {
    resin = @name("a resin")
    return :apply(resin, if @skip("in") { @name("a solvent") } else { none })
  }

  if not @skip("wash") { fail @expected("'apply' or 'wash'") }
  if not @skip("with") { fail @expected("'with'") }

  :wash(@name("a solvent"))
}

// Reads to the end of the line. Commas and spaces both separate the numbers.
fn Cursor.declarations(edit self) -> Set<Int> {
  var lines = Set<Int>()
  if @rest.is_empty() { return lines }
  if not @skip("dissolving") { fail @expected("the end of the step") }

  for word in @rest {
    for digits in word.split(',') {
      if not digits.is_empty() { lines.add(line_number(digits)) }
    }
  }

  if lines.is_empty() {
    fail Malformed { reason: "expected a line number after 'dissolving'" }
  }

  lines
}

fn line_number(digits: Str) -> Int {
  if digits.parse_digits(10) is some(number) and number >= 1 { return number }
  fail Malformed { reason: "expected the line number of a layer, but found '{digits}'" }
}

fn Cursor.name(edit self, what: Str) -> Name {
  word = @rest.first() else fail @expected(what)
  name = Name(word)
  @rest = @rest[1..]
  name
}

// Passes over the keyword if it comes next.
fn Cursor.skip(edit self, keyword: Str) -> Bool {
  is_next = @rest.first() is some(word) and word.equals_no_case_ascii(keyword)
  if is_next { @rest = @rest[1..] }
  is_next
}

fn Cursor.expected(self, what: Str) -> Malformed {
  word = @rest.first() else return Malformed { reason: "expected {what}, but the line ends" }
  Malformed { reason: "expected {what}, but found '{word}'" }
}
