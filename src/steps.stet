// The grammar of the log, which has one step on a line:
//
//     SPECIMEN JOINT register
//     SPECIMEN JOINT apply RESIN [in SOLVENT] [dissolving LINE, ... | dissolving RESIN]
//     SPECIMEN JOINT wash with SOLVENT [dissolving LINE, ... | dissolving RESIN]
import ./names { Name }
import ./words { Line, Malformed }

pub data Step { specimen: Name, joint: Name, action: Action, declared: Declaration, comment: Text }

pub type Action = register | apply(resin: Name, carrier: Name?) | wash(solvent: Name)

// The layers that a step means to dissolve: any number by the lines that applied them, or one by
// its resin. A step that declares nothing has no lines.
pub type Declaration = by_lines(Set<Int>) | by_name(resin: Name)

pub fn Step.solvent(self) -> Name? {
  match @action {
    :register => none
    :apply(_, carrier) => carrier
    :wash(solvent) => solvent
  }
}

// Returns none for a line that's blank or only a comment.
pub fn parse(line: [u8]) -> Step? {
  // A line that has any words is never passed over, and its step is what those words say.
  claim if succeeds {
    words.split_with_comment(line) returns written and match result {
      some(step) => is_written_as(step, written.words) and step.comment == written.comment
      none => written.words.is_empty()
    }
  }

  Line { words: all_words, comment } = words.split_with_comment(line)
  if all_words.is_empty() { return none }

  var cursor = Cursor { rest: all_words }
  specimen = cursor.name("a specimen")
  joint = cursor.name("a joint")
  action = cursor.action()
  if action is :register and not cursor.rest.is_empty() {
    fail cursor.expected("the end of the step")
  }

  Step { specimen, joint, action, declared: cursor.declaration(), comment }
}

// The words of a line that haven't been read yet.
type Cursor { rest: [Text] }

fn Cursor.action(edit self) -> Action {
  if @skip("register") { return :register }

  if @skip("apply") {
    resin = @name("a resin")
    return :apply(resin, if @skip("in") { @name("a solvent") } else { none })
  }

  if not @skip("wash") { fail @expected("'register', 'apply' or 'wash'") }
  if not @skip("with") { fail @expected("'with'") }

  :wash(@name("a solvent"))
}

// Reads to the end of the line.
fn Cursor.declaration(edit self) -> Declaration {
  claim if succeeds { is_written_declaration(old @rest, result) }

  if @rest.is_empty() { return :by_lines(Set()) }
  if not @skip("dissolving") { fail @expected("the end of the step") }

  is_name = @rest.first() is some(word) and word.bytes.any(byte => byte is not '0'..='9' | ',')
  if not is_name { return :by_lines(@line_numbers()) }

  resin = @name("a resin")
  if not @rest.is_empty() { fail @expected("the end of the step") }

  :by_name(resin)
}

// The rest of the line, where commas and spaces both separate the numbers.
fn Cursor.line_numbers(self) -> Set<Int> {
  claim if succeeds { are_numbers_of(@rest, result) }

  var lines = Set<Int>()
  for word in @rest { add_line_numbers(edit lines, word) }

  if lines.is_empty() {
    fail Malformed { reason: "expected a line number after 'dissolving'" }
  }

  lines
}

fn add_line_numbers(edit lines: Set<Int>, word: Str) {
  claim if succeeds { is_all_in(word.parts(','), lines) }
  claim if succeeds {
    every line: Int {
      lines.has(line) == ((old lines).has(line) or has_number(word.parts(','), line))
    }
  }

  for digits in word.split(',') {
    if not digits.is_empty() { lines.add(line_number(digits)) }
  }
}

fn line_number(digits: Str) -> Int {
  claim if succeeds { digits.parse_digits(10) == result }

  if digits.parse_digits(10) is some(number) and number >= 1 { return number }
  fail Malformed { reason: "expected the line number of a layer, but found '{digits}'" }
}

fn Cursor.name(edit self, what: Str) -> Name {
  word = @rest.first() else fail @expected(what)
  name = Name(word)
  @rest = @rest[1..]
  name
}

// Passes over the keyword if it comes next.
fn Cursor.skip(edit self, keyword: Str) -> Bool {
  is_next = @rest.first() is some(word) and word.equals_no_case_ascii(keyword)
  if is_next { @rest = @rest[1..] }
  is_next
}

fn Cursor.expected(self, what: Str) -> Malformed {
  word = @rest.first() else return Malformed { reason: "expected {what}, but the line ends" }
  Malformed { reason: "expected {what}, but found '{word}'" }
}

// The grammar, read from the step's side. It accounts for every word, so no solvent can be dropped.
spec fn is_written_as(step: Step, written: [Text]) -> Bool {
  is_name_at(written, 0, step.specimen)
    and is_name_at(written, 1, step.joint)
    and match step.action {
      :register =>
        is_keyword_at(written, 2, "register") and written.size == 3 and step.declared.is_empty()
      :apply(resin, none) => is_keyword_at(written, 2, "apply")
        and is_name_at(written, 3, resin)
        and is_written_declaration(written[4..], step.declared)
      :apply(resin, some(carrier)) => is_keyword_at(written, 2, "apply")
        and is_name_at(written, 3, resin)
        and is_keyword_at(written, 4, "in")
        and is_name_at(written, 5, carrier)
        and is_written_declaration(written[6..], step.declared)
      :wash(solvent) => is_keyword_at(written, 2, "wash")
        and is_keyword_at(written, 3, "with")
        and is_name_at(written, 4, solvent)
        and is_written_declaration(written[5..], step.declared)
    }
}

spec fn is_name_at(written: [Text], at: Int, name: Name) -> Bool {
  0 <= at < written.size and Name(written[at]) returns found and found == name
}

spec fn is_keyword_at(written: [Text], at: Int, keyword: Str) -> Bool {
  0 <= at < written.size and written[at].equals_no_case_ascii(keyword)
}

// Whether the words at the end of a step declare this, and nothing else. A name stands alone, and a
// word that has only digits and commas is never one.
spec fn is_written_declaration(ending: [Text], declared: Declaration) -> Bool {
  if ending.is_empty() { return declared.is_empty() }
  is_keyword_at(ending, 0, "dissolving") and match declared {
    :by_lines(lines) => are_numbers_of(ending[1..], lines)
    :by_name(resin) => ending.size == 2
      and is_name_at(ending, 1, resin)
      and not every byte in ending[1].bytes { byte.is_digit() or byte == ',' }
  }
}

spec fn are_numbers_of(written: [Text], lines: Set<Int>) -> Bool {
  (every word in written { is_all_in(word.parts(','), lines) })
    and (every line in lines {
      any word in written { has_number(word.parts(','), line) }
    })
}

spec fn is_all_in(numbers: [[u8]], lines: Set<Int>) -> Bool {
  every digits in numbers {
    digits.is_empty() or (digits.parse_digits(10) is some(line) and lines.has(line))
  }
}

spec fn has_number(numbers: [[u8]], line: Int) -> Bool {
  any digits in numbers { digits.parse_digits(10) == line }
}

pub spec fn Declaration.is_empty(self) -> Bool { self is :by_lines(lines) and lines.is_empty() }
