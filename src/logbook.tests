import ./samples { book_of, sound_book_of }

// Reads one more line, and returns its errors.
fn Logbook.errors(edit self, line: [u8]) -> List<Text> {
  if @read_line(line, samples.grid()) is :errors(errors) { errors } else { [] }
}

test "blank, comment and malformed lines count toward a layer's line number" {
  var book = book_of(["", "# Monday", "T-1 jaw", "T-1 jaw apply B-72"])
  expect book.errors("T-1 jaw wash with acetone")
    == ["rejected: T-1, jaw: acetone would dissolve the B-72 from line 4, which isn't declared"]
  expect (book.lines_read, book.accepted, book.rejected, book.malformed) == (5, 1, 1, 1)
}

test "a step gets an error for each thing that's wrong with it" {
  var book = sound_book_of(["T-1 jaw apply B-72", "T-1 jaw apply shellac", "T-1 jaw apply epoxy"])
  expect not book.has_errors()
  expect book.errors("T-1 jaw apply PVAc in acetone dissolving 3, 9") == [
    "rejected: T-1, jaw: the table has no resin called PVAc",
    "rejected: T-1, jaw: acetone would dissolve the B-72 from line 1, which isn't declared",
    "rejected: T-1, jaw: the table doesn't say whether acetone dissolves the shellac from line 2",
    "rejected: T-1, jaw: the epoxy from line 3 is declared, but this step wouldn't dissolve it",
    "rejected: T-1, jaw: line 9 is declared, but the joint has no layer from that line",
  ]
  expect book.rejected == 1 and book.has_errors()
  expect book.errors("T-1 jaw wash with toluene")
    == ["rejected: T-1, jaw: the table has no solvent called toluene"]
}

test "a malformed step leaves its layers for a later step to meet" {
  var book = sound_book_of(["T-1 jaw apply B-72"])
  expect book.errors("T-1 jaw wash with acetone dissolving 1 twice")
    == ["malformed: expected the line number of a layer, but found 'twice'"]
  expect book.has_errors()
  expect book.errors("T-1 jaw wash with acetone dissolving 1").is_empty()
}

test "a damaged step is accepted or reported" (position: u8, new_byte: u8?) {
  var line = copy "T-1 \"left jaw\" apply B-98 in ethanol dissolving 1, 2 # côte".bytes
  index = Int(position) % line.size
  if new_byte is some(byte) { line[index] = byte } else { line.truncate(index) }

  var book = sound_book_of(["T-1 \"left jaw\" apply B-72", "T-1 \"left jaw\" apply B-72"])
  errors = book.errors(line)
  expect line.is_empty() or (book.accepted == 3) == errors.is_empty()
}

// Whether a wash that's written with the second names meets a layer put on with the first.
fn is_same_joint(first: Str, second: Str) -> Bool {
  var book = sound_book_of(["{first} apply B-72"])
  errors = book.errors("{second} wash with acetone")
  errors.any(error => error.ends_with("the B-72 from line 1, which isn't declared"))
}

test "a character that only looks like the usual one doesn't hide a joint's layers" {
  expect is_same_joint("H-204 jaw", each("H\u{2011}204 jaw", "H\u{2013}204 jaw"))
  expect is_same_joint("H-204 Meckel's", "H-204 Meckel\u{2019}s")
  expect is_same_joint("H-204 \"left jaw\"", "H-204 left\u{2800}jaw")
}

test "Turkish capitals don't hide a joint's layers" {
  expect is_same_joint("T-1 kafatası", "T-1 KAFATASI")
  expect is_same_joint("T-1 diş", "T-1 DİŞ")
}

test "a name in curly or single quotes isn't taken for a new joint" {
  var book = sound_book_of(["T-1 \"jaw\" apply B-72"])
  joint = each("\u{201c}jaw\u{201d}", "'jaw'")
  expect book.errors("T-1 {joint} wash with acetone")
    == ["malformed: put a name in straight double quotes, as {joint} starts with another kind"]
}

test "registering a joint that exists names its first accepted step" {
  var book = book_of(["T-1 m1 apply PVAc"])
  expect book.rejected == 1
  expect book.errors("T-1 M1 {each("register", "apply B-72", "wash with water")}").is_empty()
  expect book.errors("T-1 m1 apply epoxy").is_empty()
  expect book.errors("t-1 m1 register")
    == ["rejected: t-1, m1: this joint already exists, as M1 from line 2"]
  expect book.errors("T-2 m1 register").is_empty()
}

test "a register step's line can't be declared" {
  var book = sound_book_of(["T-1 jaw register"])
  expect book.errors("T-1 jaw wash with acetone dissolving 1")
    == ["rejected: T-1, jaw: line 1 is declared, but the joint has no layer from that line"]
}

test "after a register, a step on a joint that doesn't exist is rejected, and makes none" {
  (specimen, joint) = each(("T-1", "jwa"), ("T-2", "jaw"), ("\u{422}-1", "jaw"))
  action = each("wash with acetone", "apply epoxy", "apply epoxy in acetone")
  var book = sound_book_of(["T-1 jaw register", "T-1 jaw apply B-72"])
  for _ in 0..2 {
    expect book.errors("{specimen} {joint} {action}")
      == ["rejected: {specimen}, {joint}: this joint isn't registered"]
  }

  expect book.errors("{specimen} {joint} register").is_empty()
  expect book.errors("{specimen} {joint} {action}").is_empty()
}

test "an unregistered joint's error comes first, and then those of a bare joint" {
  var book = sound_book_of(["T-1 jaw register", "T-1 jaw apply B-72"])
  expect book.errors("T-1 jwa apply PVAc in toluene dissolving 2") == [
    "rejected: T-1, jwa: this joint isn't registered",
    "rejected: T-1, jwa: the table has no resin called PVAc",
    "rejected: T-1, jwa: the table has no solvent called toluene",
    "rejected: T-1, jwa: line 2 is declared, but the joint has no layer from that line",
  ]
  expect book.rejected == 1
}

test "a joint from before the first register keeps its layers, and stays usable" {
  var book = sound_book_of(["T-1 jaw apply B-72", "T-2 rib register"])
  expect book.errors("T-1 jaw wash with acetone")
    == ["rejected: T-1, jaw: acetone would dissolve the B-72 from line 1, which isn't declared"]
  expect book.errors("T-1 jaw wash with acetone dissolving 1").is_empty()
  expect book.errors("T-1 jaw apply epoxy").is_empty()
}

test "a rejected or malformed register neither starts the checking nor ends it" {
  first = each("apply B-72", "register")
  var book = sound_book_of(["T-1 jaw {first}"])
  expect book.errors(each("T-1 jaw register", "T-1 rib register dissolving 1")).size == 1
  expect book.errors("T-1 rib apply epoxy").is_empty() == (first != "register")
}

test "a name is refused while its resin has two layers, and works again once it has one" {
  var book = sound_book_of(["T-1 jaw apply B-72", "T-1 jaw apply epoxy", "T-1 jaw apply B-72"])
  expect book.errors("T-1 jaw wash with acetone dissolving b-72") == [
    "rejected: T-1, jaw: acetone would dissolve the B-72 from line 1, which isn't declared",
    "rejected: T-1, jaw: acetone would dissolve the B-72 from line 3, which isn't declared",
    "rejected: T-1, jaw: b-72 is declared, but the joint has more than one layer of that resin, "
      + "so declare them by their lines: 1, 3",
  ]
  expect book.errors("T-1 jaw apply B-72 in acetone dissolving 1, 3").is_empty()
  expect book.errors("T-1 jaw wash with acetone dissolving b-72").is_empty()
  expect book.errors("T-1 jaw wash with acetone dissolving b-72")
    == ["rejected: T-1, jaw: b-72 is declared, but the joint has no layer of that resin"]
}
