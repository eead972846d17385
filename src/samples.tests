// Values that the tests of several modules share.
import unicode
import ./logbook { Logbook }
import ./solubility { Table }
import ./steps { Step }

pub const table_text = """
  resin    acetone  ethanol  water
  B-72     yes      yes      no
  B-98     no       yes      no
  epoxy    no       no       no
  shellac  ?        yes      no
  """

pub fn table_of(text: Str) -> Table { solubility.parse(text.lines().map(line => copy line.bytes)) }

pub fn grid() -> Table { table_of(table_text) }

pub fn step(line: Str) -> Step { steps.parse(line) else panic("the line has no step") }

// A new logbook that has read these lines, whether or not they have errors.
pub fn book_of(lines: [Str], against: Table = grid()) -> Logbook {
  var book = Logbook.new()
  for line in lines { _ = book.read_line(line, against) }
  book
}

// The same, for a test that relies on every step being accepted.
pub fn sound_book_of(lines: [Str], against: Table = grid()) -> Logbook {
  book = book_of(lines, against)
  expect not book.has_errors()
  book
}

// Every character that has this Unicode property.
pub fn chars_with(property: Str) -> List<Char> {
  ranges = unicode.property_ranges(property) else panic("there's no such property")
  var chars = List<Char>()
  for range in ranges.chunks(2) {
    for code in range[0]..=range[1] {
      chars.push(Char.of(u32(code)) else panic("the property has no surrogates"))
    }
  }

  chars
}
