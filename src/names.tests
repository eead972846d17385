import ./model/pen
import ./samples

test "capitals, spacing and invisible characters don't make a new name" {
  expect Name(each("LEFT CÔTE", " left\t côte", "left\u{a0}co\u{302}te", "le\u{200b}ft côte")).key
    == Name("left côte").key
}

test "accents and punctuation do" {
  expect Name("côte").key != Name("cote").key
  expect Name("B-72").key != Name("B72").key
}

test "a name is shown with its capitals" { expect "{Name(" Paraloid\tB-72")}" == "Paraloid B-72" }

test "a name can't be blank" {
  expect Name(each("", " ", "\u{200b}")) fails Malformed { reason: "a name is blank" }
}

test "every dash in Unicode is the same as a hyphen" {
  for dash in samples.chars_with("Dash") { expect Name("B{dash}72").key == Name("B-72").key }
}

test "the listed apostrophes are all one mark, and nothing else in Unicode is that mark" {
  // Unicode has three other codes for listed marks, and a capital for one.
  listed = pen.apostrophes + ["\u{374}", "\u{1fef}", "\u{1ffd}", "\u{a78b}"]
  plain = Name("x'x").key
  var found = List<Text>()
  for code in 0..=0x10ffff {
    if Char.of(u32(code)) is some(char) and Name("x{char}x").key == plain { found.push("{char}") }
  }

  expect found == listed.sorted()
}

test "every letter in Unicode is the same in capitals, in lower case and with its accents apart" {
  for letter in samples.chars_with("Cased") {
    word = "{letter}"
    titled = "{unicode.title_char(letter)}"
    simple = unicode.lower_simple(word)
    for other in [unicode.upper(word), unicode.lower(word), titled, simple, unicode.nfd(word)] {
      expect Name(other).key == Name(word).key
    }
  }
}

// Upper and lower teeth are told apart in this way, and NFKC would make them one joint.
test "raised, lowered and plain digits stay apart" {
  expect Set.of(["M1", "M¹", "M₁"].map(tooth => Name(tooth).key)).size == 3
}

test "a name is written in quotes only if the log needs them" {
  bare =
    each("H-1", "USNM#12", "Meckel's", "1,2-dichloroethane", "wash", "\u{200b}jaw", "a\u{2800}b")
  expect Name(bare).written() == bare

  quoted = each("left femur", "#12", "#", "jaw #", "'jaw'", "«jaw»", "\u{200b}#12", "\u{200b}'jaw")
  expect Name(quoted).written() == "\"{quoted}\""
}

test "any name that a line can hold is read back as it's written, whatever comes after it" {
  odd = ["White_Space", "Quotation_Mark", "Dash"].flat_map(property => samples.chars_with(property))
    + ['#', ',', '\u{200b}', '\u{feff}', '\u{301}', '\u{2800}', 'x']
  usable = odd.filter(char => char == '\t' or (char != '"' and not char.is_unsafe_to_print()))
  for first in usable {
    for second in usable {
      for word in ["{first}{second}x", "x{first}{second}"] {
        name = Name(word)
        expect words.split("{name.written()} next").map(each => Name(each).key)
          == [name.key, "next"]
      }
    }
  }
}
