import ./samples

test "every dash in Unicode is the same as a hyphen" {
  for dash in samples.chars_with("Dash") { expect Name("B{dash}72").key == Name("B-72").key }
}

test "every letter in Unicode is the same in capitals, in lower case and with its accents apart" {
  for letter in samples.chars_with("Cased") {
    word = "{letter}"
    titled = "{unicode.title_char(letter)}"
    simple = unicode.lower_simple(word)
    for other in [unicode.upper(word), unicode.lower(word), titled, simple, unicode.nfd(word)] {
      expect Name(other).key == Name(word).key
    }
  }
}

// Upper and lower teeth are told apart in this way, and NFKC would make them one joint.
test "raised, lowered and plain digits stay apart" {
  expect Set.of(["M1", "M¹", "M₁"].map(tooth => Name(tooth).key)).size == 3
}
