import ./samples

fn reason(line: [u8]) -> Text {
  _ = split(line) catch e { return e.reason }
  "no mistake"
}

test "any space separates words, except inside quotes" {
  expect split("  T-1\tjaw\u{a0}apply \"Paraloid B-72\" ")
    == ["T-1", "jaw", "apply", "Paraloid B-72"]
  expect split(each("", " \t ")).is_empty()
}

test "a # that stands apart starts a comment" {
  expect split(each("#", "# a 5\" crack", "### Monday")).is_empty()
  expect split("T-1 jaw # loose") == ["T-1", "jaw"]
  expect split("USNM#12 \"# 3\"") == ["USNM#12", "# 3"]
}

test "a name that starts with # isn't skipped as a comment" {
  expect reason("#12 jaw apply epoxy")
    == "put a space after # to start a comment, or put #12 in quotes"
}

test "quotes have to surround a whole word" {
  expect reason("\"left jaw") == "a quote isn't closed"
  expect reason("left\"jaw\"") == "there's a quote inside the word left\"jaw\""
  expect reason("\"left\"jaw") == "expected a space after \"left\""
}

test "no quotation mark in Unicode starts a word, unless it's inside straight double quotes" {
  for mark in samples.chars_with("Quotation_Mark").filter(char => char != '"') {
    expect split("T-1 {mark}jaw{mark}") fails Malformed { .. }
    expect split("\"{mark}jaw\" jaw{mark}") == ["{mark}jaw", "jaw{mark}"]
  }
}

test "an apostrophe may start a word, unless it's also a quotation mark" {
  mark = each("`\u{b4}\u{2b9}\u{2bb}\u{2bc}\u{2bd}\u{55a}\u{2032}\u{2035}\u{a78c}".char_list())
  expect split("{mark}jaw") == ["{mark}jaw"]
}

test "no invisible character in Unicode changes the word or the comment that it comes before" {
  for hidden in samples.chars_with("Default_Ignorable_Code_Point") {
    if hidden.is_unsafe_to_print() { continue }  // These are refused wherever they are.

    expect split("{hidden}\"T 1\" {hidden} {hidden}jaw {hidden}# loose") == ["T 1", "jaw"]
    expect split("{hidden}#12") fails Malformed { .. }
    expect split("{hidden}'jaw'") fails Malformed { .. }
  }
}

test "a line has to be printable text, even in its comment" {
  expect reason([0xff]) == "the line isn't UTF-8"
  expect reason("T-1\u{1b}[2J") == "the line has the control character U+001B"
  expect reason("# Monday\rT-1 jaw apply epoxy") == "the line has the control character U+000D"
}
