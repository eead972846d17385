// Splits a line into words. The log and the table share this syntax.
import unicode

// A line that can't be understood. The reason is written for the person who has to mend it.
pub data Malformed { reason: Text }

// The comment begins at its #, and is empty if the line has none.
pub data Line { words: List<Text>, comment: Text }

// Returns the words before any comment.
pub fn split(line: [u8]) -> List<Text> { split_with_comment(line).words }

// A word in double quotes may hold spaces.
pub fn split_with_comment(line: [u8]) -> Line {
  // Only a blank line or a comment has no words.
  claim if succeeds and result.words.is_empty() {
    line.utf8() is some(text)
      and (skip_blanks(text).is_empty() or skip_blanks(text).starts_with("#"))
  }

  var words = List<Text>(), rest = skip_blanks(printable_text(line))
  while not rest.is_empty() and not starts_comment(rest) {
    invariant if words.is_empty() { line.utf8() is some(text) and rest == skip_blanks(text) }

    (word, after) = if rest.strip_prefix("\"") is some(inside) {
      cut_quoted(inside)
    } else {
      cut_bare(rest)
    }

    words.push(word)
    rest = skip_blanks(after)
  }

  Line { words, comment: rest }
}

// This covers comments too. Otherwise, in a file whose lines end in a lone CR, one comment would
// swallow every step after it.
fn printable_text(line: [u8]) -> Str {
  text = line.utf8() else fail Malformed { reason: "the line isn't UTF-8" }
  for char in text.chars {
    if char != '\t' and char.is_unsafe_to_print() {
      fail Malformed {
        reason: "the line has the control character U+{Int(char).hex(4).upper_ascii()}",
      }
    }
  }

  text
}

// Invisible characters are skipped too, or one could hide the # or the quote that starts a word.
fn skip_blanks(text: Str) -> Str {
  // Nothing that a reader could see is skipped.
  claim text.bytes.ends_with(result)
  claim every at in 0..text.size - result.size {
    if text.bytes.decode_char(at) is some((char, _)) {
      char.is_space() or unicode.is_default_ignorable(char)
    }
  }

  (_, rest) =
    unicode.split_prefix_where(text, char => char.is_space() or unicode.is_default_ignorable(char))
  rest
}

// A comment's # has to stand apart, so that a step on specimen #12 isn't skipped as a comment.
fn starts_comment(text: Str) -> Bool {
  (first, _) = unicode.split_prefix_where(text, char => not char.is_space())
  text.starts_with("#") and first.bytes.all(byte => byte == '#')
}

fn cut_bare(text: Str) -> (Str, Str) {
  (word, after) = unicode.split_prefix_where(text, char => not char.is_space())
  if word.starts_with("#") {
    fail Malformed { reason: "put a space after # to start a comment, or put {word} in quotes" }
  }

  if word.has('"') {
    fail Malformed { reason: "there's a quote inside the word {word}" }
  }

  // Taken as a part of the name, these quotes would make a new joint that has no layers.
  if word.chars.first() is some(first) and is_quotation_mark(first) {
    fail Malformed {
      reason: "put a name in straight double quotes, as {word} starts with another kind",
    }
  }

  (word, after)
}

// The first and last code point of each range.
const quotation_marks: List<Int> =
  unicode.property_ranges("Quotation_Mark") else panic("Unicode has this property")

fn is_quotation_mark(char: Char) -> Bool {
  quotation_marks.chunks(2).any(range => range[0] <= Int(char) <= range[1])
}

// The text begins just after the opening quote.
fn cut_quoted(text: Str) -> (Str, Str) {
  (word, some(after)) = text.cut('"') else fail Malformed { reason: "a quote isn't closed" }
  (attached, _) = unicode.split_prefix_where(after, char => not char.is_space())
  if not attached.is_empty() {
    fail Malformed { reason: "expected a space after \"{word}\"" }
  }

  (word, after)
}
