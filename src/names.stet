// The names of specimens, joints, resins and solvents.
import unicode
import ./words { Malformed }

// Two names mean the same thing if their keys are equal. The spelling is only for showing.
pub type Name { pub readonly key: Text, pub readonly spelling: Text }

pub Name is Shown {
  fn text(self) -> Text { @spelling }
}

pub fn Name.new(word: Str) -> Name {
  key = key_of(word)
  if key.is_empty() { fail Malformed { reason: "a name is blank" } }

  Name { key, spelling: single_spaced(word) }
}

// The key ignores capitals and differences that a reader can't see. If those made a new joint, a
// step would be checked against none of the layers that are really there.
pub fn key_of(text: Str) -> Text {
  var visible = ""
  for char in text.chars {
    if not unicode.is_default_ignorable(char) { visible.push_char(char) }
  }

  var plain = ""
  for char in without_capitals(visible).chars { plain.push_char(plain_form(char)) }

  single_spaced(plain)
}

// The name as a word of the log. It's in quotes only if it wouldn't be read as this name otherwise.
// No spelling has a double quote in it, since no word does.
pub fn Name.written(self) -> Text {
  is_read_bare = (words.split(@spelling) is [word] and Name(word).key == @key) catch _ { false }
  if is_read_bare { @spelling } else { "\"{@spelling}\"" }
}

// Turkish pairs ı with I and i with İ, where other languages pair i with I. A log doesn't give its
// language, so all four are one letter. name_key keeps ı, and turns İ into an i and a dot.
fn without_capitals(text: Str) -> Text {
  unicode.nfd(unicode.name_key(text)).replace("ı", "i").replace("i\u{307}", "i")
}

// Editors and keyboards put these in by themselves, and they come along with pasted text.
fn plain_form(char: Char) -> Char {
  match char {
    // The apostrophes, which README.md lists.
    '`' | '\u{b4}' | '\u{2b9}' | '\u{2bb}' | '\u{2bc}' | '\u{2bd}' | '\u{55a}' => '\''
    '\u{2018}' | '\u{2019}' | '\u{201b}' | '\u{2032}' | '\u{2035}' | '\u{a78c}' | '\u{ff07}' => '\''
    '\u{2053}' | '\u{207b}' | '\u{208b}' | '\u{2212}' => '-'  // Dashes that are classed otherwise.
    '\u{2800}' => ' '                                         // The blank of braille.
    else => if unicode.category(char) is :dash_punctuation { '-' } else { char }
  }
}

fn single_spaced(text: Str) -> Text { unicode.words(text).join(" ") }
