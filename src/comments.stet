// Looks for work that a step's comment may hide. Nobody can know what a comment means, so this only
// ever leads to a warning.
import ./names { Name }
import ./solubility { Table }
import ./steps { Step }

// A comment is prose, so a word ends at punctuation too, and its quotes needn't come in pairs.
const word_ends = ascii_set(" \",.;:!?()")

pub fn may_hide_work(step: Step, grid: Table) -> Bool {
  if step.comment.is_empty() { return false }

  // In the form of a key, the comment can be compared with the table's keys as it stands.
  text = names.key_of(step.comment)
  var rest = text[..]
  while not begins_with_work(rest, step, grid) {
    (_, some(next)) = rest.cut_in(word_ends) else return false
    rest = next
  }

  true
}

fn begins_with_work(text: Str, step: Step, grid: Table) -> Bool {
  if after_keyword(text, "apply") is some(rest) { return begins_with_any(rest, grid.resins) }

  if after_keyword(text, "wash") is some(next) and after_keyword(next, "with") is some(rest) {
    return begins_with_any(rest, grid.solvents)
  }

  step.action is :apply(_, none)
    and after_keyword(text, "in") is some(rest)
    and begins_with_any(rest, grid.solvents)
}

// A log takes a keyword in quotes too.
fn after_keyword(text: Str, keyword: Str) -> Str? {
  rest = try text.trim_prefix("\"").strip_prefix(keyword)
  rest.trim_prefix("\"").strip_prefix(" ")
}

// Every name is tried, since there's no one word to look up. A bare name may have spaces and
// punctuation in it, as `white spirit` and `1,4-dioxane` do, so only the name says where it ends.
fn begins_with_any(text: Str, substances: [Name]) -> Bool {
  substances.any(substance => begins_with_name(text, substance.key))
}

// A name in quotes has to fill them. Without a closing quote, it's read as a bare one.
fn begins_with_name(text: Str, key: Str) -> Bool {
  rest = text.trim_prefix("\"").trim_start().strip_prefix(key) else return false
  if text.starts_with("\"") and rest.cut('"') is (extra, some(_)) { return extra.is_blank() }

  rest.is_empty() or word_ends.has(rest[0])
}
