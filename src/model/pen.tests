// Writes names, lines and files in all the ways that README.md and NOTES.md say mean the same. It
// uses neither the program's code nor the unicode package.
import random

pub type Pen { rng: random.Rng }

// A name as it's typed in a file, and as the program should show it.
pub data Spelling { typed: Text, shown: Text }

// Mistakes that spoil a line of either file.
pub type Blot =
  | open_quote
  | inner_quote
  | joined_quote
  | other_quotes
  | bare_hash
  | blank_name
  | extra_word
  | control_character
  | not_utf8

// These are the ones that README.md lists.
pub const apostrophes: List<Text> = [
  "'",
  "`",
  "\u{b4}",
  "\u{2b9}",
  "\u{2bb}",
  "\u{2bc}",
  "\u{2bd}",
  "\u{55a}",
  "\u{2018}",
  "\u{2019}",
  "\u{201b}",
  "\u{2032}",
  "\u{2035}",
  "\u{a78c}",
  "\u{ff07}",
]

pub fn Pen.new(seed: u64) -> Pen { Pen { rng: random.new(seed) } }

pub fn Pen.below(edit self, count: Int) -> Int { @rng.below(count) }

pub fn Pen.pick(edit self, choices: [Str]) -> Text { choices[@below(choices.size)] }

// The name is given in lower case.
pub fn Pen.name(edit self, name: Str) -> Spelling {
  var typed = "", shown = ""
  for char in name.chars {
    letter = @letter(char)
    invisible = @invisible()
    typed.add((if char == ' ' { @space() } else { letter }) + invisible)
    shown.add(letter + invisible)
  }

  if name.has(' ') or name.starts_with("#") or @below(3) == 0 {
    typed = "\"{@margin()}{typed}{@margin()}\""
  }

  Spelling { typed, shown }
}

fn Pen.letter(edit self, char: Char) -> Text {
  match char {
    'é' => @pick(["é", "É", "e\u{301}", "E\u{301}"])
    'ô' => @pick(["ô", "Ô", "o\u{302}", "O\u{302}"])
    'i' => @pick(["i", "I", "İ", "I\u{307}"])
    'ı' => @pick(["ı", "I"])
    'ß' => @pick(["ß", "SS"])
    '-' => @pick(["-", "-", "\u{2010}", "\u{2011}", "\u{2013}", "\u{2014}", "\u{2212}"])
    '\'' => apostrophes[@below(apostrophes.size)]
    else => @keyword("{char}")
  }
}

pub fn Pen.keyword(edit self, word: Str) -> Text { @pick([word, word.upper_ascii()]) }

pub fn Pen.space(edit self) -> Text { @pick([" ", " ", "   ", "\t", "\u{a0}", " \u{3000}"]) }

// This is usually empty.
fn Pen.invisible(edit self) -> Text {
  if @below(12) == 0 { @pick(["\u{200b}", "\u{ad}", "\u{feff}"]) } else { "" }
}

fn Pen.margin(edit self) -> Text { @pick(["", "", " ", "\t "]) }

// Writes the numbers in either order, and repeats some.
pub fn Pen.numbers(edit self, numbers: [Int]) -> Text {
  var text = ""
  for number in if @below(2) == 0 { copy numbers } else { numbers.reversed() } {
    for _ in 0..=@below(2) {
      if not text.is_empty() { text.add(@pick([", ", ",", " ", " , "])) }
      text.add("{number}")
    }
  }

  text
}

// Most comments would change the line's meaning if they were read as a part of it.
pub fn Pen.line(edit self, words: [Text]) -> Text {
  if @below(2) == 0 { return @line_with(words, none) }
  comments = ["#", "# dissolving 1, 2, 3", "### in \"white spirit\"", "#\tno", "# a 5\" crack"]
  @line_with(words, @pick(comments))
}

pub fn Pen.line_with(edit self, words: [Text], comment: Text?) -> Text {
  var line = @invisible() + @margin()
  for index, word in words {
    if index > 0 { line.add(@space()) }
    line.add(@invisible() + word)
  }

  ending = comment else return line + @margin()
  if not words.is_empty() { line.add(@space()) }
  line + @invisible() + ending
}

// Writes a line that would be sound without the blot. Its first word is a name.
pub fn Pen.blotted(edit self, sound: [Text], blot: Blot) -> List<u8> {
  var words = copy sound, ending = List<u8>()
  at = @below(words.size)
  match blot {
    :open_quote => return (words.join(" ") + @pick([" \"", " \"# loose"])).into_bytes()
    :inner_quote => words[at] = "x{words[at]}\""
    :joined_quote => words[at] = "\"x\"{words[at]}"
    :other_quotes => words[at] =
      @pick(["\u{201c}x\u{201d}", "\u{2018}x\u{2019}", "\u{201e}x\u{201c}", "«x»", "'x'"])
    :bare_hash => words.insert([0, at, words.size][@below(3)], "#12")
    :blank_name => words[0] = @pick(["\"\"", "\" \"", "\u{200b}"])
    :extra_word => words.push(@pick(["0", "in", "weißgeist"]))
    :control_character =>
      ending = (" # " + @pick(["\u{0}", "\u{1b}", "\u{85}", "\u{202e}", "\rx"])).into_bytes()
    :not_utf8 => ending = concat([" # c", [0xf4], "te"])
  }

  @line(words).into_bytes() + ending
}

pub fn Pen.file(edit self, lines: [List<u8>]) -> List<u8> {
  var file = @pick(["", "\u{feff}"]).into_bytes()
  for index, line in lines {
    file.extend(line)
    if index < lines.size - 1 or @below(2) == 0 { file.extend(@pick(["\n", "\r\n"])) }
  }

  file
}
