// The model's table of solvents and resins, and the sound and damaged files that it's written as.
import ./pen { Blot, Pen, Spelling }

// The names in each list are different, though some are barely so, and some are also keywords.
pub const resin_names: List<Text> = ["paraloid b-72'", "paraloid b72'", "in", "paraloid"]

pub const solvent_names: List<Text> = [
  "white spirit", "2,2'-oxydiéthanol", "weißgeist", "dissolving",
]

pub type Substance = Int where 0 <= it <= 3
pub type Answer = yes | no | unsure
pub type Answers = [[Answer; 4]; 4]

// Only the listed resins and solvents are in the table, and in that order. The heading has a
// spelling for each of those solvents.
pub data Chart { answers: Answers, resins: List<Int>, solvents: List<Int>, heading: List<Spelling> }

pub type Damage =
  | no_heading
  | repeated_column
  | blotted_heading(Blot)
  | repeated_row
  | short_row
  | bad_answer
  | blotted_row(Blot)

pub fn Chart.new(answers: Answers, edit pen: Pen, at_least: Int = 0) -> Chart {
  resins = some_substances(edit pen, at_least)
  solvents = some_substances(edit pen, at_least)
  heading = solvents.map(solvent => pen.name(solvent_names[solvent]))
  Chart { answers, resins, solvents, heading }
}

// Most tables are nearly full, or few steps would be accepted.
fn some_substances(edit pen: Pen, at_least: Int) -> List<Int> {
  count = [0, 1, 2, 3, 3, 3, 3, 4, 4, 4, 4, 4][pen.below(12)]
  var chosen = List<Int>()
  while chosen.size < max(count, at_least) { chosen.push_unique(pen.below(4)) }
  chosen
}

pub fn Chart.columns(self) -> List<Int> { List.filled_by(@solvents.size, column => column) }

pub fn Chart.answer(self, resin: Substance, column: Int) -> Answer {
  @answers[resin][@solvents[column]]
}

table cell(answer: Answer) -> Str {
  :yes    => "yes"
  :no     => "no"
  :unsure => "?"
}

fn Chart.row(self, resin: Int, edit pen: Pen) -> List<Text> {
  [pen.name(resin_names[resin]).typed]
    + @solvents.map(solvent => pen.keyword(cell(@answers[resin][solvent])))
}

// The words of the heading, and then those of each row.
fn Chart.words(self, edit pen: Pen) -> List<List<Text>> {
  heading = [pen.keyword("resin")] + @heading.map(solvent => solvent.typed)
  [heading] + @resins.map(resin => @row(resin, edit pen))
}

fn add_blank_lines(edit lines: List<List<u8>>, edit pen: Pen) {
  while pen.below(3) == 0 { lines.push(pen.line([]).into_bytes()) }
}

pub fn Chart.file(self, edit pen: Pen) -> List<u8> {
  var lines = List<List<u8>>()
  for words in @words(edit pen) {
    add_blank_lines(edit lines, edit pen)
    lines.push(pen.line(words).into_bytes())
  }

  pen.file(lines)
}

// Returns the file, and the number of its first bad line. The chart needs a row and a column.
pub fn Chart.damaged_file(self, damage: Damage, edit pen: Pen) -> (List<u8>, Int) {
  var all = @words(edit pen), bad = 1 + pen.below(@resins.size), blot: Blot? = none
  column = pen.below(@solvents.size)
  match damage {
    :no_heading => {
      all.remove(0)
      bad = 0
    }
    // One more word in the heading would only be one more solvent, unless it's a repeat.
    :repeated_column | :blotted_heading(:extra_word) => {
      all[0].push(pen.name(solvent_names[@solvents[column]]).typed)
      bad = 0
    }
    :blotted_heading(kind) => (bad, blot) = (0, kind)
    :repeated_row => {
      all.insert(bad + 1, @row(@resins[pen.below(bad)], edit pen))
      bad += 1
    }
    :short_row => all[bad].remove(column + 1)
    :bad_answer => all[bad][column + 1] = pen.pick(["n", "not", "no?", "yes,", "-", "\"\"", "??"])
    :blotted_row(kind) => blot = kind
  }

  var lines = List<List<u8>>(), bad_line = 0
  for index, words in all {
    add_blank_lines(edit lines, edit pen)
    lines.push(
      if index == bad and blot is some(kind) {
        pen.blotted(words, kind)
      } else {
        pen.line(words).into_bytes()
      }
    )
    if index == bad { bad_line = lines.size }
  }

  (pen.file(lines), bad_line)
}
