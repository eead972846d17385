// A slow, plain model of the spec, which shares no code with the program. It keeps the layers of
// all joints in one list, and writes out the table and the log that the program is then given.

type Answer = yes | no | unsure

// The table has resins and solvents 0 to 2, so number 3 is missing from it.
type Substance = Int where 0 <= it <= 3
pub type Answers = [[Answer; 3]; 3]

// How a step's declarations differ from what it dissolves. Random lines would seldom be right.
type Slip = forgets_oldest | forgets_all | adds(u8)

type Work =
  | coat(resin: Substance)
  | solution(resin: Substance, solvent: Substance)
  | wash(solvent: Substance)

data Place { is_second_specimen: Bool, is_second_joint: Bool }
pub type Entry = step(Place, Work, Slip?) | comment | nonsense

data Coat { place: Place, line: Int, resin: Substance, label: Text }

pub type Model {
  answers: Answers,
  coats: List<Coat> = [],
  places: List<Place> = [],
  accepted: Int = 0,
  rejected: Int = 0,
  malformed: Int = 0,
  pub readonly log: List<Text> = [],
  pub readonly bad_lines: Set<Int> = Set(),
  pub readonly undeclared_errors: List<Text> = [],
}

pub fn Model.new(answers: Answers, entries: [Entry]) -> Model {
  var model = Model { answers }
  for index, entry in entries {
    match entry {
      :step(place, work, slip) => model.take_step(index + 1, place, work, slip)
      :comment => model.log.push("# S0 J0 wash with V0")
      :nonsense => {
        model.log.push("S0 J0 apply R0 in")
        model.bad_lines.add(index + 1)
        model.malformed += 1
      }
    }
  }

  model
}

fn Place.specimen(self) -> Str {
  if @is_second_specimen { "S1" } else { "S0" }
}

fn Place.joint(self) -> Str {
  if @is_second_joint { "J1" } else { "J0" }
}

fn Model.take_step(edit self, line: Int, place: Place, work: Work, slip: Slip?) {
  (resin, solvent, label): (Substance?, Substance?, Text) = match work {
    :coat(r) => (r, none, "R{r}")
    :solution(r, v) => (r, v, "R{r} in V{v}")
    :wash(v) => (none, v, "V{v}")
  }

  here = @coats.filter(coat => coat.place == place)
  dissolved = here.filter(coat => @says(solvent, coat, :yes))
  lost = dissolved.map(coat => coat.line)
  declared = with_slip(lost, slip)

  verb = if resin is none { "wash with" } else { "apply" }
  clause = if declared.is_empty() {
    ""
  } else {
    " dissolving " + declared.map(n => "{n}").join(", ")
  }

  @log.push("{place.specimen()} {place.joint()} {verb} {label}{clause}")

  for coat in dissolved {
    if solvent is some(v) and not declared.has(coat.line) {
      @undeclared_errors.push(
        "<stdin>:{line}: rejected: {place.specimen()}, {place.joint()}: "
          + "V{v} would dissolve the R{coat.resin} from line {coat.line}, which isn't declared"
      )
    }
  }

  is_unknown = resin == 3 or solvent == 3 or here.any(coat => @says(solvent, coat, :unsure))
  if is_unknown or Set.of(declared) != Set.of(lost) {
    @bad_lines.add(line)
    @rejected += 1
    return
  }

  @accepted += 1
  @places.push_unique(place)
  @coats.retain(coat => not lost.has(coat.line))
  if resin is some(r) { @coats.push(Coat { place, line, resin: r, label }) }
}

fn Model.says(self, solvent: Substance?, coat: Coat, answer: Answer) -> Bool {
  solvent is some(v) and v < 3 and @answers[coat.resin][v] == answer
}

fn with_slip(lines: [Int], slip: Slip?) -> List<Int> {
  match slip {
    none => copy lines
    some(:forgets_oldest) => copy lines.last_items(max(lines.size - 1, 0))
    some(:forgets_all) => []
    some(:adds(index)) => lines + [Int(index) + 1]
  }
}

table cell(answer: Answer) -> Str {
  :yes    => "yes"
  :no     => "no"
  :unsure => "?"
}

pub fn Model.table_text(self) -> Text {
  var text = "resin V0 V1 V2\n"
  for resin, row in @answers {
    text.add("R{resin} {row.map(answer => cell(answer)).join(" ")}\n")
  }

  text
}

pub fn Model.report(self) -> Text {
  var specimens = List<Text>(), text = ""
  for place in @places { specimens.push_unique(place.specimen()) }
  for specimen in specimens {
    text.add("Specimen {specimen}\n")
    for place in @places.filter(each => each.specimen() == specimen) {
      coats = @coats.filter(coat => coat.place == place).sorted_by(coat => -coat.line)
      status = if coats.is_empty() {
        "no consolidant"
      } else {
        "current consolidant R{coats[0].resin}"
      }

      text.add("  {place.joint()}: {status}\n")
      for coat in coats { text.add("    line {coat.line}: {coat.label}\n") }
    }

    text.add("\n")
  }

  noun = if @accepted == 1 { "step" } else { "steps" }
  text + "{@accepted} {noun} accepted, {@rejected} rejected, {@malformed} malformed\n"
}
