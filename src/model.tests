// A slow, plain model of the spec, which shares no code with the program. It keeps the layers of
// all joints in one list, and writes out the table and the log that the program is then given.
// It knows things by number, so it never has to match one spelling with another.
import ./pen { Pen }

// The names in each list are different, though some are barely so, and some are also keywords.
const specimen_names: List<Text> = ["#h-204", "h204"]
const joint_names: List<Text> = ["left côte", "left cote"]
const resin_names: List<Text> = ["paraloid b-72", "paraloid b72", "in", "paraloid"]
const solvent_names: List<Text> = ["white spirit", "1,2-dichloroéthane", "weißgeist", "dissolving"]

type Answer = yes | no | unsure

// The table has resins and solvents 0 to 2, so number 3 is missing from it.
type Substance = Int where 0 <= it <= 3
pub type Answers = [[Answer; 3]; 3]

// How a step's declarations differ from what it dissolves. Random lines would seldom be right.
type Slip = forgets_oldest | forgets_all | adds(u8)

type Work =
  | coat(resin: Substance)
  | solution(resin: Substance, solvent: Substance)
  | wash(solvent: Substance)

type OneOfTwo = Int where 0 <= it <= 1
data Place { specimen: OneOfTwo, joint: OneOfTwo }
pub type Entry = step(Place, Work, Slip?) | comment | nonsense

// These hold names as the step that made them spelled them.
data Coat { place: Place, line: Int, resin: Substance, resin_name: Text, label: Text }
data Site { place: Place, specimen: Text, joint: Text }

pub type Model {
  answers: Answers,
  pen: Pen,
  coats: List<Coat> = [],
  sites: List<Site> = [],
  accepted: Int = 0,
  rejected: Int = 0,
  malformed: Int = 0,
  log: List<List<u8>> = [],
  pub readonly bad_lines: Set<Int> = Set(),
  pub readonly undeclared_errors: List<Text> = [],
}

pub fn Model.new(answers: Answers, entries: [Entry], seed: u64) -> Model {
  var model = Model { answers, pen: Pen(seed) }
  for index, entry in entries {
    match entry {
      :step(place, work, slip) => model.take_step(index + 1, place, work, slip)
      :comment => model.write([])
      :nonsense => {
        model.write(["S0", "J0", "apply", "R0", "in"])
        model.bad_lines.add(index + 1)
        model.malformed += 1
      }
    }
  }

  model
}

fn Model.write(edit self, words: [Text]) { @log.push(@pen.line(words).into_bytes()) }

fn Model.take_step(edit self, line: Int, place: Place, work: Work, slip: Slip?) {
  (resin, solvent): (Substance?, Substance?) = match work {
    :coat(r) => (r, none)
    :solution(r, v) => (r, v)
    :wash(v) => (none, v)
  }

  here = @coats.filter(coat => coat.place == place)
  dissolved = here.filter(coat => @says(solvent, coat, :yes))
  lost = dissolved.map(coat => coat.line)
  declared = with_slip(lost, slip)

  specimen = @pen.name(specimen_names[place.specimen])
  joint = @pen.name(joint_names[place.joint])
  resin_name = @pen.name(resin_names[resin else 0])
  solvent_name = @pen.name(solvent_names[solvent else 0])
  var words: List<Text> = [specimen.typed, joint.typed]
  words.append(match work {
    :coat(_) => [@pen.keyword("apply"), resin_name.typed]
    :solution(_, _) => [
      @pen.keyword("apply"),
      resin_name.typed,
      @pen.keyword("in"),
      solvent_name.typed,
    ]
    :wash(_) => [@pen.keyword("wash"), @pen.keyword("with"), solvent_name.typed]
  })

  if not declared.is_empty() {
    words.append([@pen.keyword("dissolving"), @pen.numbers(declared)])
  }

  @write(words)

  for coat in dissolved {
    if not declared.has(coat.line) {
      @undeclared_errors.push(
        "<stdin>:{line}: rejected: {specimen.shown}, {joint.shown}: {solvent_name.shown} would "
          + "dissolve the {coat.resin_name} from line {coat.line}, which isn't declared"
      )
    }
  }

  is_unknown = resin == 3 or solvent == 3 or here.any(coat => @says(solvent, coat, :unsure))
  if is_unknown or Set.of(declared) != Set.of(lost) {
    @bad_lines.add(line)
    @rejected += 1
    return
  }

  @accepted += 1
  if not @sites.any(site => site.place == place) {
    @sites.push(Site { place, specimen: specimen.shown, joint: joint.shown })
  }

  @coats.retain(coat => not lost.has(coat.line))
  if resin is some(r) {
    label = resin_name.shown + if solvent is none { "" } else { " in {solvent_name.shown}" }
    @coats.push(Coat { place, line, resin: r, resin_name: resin_name.shown, label })
  }
}

fn Model.says(self, solvent: Substance?, coat: Coat, answer: Answer) -> Bool {
  solvent is some(v) and v < 3 and @answers[coat.resin][v] == answer
}

fn with_slip(lines: [Int], slip: Slip?) -> List<Int> {
  match slip {
    none => copy lines
    some(:forgets_oldest) => copy lines.last_items(max(lines.size - 1, 0))
    some(:forgets_all) => []
    some(:adds(index)) => lines + [Int(index) + 1]
  }
}

table cell(answer: Answer) -> Str {
  :yes    => "yes"
  :no     => "no"
  :unsure => "?"
}

pub fn Model.table_file(edit self) -> List<u8> {
  var heading = [@pen.keyword("resin")] + solvent_names[..3].map(name => @pen.name(name).typed)
  var lines: List<List<u8>> = [@pen.line(heading).into_bytes()]
  for resin, row in copy @answers {
    words = [@pen.name(resin_names[resin]).typed] + row.map(answer => @pen.keyword(cell(answer)))
    lines.push(@pen.line(words).into_bytes())
  }

  @pen.file(lines)
}

pub fn Model.log_file(edit self) -> List<u8> { @pen.file(@log) }

pub fn Model.report(self) -> Text {
  var specimens = List<Int>(), text = ""
  for site in @sites { specimens.push_unique(site.place.specimen) }
  for specimen in specimens {
    sites = @sites.filter(site => site.place.specimen == specimen)
    text.add("Specimen {sites[0].specimen}\n")
    for site in sites {
      coats = @coats.filter(coat => coat.place == site.place).sorted_by(coat => -coat.line)
      status = if coats.is_empty() {
        "no consolidant"
      } else {
        "current consolidant {coats[0].resin_name}"
      }

      text.add("  {site.joint}: {status}\n")
      for coat in coats { text.add("    line {coat.line}: {coat.label}\n") }
    }

    text.add("\n")
  }

  noun = if @accepted == 1 { "step" } else { "steps" }
  text + "{@accepted} {noun} accepted, {@rejected} rejected, {@malformed} malformed\n"
}
