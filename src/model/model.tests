// A slow, plain model of the spec, which shares no code with the program. It keeps the layers of
// all joints in one list, and writes out the table and the log that the program is then given.
// It knows things by number, so it never has to match one spelling with another.
import ./charts { Answer, Answers, Chart, Substance, resin_names, solvent_names }
import ./entries { Entry, Flaw, Mistake, NamedStep, Place, Registration, Slip, Work }
import ./pen { Pen, Spelling }
import ./remarks { Remark }

// The names in each list are different, though barely so.
const specimen_names: List<Text> = ["#ık'-204", "ık'204"]
const joint_names: List<Text> = ["meckel's côte", "meckel's cote"]

// The names and words of one step.
data Draft {
  specimen: Spelling,
  joint: Spelling,
  resin: Spelling,
  solvent: Spelling,
  words: List<Text>,
}

// These hold names as the step that made them spelled them.
pub data Layer { place: Place, line: Int, resin: Substance, resin_name: Text, label: Text }
pub data Site { place: Place, line: Int, specimen: Text, joint: Text }

pub type Model {
  pub readonly chart: Chart,
  pen: Pen,
  pub readonly layers: List<Layer> = [],
  pub readonly sites: List<Site> = [],
  registered: List<Place> = [],
  pub readonly accepted: Int = 0,
  pub readonly rejected: Int = 0,
  pub readonly malformed: Int = 0,
  log: List<List<u8>> = [],
  last_remark: Remark = Remark {},
  pub readonly warnings: Text = "",
  pub readonly bad_lines: Set<Int> = Set(),
  pub readonly undeclared_errors: List<Text> = [],
  pub readonly joint_errors: List<Text> = [],
  pub readonly name_errors: List<Text> = [],
}

// A sound log leaves out each line that would have had an error.
pub fn Model.new(
  answers: Answers,
  entries: [Entry],
  registrations: [Registration],
  seed: u64,
  is_sound: Bool = false,
) -> Model {
  var writer = Pen(seed)
  chart = Chart(answers, edit writer)
  var model = Model { chart, pen: writer }
  for index in 0..=entries.size {
    for Registration { after, place, flaw } in registrations {
      if Int(after) % (entries.size + 1) != index { continue }

      model.attempt(is_sound, (edit next) => next.register(next.next_line(), place, flaw))
    }

    entry = entries.get(index) else break
    model.attempt(is_sound, (edit next) => match entry {
      :step(place, work, slip) => next.declare_lines(next.next_line(), place, work, slip)
      :named(step) => next.declare_name(next.next_line(), step)
      :spoiled(place, work, mistake) => next.spoil_step(next.next_line(), place, work, mistake)
      :comment => next.write([])
    })
  }

  model
}

fn Model.attempt(edit self, is_sound: Bool, add_line: fn(edit Model)) {
  before = copy self
  add_line(edit self)
  if is_sound and not @bad_lines.is_empty() { self = before }
}

fn Model.next_line(self) -> Int { @log.size + 1 }

fn Model.write(edit self, words: [Text]) {
  @last_remark = Remark(edit @pen)
  has_comment = not @last_remark.text.is_empty() or @pen.below(4) == 0
  comment: Text? = if has_comment { @pen.pick(["#", "###"]) + @last_remark.text } else { none }
  @log.push(@pen.line_with(words, comment).into_bytes())
}

// Counts the step that was just written, and warns of its comment.
fn Model.accept(edit self, lacks_solvent: Bool) {
  @accepted += 1
  Remark { resins, washes, carriers, .. } = @last_remark
  if resins.any(resin => @chart.resins.has(resin))
      or washes.any(solvent => @chart.solvents.has(solvent))
      or (lacks_solvent and carriers.any(solvent => @chart.solvents.has(solvent))) {
    @warnings.add("<stdin>:{@log.size}: warning: ")
    @warnings.add("the comment may hide a solvent or a step, and isn't checked\n")
  }
}

fn Model.draft(edit self, place: Place, work: Work, declared: [Int]) -> Draft {
  specimen = @pen.name(specimen_names[place.specimen])
  joint = @pen.name(joint_names[place.joint])
  resin = @pen.name(resin_names[work.resin() else 0])
  solvent = @pen.name(solvent_names[work.solvent() else 0])
  var words: List<Text> = [specimen.typed, joint.typed]
  words.append(match work {
    :bare_resin(_) => [@pen.keyword("apply"), resin.typed]
    :solution(_, _) => [@pen.keyword("apply"), resin.typed, @pen.keyword("in"), solvent.typed]
    :wash(_) => [@pen.keyword("wash"), @pen.keyword("with"), solvent.typed]
  })

  if not declared.is_empty() {
    words.append([@pen.keyword("dissolving"), @pen.numbers(declared)])
  }

  Draft { specimen, joint, resin, solvent, words }
}

// The layers on the joint for which the table gives this answer.
fn Model.layers_met(self, place: Place, work: Work, answer: Answer) -> List<Layer> {
  solvent = work.solvent() else return []
  if not @chart.solvents.has(solvent) { return [] }
  @layers.filter(layer => layer.place == place and @chart.answers[layer.resin][solvent] == answer)
}

fn Model.oldest_dissolved(self, place: Place, work: Work) -> Substance? {
  @layers_met(place, work, :yes).first()?.resin
}

fn Model.spoil_step(edit self, line: Int, place: Place, work: Work, mistake: Mistake) {
  lost = @layers_met(place, work, :yes).map(layer => layer.line)
  var words = @draft(place, work, lost).words
  match mistake {
    :blot(_) => {}
    :cut_short => {
      // The first four words of a solution are a sound step, so it isn't cut there.
      sizes: List<Int> = match work {
        :bare_resin(_) => [1, 2, 3]
        :solution(_, _) => [1, 2, 3, 5]
        :wash(_) => [1, 2, 3, 4]
      }

      words.truncate(sizes[@pen.below(sizes.size)])
    }
    :no_verb => words.remove(2)
    :no_keyword => if work is :wash(_) { words[3] = "in" } else { words.insert(4, "with") }
    :bad_declaration => {
      // On its own, a word with more than digits would be a name.
      word = @pen.pick(["0", "-1", "+1", "1.5", "1;2", "all", "99999999999999999999"])
      if lost.is_empty() {
        words.push("dissolving")
        if not word.bytes.all(byte => byte.is_digit()) { words.push("1") }
      }

      words.push(word)
    }
    :name_not_alone => {
      name = @pen.name(resin_names[@oldest_dissolved(place, work) else 0]).typed
      var ending: List<Text> = [name]
      ending.insert(@pen.below(2), @pen.pick([name, "paraloid", "{lost.first() else 1}", ","]))
      words = @draft(place, work, []).words + ["dissolving"] + ending
    }
  }

  if mistake is :blot(blot) { @log.push(@pen.blotted(words, blot)) } else { @write(words) }
  @bad_lines.add(line)
  @malformed += 1
}

fn Model.register(edit self, line: Int, place: Place, flaw: Flaw?) {
  specimen = @pen.name(specimen_names[place.specimen])
  joint = @pen.name(joint_names[place.joint])
  words: List<Text> = [specimen.typed, joint.typed, @pen.keyword("register")]
  match flaw {
    none => @write(words)
    some(:blot(blot)) => @log.push(@pen.blotted(words, blot))
    some(:declares) => @write(words + ["dissolving", "1"])
    some(:names_solvent) => @write(words + [@pen.pick(["in", "with"]), "weißgeist"])
  }

  if flaw is not none {
    @bad_lines.add(line)
    @malformed += 1
  } else if @sites.first_where(site => site.place == place) is some(site) {
    @joint_errors.push(
      "<stdin>:{line}: rejected: {specimen.shown}, {joint.shown}: this joint already exists, "
        + "as {site.joint} from line {site.line}"
    )
    @bad_lines.add(line)
    @rejected += 1
  } else {
    @sites.push(Site { place, line, specimen: specimen.shown, joint: joint.shown })
    @registered.push(place)
    @accept(lacks_solvent: false)
  }
}

fn Model.declare_lines(edit self, line: Int, place: Place, work: Work, slip: Slip?) {
  declared = with_slip(@layers_met(place, work, :yes).map(layer => layer.line), slip)
  @take_step(line, place, work, @draft(place, work, declared), declared)
}

// The step is checked as if it had given the line of the joint's one layer of that resin.
fn Model.declare_name(edit self, line: Int, step: NamedStep) {
  NamedStep { place, work, resin } = step
  var draft = @draft(place, work, [])
  named =
    resin else @oldest_dissolved(place, work) else return @take_step(line, place, work, draft, [])
  name = @pen.name(resin_names[named])
  draft.words.append([@pen.keyword("dissolving"), name.typed])

  lines =
    @layers.filter(layer => layer.place == place and layer.resin == named).map(layer => layer.line)
  if lines.size == 1 { return @take_step(line, place, work, draft, lines) }

  problem = if lines.is_empty() {
    "no layer of that resin"
  } else {
    "more than one layer of that resin, so declare them by their lines: "
      + lines.map(each => "{each}").join(", ")
  }

  @name_errors.push(
    "<stdin>:{line}: rejected: {draft.specimen.shown}, {draft.joint.shown}: {name.shown} is "
      + "declared, but the joint has {problem}"
  )
  @take_step(line, place, work, draft, [], has_bad_name: true)
}

fn Model.take_step(
  edit self,
  line: Int,
  place: Place,
  work: Work,
  draft: Draft,
  declared: [Int],
  has_bad_name: Bool = false,
) {
  dissolved = @layers_met(place, work, :yes)
  lost = dissolved.map(layer => layer.line)
  Draft { specimen, joint, resin, solvent, words } = draft
  @write(words)

  is_new = not @sites.any(site => site.place == place)
  is_unregistered = is_new and not @registered.is_empty()
  if is_unregistered {
    @joint_errors.push(
      "<stdin>:{line}: rejected: {specimen.shown}, {joint.shown}: this joint isn't registered"
    )
  }

  for layer in dissolved {
    if not declared.has(layer.line) {
      @undeclared_errors.push(
        "<stdin>:{line}: rejected: {specimen.shown}, {joint.shown}: {solvent.shown} would "
          + "dissolve the {layer.resin_name} from line {layer.line}, which isn't declared"
      )
    }
  }

  is_unknown = (work.resin() is some(r) and not @chart.resins.has(r))
    or (work.solvent() is some(v) and not @chart.solvents.has(v))
    or not @layers_met(place, work, :unsure).is_empty()
  if is_unregistered or is_unknown or has_bad_name or Set.of(declared) != Set.of(lost) {
    @bad_lines.add(line)
    @rejected += 1
    return
  }

  @accept(lacks_solvent: work is :bare_resin(_))
  if is_new {
    @sites.push(Site { place, line, specimen: specimen.shown, joint: joint.shown })
  }

  @layers.retain(layer => not lost.has(layer.line))
  if work.resin() is some(r) {
    label = resin.shown + if work is :bare_resin(_) { "" } else { " in {solvent.shown}" }
    @layers.push(Layer { place, line, resin: r, resin_name: resin.shown, label })
  }
}

fn with_slip(lines: [Int], slip: Slip?) -> List<Int> {
  match slip {
    none => copy lines
    some(:forgets_oldest) => copy lines.last_items(max(lines.size - 1, 0))
    some(:forgets_all) => []
    some(:adds(index)) => lines + [Int(index) + 1]
  }
}

pub fn Model.table_file(edit self) -> List<u8> { @chart.file(edit @pen) }

pub fn Model.log_file(edit self) -> List<u8> { @pen.file(@log) }

// The log with comments and blank lines added, and the number that each of its lines then has.
pub fn Model.padded_log_file(edit self) -> (List<u8>, List<Int>) {
  var padded = List<List<u8>>(), numbers = List<Int>()
  for line in @log {
    while @pen.below(3) == 0 { padded.push(@pen.line([]).into_bytes()) }
    padded.push(line)
    numbers.push(padded.size)
  }

  (@pen.file(padded), numbers)
}

// The joints of each specimen, in the report's order.
pub fn Model.sections(self) -> List<List<Site>> {
  var specimens = List<Int>()
  for site in @sites { specimens.push_unique(site.place.specimen) }
  specimens.map(specimen => @sites.filter(site => site.place.specimen == specimen))
}

// Most of the layers, in any order and with repeats, and now and then a line that may have none.
pub fn Model.draw_request(edit self) -> List<Int> {
  var lines = List<Int>()
  for line in @layer_lines() {
    for _ in 0..[0, 1, 1, 1, 1, 2][@pen.below(6)] { lines.insert(@pen.below(lines.size + 1), line) }
  }

  if lines.is_empty() or @pen.below(8) == 0 { lines.push(1 + @pen.below(@next_line())) }
  lines
}

pub fn Model.layer_lines(self) -> List<Int> { @layers.map(layer => layer.line) }
