// The model's judge. It's told what each line means, and keeps the layers of all joints in one
// list. It knows things by number, so it never has to match one spelling with another.
import ./charts { Answer, Chart, Substance }
import ./entries { Place, Work }
import ./remarks { Remark }

// Each Text in these is a name as its line spelled it, and is only for showing.
pub data Address { place: Place, specimen: Text, joint: Text }
pub data Step { address: Address, work: Work, resin: Text, solvent: Text, declared: Declared }
pub type Declared = lines(List<Int>) | name(resin: Substance, shown: Text)

pub type Meaning = nothing | malformed | register(Address, Remark) | step(Step, Remark)

// A site is a joint that exists. These hold names as the step that made them spelled them.
pub data Site { place: Place, line: Int, specimen: Text, joint: Text }
pub data Layer { place: Place, line: Int, resin: Substance, resin_name: Text, label: Text }

pub data Ledger {
  chart: Chart,
  line: Int = 0,  // The number of the latest line.
  layers: List<Layer> = [],
  sites: List<Site> = [],
  has_registered: Bool = false,
  accepted: Int = 0,
  rejected: Int = 0,
  malformed: Int = 0,
  bad_lines: Set<Int> = Set(),
  warnings: Text = "",
  undeclared_errors: List<Text> = [],
  joint_errors: List<Text> = [],
  name_errors: List<Text> = [],
}

pub fn Ledger.judge(edit self, meaning: Meaning) {
  @line += 1
  match meaning {
    :nothing => {}
    :malformed => {
      @bad_lines.add(@line)
      @malformed += 1
    }
    :register(address, remark) => @register(address, remark)
    :step(step, remark) => @take_step(step, remark)
  }
}

fn Ledger.register(edit self, address: Address, remark: Remark) {
  if @sites.first_where(site => site.place == address.place) is some(site) {
    reason = "this joint already exists, as {site.joint} from line {site.line}"
    @joint_errors.push(@rejection(address, reason))
    return @reject()
  }

  @has_registered = true
  @accept(address, remark, lacks_solvent: false)
}

fn Ledger.take_step(edit self, step: Step, remark: Remark) {
  Step { address, work, resin, solvent, .. } = step
  is_unregistered = @has_registered and not @has_site(address.place)
  if is_unregistered {
    @joint_errors.push(@rejection(address, "this joint isn't registered"))
  }

  declared = @check_declaration(step)
  dissolved = @layers_met(address.place, work, :yes)
  for layer in dissolved {
    if declared is some(lines) and lines.has(layer.line) { continue }

    reason = "{solvent} would dissolve the {layer.resin_name} from line {layer.line}"
    @undeclared_errors.push(@rejection(address, "{reason}, which isn't declared"))
  }

  lost = dissolved.map(layer => layer.line)
  is_as_declared = declared is some(lines) and Set.of(lines) == Set.of(lost)
  if is_unregistered or @is_unknown(address.place, work) or not is_as_declared { return @reject() }

  @accept(address, remark, lacks_solvent: work is :bare_resin(_))
  @layers.retain(layer => not lost.has(layer.line))
  applied = work.resin() else return
  label = resin + if work is :bare_resin(_) { "" } else { " in {solvent}" }
  @layers.push(Layer {
    place: address.place,
    line: @line,
    resin: applied,
    resin_name: resin,
    label,
  })
}

// Returns the declared lines. A name stands for the line of the joint's one layer of that resin. If
// there isn't just one, this files an error and returns none.
fn Ledger.check_declaration(edit self, step: Step) -> List<Int>? {
  match step.declared {
    :lines(lines) => lines
    :name(resin, shown) => {
      lines = @layers
        .filter(layer => layer.place == step.address.place and layer.resin == resin)
        .map(layer => layer.line)
      if lines.size == 1 { return lines }

      reason = "{shown} is declared, but the joint has {too_few_or_many(lines)}"
      @name_errors.push(@rejection(step.address, reason))
      none
    }
  }
}

fn too_few_or_many(lines: [Int]) -> Text {
  if lines.is_empty() { return "no layer of that resin" }
  "more than one layer of that resin, so declare them by their lines: "
    + lines.map(line => "{line}").join(", ")
}

// Whether the work depends on something that the table doesn't say.
fn Ledger.is_unknown(self, place: Place, work: Work) -> Bool {
  (work.resin() is some(resin) and not @chart.resins.has(resin))
    or (work.solvent() is some(solvent) and not @chart.solvents.has(solvent))
    or not @layers_met(place, work, :unsure).is_empty()
}

fn Ledger.rejection(self, address: Address, reason: Str) -> Text {
  "<stdin>:{@line}: rejected: {address.specimen}, {address.joint}: {reason}"
}

fn Ledger.reject(edit self) {
  @bad_lines.add(@line)
  @rejected += 1
}

// Counts the step, makes its joint if that's new, and warns of its comment.
fn Ledger.accept(edit self, address: Address, remark: Remark, lacks_solvent: Bool) {
  @accepted += 1
  Address { place, specimen, joint } = address
  if not @has_site(place) { @sites.push(Site { place, line: @line, specimen, joint }) }

  if remark.resins.any(resin => @chart.resins.has(resin))
      or remark.washes.any(solvent => @chart.solvents.has(solvent))
      or (lacks_solvent and remark.carriers.any(solvent => @chart.solvents.has(solvent))) {
    @warnings.add("<stdin>:{@line}: warning: ")
    @warnings.add("the comment may hide a solvent or a step, and isn't checked\n")
  }
}

fn Ledger.has_site(self, place: Place) -> Bool { @sites.any(site => site.place == place) }

// The layers on the joint for which the table gives this answer.
pub fn Ledger.layers_met(self, place: Place, work: Work, answer: Answer) -> List<Layer> {
  solvent = work.solvent() else return []
  if not @chart.solvents.has(solvent) { return [] }
  @layers.filter(layer => layer.place == place and @chart.answers[layer.resin][solvent] == answer)
}

pub fn Ledger.layer_lines(self) -> List<Int> { @layers.map(layer => layer.line) }

// The joints of each specimen, in the report's order.
pub fn Ledger.sections(self) -> List<List<Site>> {
  var specimens = List<Int>()
  for site in @sites { specimens.push_unique(site.place.specimen) }
  specimens.map(specimen => @sites.filter(site => site.place.specimen == specimen))
}
