// Plans the washes that take the asked layers off, on all of a log's joints.
import ./advice { Removal, Wash }
import ./joints { JointId, Joints }
import ./names { Name }
import ./requests { Request }
import ./rules { Layer }
import ./solubility { Table }

// The washes for each joint that needs any.
pub type Plan = Map<JointId, List<Wash>>

// The asked lines whose layers can't be taken off, in rising order.
pub data NoPlan { refusals: List<Refusal> }
pub data Refusal { line: Text, reasons: Reasons }

// Layers of one resin on one joint share these, or a deep pile would take quadratic time and
// memory.
pub type Reasons = Frozen<List<Text>>

pub fn make(all: Joints, request: Request, grid: Table) -> Plan {
  asked = request.lines
  var plan: Plan = Map(), found = Set<Int>(), stuck = Map<Int, Reasons>()
  for id, joint in all.by_id {
    own = joint.layers.map(layer => layer.line).filter(line => asked.has(line))
    if own.is_empty() { continue }

    found.extend(own)
    Removal { washes, left } = advice.remove(joint.layers, asked, grid)
    add_stuck(edit stuck, left, asked, grid)
    plan[id] = washes
  }

  unmet = asked.keys().filter(line => stuck.has(line) or not found.has(line)).sorted()
  if unmet.is_empty() and request.too_large.is_empty() { return plan }

  absent: Reasons = Frozen.of(["no joint has a layer from that line"])
  fail NoPlan {
    refusals: unmet.map(line => Refusal { line: "{line}", reasons: stuck.get(line) else absent })
      + request.too_large.map(line => Refusal { line, reasons: absent }),
  }
}

// Files the reasons for each asked layer that's left on a joint under that layer's line.
fn add_stuck(edit stuck: Map<Int, Reasons>, left: [Layer], asked: Set<Int>, grid: Table) {
  var by_resin = Map<Text, Reasons>()
  for layer in left {
    if not asked.has(layer.line) { continue }

    stuck[layer.line] = by_resin.get_or_insert_by(
      layer.resin.spelling,
      () => Frozen.of(advice.obstacles(layer.resin, left, asked, grid)),
    )
  }
}

// A specimen's name, as its first joint has it, and the steps for all of its joints.
data Section { specimen: Name, text: Text = "" }

// Writes the plan as steps for the log, with the joints in the report's order and spelling.
pub fn render(plan: Plan, all: Joints) -> Text {
  var sections = Map<Text, Section>()
  for id, joint in all.by_id {
    edit section = sections.get_or_insert(joint.specimen.key, Section { specimen: joint.specimen })
    washes = plan.get(id) else continue
    place = "{section.specimen.written()} {joint.name.written()}"
    for wash in washes {
      lines = wash.lines.map(line => "{line}").join(", ")
      section.text.add("{place} wash with {wash.solvent.written()} dissolving {lines}\n")
    }
  }

  // The log's last line may have no line break.
  var text = "\n"
  for _, section in sections { text.add(section.text) }
  text
}
