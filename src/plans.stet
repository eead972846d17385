// Plans the washes that take the asked layers off, on all of a log's joints.
part proofs/plans

import ./advice { Removal, Wash }
import ./joints { JointId, Joints }
import ./requests { Request }
import ./rules { Layer }
import ./solubility { Table }
import ./specimens

// The washes for each joint that needs any.
pub type Plan = Map<JointId, List<Wash>>

// The asked lines whose layers can't be taken off, in rising order.
pub data NoPlan { refusals: List<Refusal> }
pub data Refusal { line: Text, reasons: Reasons }

// Layers of one resin on one joint share these, or a deep pile would take quadratic time and
// memory.
pub type Reasons = Frozen<List<Text>>

pub fn make(all: Joints, request: Request, grid: Table) -> Plan {
  // Every asked line has a layer, and on every joint the plan takes off just those.
  claim if succeeds {
    request.too_large.is_empty()
      and (every line in request.lines { has_layer(all, line) })
      and (every id, _ in result { all.by_id.has(id) })
      and every id, joint in all.by_id {
        advice.takes_off_exactly(washes_for(result, id), joint.layers, request.lines, grid)
      }
  }

  // A plan is refused only if no series of washes would do.
  claim if fails {
    not request.too_large.is_empty()
      or (any line in request.lines { not has_layer(all, line) })
      or any _, joint in all.by_id { is_hopeless(joint.layers, request.lines, grid) }
  }

  claim if fails NoPlan(e) {
    not e.refusals.is_empty()
      and every refusal in e.refusals { not refusal.reasons.value.is_empty() }
  }

  asked = request.lines
  var plan: Plan = Map(), found = Set<Int>(), stuck = Map<Int, Reasons>()
  for id, joint in all.by_id {
    invariant every line in found { has_layer(all, line) }
    invariant every done, each in all.by_id {
      _rest.has(done)
        or every layer in each.layers { not asked.has(layer.line) or found.has(layer.line) }
    }

    invariant every done, _ in plan { all.by_id.has(done) and not _rest.has(done) }
    invariant every line, reasons in stuck { asked.has(line) and not reasons.value.is_empty() }
    invariant if stuck.is_empty() {
      every done, each in all.by_id {
        _rest.has(done)
          or advice.takes_off_exactly(washes_for(plan, done), each.layers, asked, grid)
      }
    } else {
      any _, each in all.by_id { is_hopeless(each.layers, asked, grid) }
    }

    own = joint.layers.map(layer => layer.line).filter(line => asked.has(line))
    if own.is_empty() { continue }

    found.extend(own)
    Removal { washes, left } = advice.remove(joint.layers, asked, grid)
    prove if left.any(layer => asked.has(layer.line)) {
      is_hopeless(joint.layers, asked, grid)
    } by {
      stuck_means_hopeless(joint.layers, left, asked, grid)
    }

    add_stuck(edit stuck, left, asked, grid)
    plan[id] = washes
  }

  unmet = asked.keys().filter(line => stuck.has(line) or not found.has(line)).sorted()
  if unmet.is_empty() and request.too_large.is_empty() { return plan }

  absent: Reasons = Frozen.of(["no joint has a layer from that line"])
  fail NoPlan {
    refusals: unmet.map(line => Refusal { line: "{line}", reasons: stuck.get(line) else absent })
      + request.too_large.map(line => Refusal { line, reasons: absent }),
  }
}

// Files the reasons for each asked layer that's left on a joint under that layer's line.
fn add_stuck(edit stuck: Map<Int, Reasons>, left: [Layer], asked: Set<Int>, grid: Table) {
  proved require advice.is_stuck(left, asked, grid)
  proved require every line, reasons in stuck { asked.has(line) and not reasons.value.is_empty() }
  claim every line, reasons in stuck { asked.has(line) and not reasons.value.is_empty() }
  claim stuck.is_empty()
    == ((old stuck).is_empty() and not left.any(layer => asked.has(layer.line)))

  var by_resin = Map<Text, Reasons>()
  for layer in left {
    invariant every _, reasons in by_resin { not reasons.value.is_empty() }

    if not asked.has(layer.line) { continue }

    stuck[layer.line] = by_resin.get_or_insert_by(
      layer.resin.spelling,
      () => Frozen.of(advice.obstacles(layer.resin, left, asked, grid)),
    )
  }
}

// Writes the plan as steps for the log.
pub fn render(plan: Plan, all: Joints) -> Text {
  var text = "\n"  // The log's last line may have no line break.
  for _, specimen in specimens.of(all) {
    for joint in specimen.joints {
      washes = plan.get((specimen.name.key, joint.name.key)) else continue
      place = "{specimen.name.written()} {joint.name.written()}"
      for wash in washes {
        lines = wash.lines.map(line => "{line}").join(", ")
        text.add("{place} wash with {wash.solvent.written()} dissolving {lines}\n")
      }
    }
  }

  text
}

spec fn has_layer(all: Joints, line: Int) -> Bool {
  any _, joint in all.by_id { joint.layers.any(layer => layer.line == line) }
}

spec fn washes_for(plan: Plan, id: JointId) -> [Wash] {
  washes = plan.get(id) else return []
  washes
}

spec fn is_hopeless(layers: [Layer], asked: Set<Int>, grid: Table) -> Bool {
  every washes: List<Wash> { not advice.takes_off_exactly(washes, layers, asked, grid) }
}
