// What the advice has to do, and how that follows from the log's own rule for steps.
part of advice

// A solvent is listed as safe exactly when a wash with it that declares nothing would be accepted.
pub proof fn safe_means_accepted(all: Joints, step: Step, solvent: Name, grid: Table) {
  require all.by_id.has(joints.id_of(step))
  require step.action == :wash(solvent) and step.declared.is_empty()
  claim all.accepts(step, grid)
    == safe_solvents(all.layers(joints.id_of(step)), grid).any(safe => safe.key == solvent.key)
}

pub spec fn is_accepted(wash: Wash, layers: [Layer], grid: Table) -> Bool {
  grid.has_solvent(wash.solvent)
    and (every line in wash.lines { layers.any(layer => layer.line == line) })
    and every layer in layers {
      grid.effect(wash.solvent, layer.resin)
        == if wash.lines.has(layer.line) { :dissolves } else { :spares }
    }
}

// The layers that are left after these washes.
pub spec fn after(washes: [Wash], layers: [Layer]) -> [Layer] {
  claim every layer in result { layers.has(layer) }

  last = washes.last() else return layers
  after(washes[..washes.size - 1], layers).filter(layer => not last.lines.has(layer.line))
}

// Whether each wash is accepted on what the earlier ones leave.
pub spec fn are_accepted(washes: [Wash], layers: [Layer], grid: Table) -> Bool {
  last = washes.last() else return true
  earlier = washes[..washes.size - 1]
  are_accepted(earlier, layers, grid) and is_accepted(last, after(earlier, layers), grid)
}

// `is_accepted` and `after` say just what the log would do with the wash as its next step.
pub proof fn the_log_agrees(
  wash: Wash,
  step: Step,
  all: Joints,
  later: Joints,
  line: Int,
  grid: Table,
) {
  require all.by_id.has(joints.id_of(step))
  require step.action == :wash(wash.solvent)
  require step.declared is :by_lines(lines)
    and every each: Int { lines.has(each) == wash.lines.has(each) }
  claim all.accepts(step, grid) == is_accepted(wash, all.layers(joints.id_of(step)), grid)
  claim if later.is_after_step(all, line, step) {
    later.layers(joints.id_of(step)) == after([wash], all.layers(joints.id_of(step)))
  }
}

// The washes are accepted, take off every asked layer, and leave every other.
pub spec fn takes_off_exactly(
  washes: [Wash],
  layers: [Layer],
  asked: Set<Int>,
  grid: Table,
) -> Bool {
  are_accepted(washes, layers, grid) and every layer in layers {
    after(washes, layers).has(layer) == not asked.has(layer.line)
  }
}

// Whether a plan may use this solvent next.
spec fn is_usable(solvent: Name, layers: [Layer], asked: Set<Int>, grid: Table) -> Bool {
  (any layer in layers {
    asked.has(layer.line) and grid.effect(solvent, layer.resin) == :dissolves
  })
    and every layer in layers {
      grid.effect(solvent, layer.resin) != :unknown
        and (asked.has(layer.line) or grid.effect(solvent, layer.resin) != :dissolves)
    }
}

pub spec fn is_stuck(left: [Layer], asked: Set<Int>, grid: Table) -> Bool {
  every solvent in grid.solvents { not is_usable(solvent, left, asked, grid) }
}

// Once no solvent is usable on some of a joint's layers, no series of washes gets any of those off,
// unless it also loses a layer that wasn't asked for.
pub proof fn stuck_for_good(
  washes: [Wash],
  layers: [Layer],
  left: [Layer],
  asked: Set<Int>,
  grid: Table,
) {
  require is_stuck(left, asked, grid), every layer in left { layers.has(layer) }
  require are_accepted(washes, layers, grid)
  require every layer in layers { asked.has(layer.line) or after(washes, layers).has(layer) }
  claim every layer in left { after(washes, layers).has(layer) }

  if not washes.is_empty() {
    stuck_for_good(washes[..washes.size - 1], layers, left, asked, grid)
  }
}
