// Why the advice agrees with the log's own rule for steps, and why a stuck layer stays stuck.
part of advice

// A solvent is listed as safe exactly when a wash with it that declares nothing would be accepted.
pub proof fn safe_means_accepted(all: Joints, step: Step, solvent: Name, grid: Table) {
  require all.by_id.has(joints.id_of(step))
  require step.action == :wash(solvent) and step.declared.is_empty()
  claim all.accepts(step, grid)
    == safe_solvents(all.layers(joints.id_of(step)), grid).any(safe => safe.key == solvent.key)
}

// `is_accepted` and `after` say just what the log would do with the wash as its next step.
pub proof fn the_log_agrees(
  wash: Wash,
  step: Step,
  all: Joints,
  later: Joints,
  line: Int,
  grid: Table,
) {
  require all.by_id.has(joints.id_of(step))
  require step.action == :wash(wash.solvent)
  require step.declared is :by_lines(lines)
    and every each: Int { lines.has(each) == wash.lines.has(each) }
  claim all.accepts(step, grid) == is_accepted(wash, all.layers(joints.id_of(step)), grid)
  claim if later.is_after_step(all, line, step) {
    later.layers(joints.id_of(step)) == after([wash], all.layers(joints.id_of(step)))
  }
}

// Once no solvent is usable on some of a joint's layers, no series of washes gets any of those off,
// unless it also loses a layer that wasn't asked for.
pub proof fn stuck_for_good(
  washes: [Wash],
  layers: [Layer],
  left: [Layer],
  asked: Set<Int>,
  grid: Table,
) {
  require is_stuck(left, asked, grid), every layer in left { layers.has(layer) }
  require are_accepted(washes, layers, grid)
  require every layer in layers { asked.has(layer.line) or after(washes, layers).has(layer) }
  claim every layer in left { after(washes, layers).has(layer) }

  if not washes.is_empty() {
    stuck_for_good(washes[..washes.size - 1], layers, left, asked, grid)
  }
}
