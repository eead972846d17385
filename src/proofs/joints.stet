// What it means to declare a layer by its resin's name, and why comments change no joint.
part of joints

// A name that fits one layer is accepted exactly when that layer's line would be, and does the
// same.
pub proof fn a_name_is_its_line(
  named: Step,
  numbered: Step,
  layer: Layer,
  all: Joints,
  later: Joints,
  line: Int,
  grid: Table,
) {
  spec layers = all.layers(id_of(named))

  require identical(numbered, Step { ..named, declared: numbered.declared })
  require named.declared is :by_name(resin) and resin.key == layer.resin.key
  require numbered.declared is :by_lines(lines)
    and every each: Int { lines.has(each) == (each == layer.line) }
  require layers.has(layer)
  require every other in layers { other == layer or other.resin.key != layer.resin.key }

  claim all.accepts(named, grid) == all.accepts(numbered, grid)
  claim later.is_after_step(all, line, named) == later.is_after_step(all, line, numbered)
}

// A name that fits no layer is never accepted.
pub proof fn a_name_needs_a_layer(step: Step, all: Joints, grid: Table) {
  require step.declared is :by_name(resin)
    and every layer in all.layers(id_of(step)) { layer.resin.key != resin.key }
  claim not all.accepts(step, grid)
}

// Whatever a step's comment says, and so whether or not it gets a warning, the step does the same.
pub proof fn a_comment_changes_nothing(
  step: Step,
  reworded: Step,
  all: Joints,
  later: Joints,
  line: Int,
  grid: Table,
) {
  require identical(reworded, Step { ..step, comment: reworded.comment })
  claim all.accepts(step, grid) == all.accepts(reworded, grid)
  claim later.is_after_step(all, line, step) == later.is_after_step(all, line, reworded)
}

// Comments and blank lines change no joint, and only move the lines that follow. So this carries
// two such logs through their next step: if it gives no line, both accept it or neither does, and
// they still differ only in their line numbers.
pub proof fn line_numbers_dont_matter(
  step: Step,
  all: Joints,
  line: Int,
  later: Joints,
  moved: Joints,
  moved_line: Int,
  moved_later: Joints,
  grid: Table,
) {
  require step.declared is :by_name(_) or step.declared.is_empty()
  require have_same_resins(all, moved)
  claim all.accepts(step, grid) == moved.accepts(step, grid)
  claim if later.is_after_step(all, line, step)
      and moved_later.is_after_step(moved, moved_line, step) {
    have_same_resins(later, moved_later)
  }

  declared_alike(step, all.layers(id_of(step)), moved.layers(id_of(step)), grid)
}

proof fn declared_alike(step: Step, layers: [Layer], moved: [Layer], grid: Table) {
  require step.declared is :by_name(_) or step.declared.is_empty()
  require resins(layers) == resins(moved)
  claim rules.is_valid(step, layers, grid) == rules.is_valid(step, moved, grid)
  claim resins(layers.filter(layer => not rules.declares(step, layer, layers)))
    == resins(moved.filter(layer => not rules.declares(step, layer, moved)))

  kept_alike(
    layers,
    moved,
    layer => not rules.declares(step, layer, layers),
    layer => not rules.declares(step, layer, moved),
  )
}

proof fn kept_alike(
  layers: [Layer],
  moved: [Layer],
  keep: fn(Layer) -> Bool,
  keep_moved: fn(Layer) -> Bool,
) {
  require layers.size == moved.size
  require every at in 0..layers.size {
    layers[at].resin == moved[at].resin and keep(layers[at]) == keep_moved(moved[at])
  }

  claim resins(layers.filter(keep)) == resins(moved.filter(keep_moved))

  if not layers.is_empty() {
    kept_alike(layers[..layers.size - 1], moved[..moved.size - 1], keep, keep_moved)
  }
}

spec fn have_same_resins(all: Joints, other: Joints) -> Bool {
  all.has_registered == other.has_registered and every id: JointId {
    all.by_id.has(id) == other.by_id.has(id) and resins(all.layers(id)) == resins(other.layers(id))
  }
}

spec fn resins(layers: [Layer]) -> [Name] { layers.map(layer => layer.resin) }
