// What it means to declare a layer by its resin's name.
part of joints

// A name that fits one layer is accepted exactly when that layer's line would be, and does the
// same.
pub proof fn a_name_is_its_line(
  named: Step,
  numbered: Step,
  layer: Layer,
  all: Joints,
  later: Joints,
  line: Int,
  grid: Table,
) {
  spec layers = all.layers(id_of(named))

  require identical(numbered, Step { ..named, declared: numbered.declared })
  require named.declared is :by_name(resin) and resin.key == layer.resin.key
  require numbered.declared is :by_lines(lines)
    and every each: Int { lines.has(each) == (each == layer.line) }
  require layers.has(layer)
  require every other in layers { other == layer or other.resin.key != layer.resin.key }

  claim all.accepts(named, grid) == all.accepts(numbered, grid)
  claim later.is_after_step(all, line, named) == later.is_after_step(all, line, numbered)
}

// A name that fits no layer is never accepted.
pub proof fn a_name_needs_a_layer(step: Step, all: Joints, grid: Table) {
  require step.declared is :by_name(resin)
    and every layer in all.layers(id_of(step)) { layer.resin.key != resin.key }
  claim not all.accepts(step, grid)
}
