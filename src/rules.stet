// Decides whether a step may be taken on a joint, given the layers that are on it.
import ./names { Name }
import ./solubility { Table }
import ./steps { Declaration, Step }

// A resin on a joint. It's known by the line that applied it.
pub data Layer { line: Int, resin: Name, carrier: Name? }

pub fn Layer.mention(self) -> Text { "the {@resin} from line {@line}" }

// Whether the declaration gives this layer's line or its resin. A name may fit several layers.
// As a call, it made steps on a deep joint 40% slower.
pub inline fn Layer.fits(self, declared: Declaration) -> Bool {
  match declared {
    :by_lines(lines) => lines.has(@line)
    :by_name(resin) => @resin.key == resin.key
  }
}

pub type Objection =
  | already_exists(Name, first_line: Int)  // The step registers a joint that isn't new.
  | unregistered                           // The step would make a joint without registering it.
  | unknown_resin(Name)
  | unknown_solvent(Name)
  | undeclared(solvent: Name, Layer)
  | unknown_effect(solvent: Name, Layer)
  | not_dissolved(Layer)  // The step declares a layer that it would leave in place.
  | no_such_layer(line: Int)  // The step declares a layer that isn't on the joint.
  | no_such_resin(Name)  // The step declares a resin that isn't on the joint.
  | ambiguous_resin(Name, lines: List<Int>)  // The step declares a resin that has several layers.

// Returns every way in which the step breaks the rule for layers.
pub fn objections(step: Step, layers: [Layer], grid: Table) -> List<Objection> {
  claim result.is_empty() == is_valid(step, layers, grid)

  // Each layer that would dissolve undeclared is named, whatever else is wrong with the step.
  claim if step.solvent() is some(solvent) {
    every layer in layers {
      if grid.effect(solvent, layer.resin) == :dissolves and not declares(step, layer, layers) {
        result.has(:undeclared(solvent, layer))
      }
    }
  }

  // A name that doesn't single out a layer declares none.
  name_objection = objection_to_name(step.declared, layers)
  var found = missing_substances(step, grid)
  for at, layer in layers {
    invariant found.is_empty()
      == (is_in_table(step, grid)
        and every done in layers[..at] { is_as_declared(step, done, layers, grid) })

    is_declared = name_objection is none and layer.fits(step.declared)
    if objection_over(layer, is_declared, step, grid) is some(objection) { found.push(objection) }
  }

  if step.declared is :by_lines(lines) {
    for line in lines {
      if not layers.any(layer => layer.line == line) { found.push(:no_such_layer(line)) }
    }
  }

  if name_objection is some(objection) { found.push(objection) }

  found
}

fn objection_to_name(declared: Declaration, layers: [Layer]) -> Objection? {
  claim (result is none)
    == if declared is :by_name(resin) { has_just_one(resin, layers) } else { true }

  :by_name(resin) = declared else return none
  fitting = layers.filter(layer => layer.fits(declared))
  match fitting.size {
    0 => :no_such_resin(resin)
    1 => none
    else => :ambiguous_resin(resin, fitting.map(layer => layer.line))
  }
}

fn missing_substances(step: Step, grid: Table) -> List<Objection> {
  var missing = List<Objection>()
  if step.action is :apply(resin, _) and not grid.has_resin(resin) {
    missing.push(:unknown_resin(resin))
  }

  if step.solvent() is some(solvent) and not grid.has_solvent(solvent) {
    missing.push(:unknown_solvent(solvent))
  }

  missing
}

fn objection_over(layer: Layer, is_declared: Bool, step: Step, grid: Table) -> Objection? {
  solvent = step.solvent() else return if is_declared { :not_dissolved(layer) } else { none }
  match grid.effect(solvent, layer.resin) {
    :dissolves => if is_declared { none } else { :undeclared(solvent, layer) }
    :spares => if is_declared { :not_dissolved(layer) } else { none }
    // A solvent that's missing altogether is reported once, and not again for each layer.
    :unknown => if grid.has_solvent(solvent) { :unknown_effect(solvent, layer) } else { none }
  }
}

// Whether the step declares this very layer, of those on its joint. A name does so only for the
// sole layer of its resin, or declaring a surface coat would also cover a buried one.
pub spec fn declares(step: Step, layer: Layer, layers: [Layer]) -> Bool {
  match step.declared {
    :by_lines(lines) => lines.has(layer.line)
    :by_name(resin) => layer.resin.key == resin.key and has_just_one(resin, layers)
  }
}

spec fn has_just_one(resin: Name, layers: [Layer]) -> Bool {
  layers.count(layer => layer.resin.key == resin.key) == 1
}

// The rule for layers: the table has every substance that the step names, the step declares only
// layers that are there, and its solvent is known to dissolve those and to spare all the others.
pub spec fn is_valid(step: Step, layers: [Layer], grid: Table) -> Bool {
  is_in_table(step, grid)
    and match step.declared {
      :by_lines(lines) => every line in lines { layers.any(layer => layer.line == line) }
      :by_name(resin) => has_just_one(resin, layers)
    }
    and (every layer in layers { is_as_declared(step, layer, layers, grid) })
}

pub spec fn is_in_table(step: Step, grid: Table) -> Bool {
  match step.action {
    :register => true
    :apply(resin, none) => grid.has_resin(resin)
    :apply(resin, some(carrier)) => grid.has_resin(resin) and grid.has_solvent(carrier)
    :wash(solvent) => grid.has_solvent(solvent)
  }
}

spec fn is_as_declared(step: Step, layer: Layer, layers: [Layer], grid: Table) -> Bool {
  is_declared = declares(step, layer, layers)
  match step.action {
    :register | :apply(_, none) => not is_declared
    :apply(_, some(solvent)) | :wash(solvent) => grid.effect(solvent, layer.resin)
      == if is_declared { :dissolves } else { :spares }
  }
}
