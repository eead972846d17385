// The layers on every joint. Only `record` can change them.
part proofs/joints

import ./names { Name }
import ./rules { Layer, Objection }
import ./solubility { Table }
import ./steps { Step }

// The keys of the specimen's name and of the joint's.
pub type JointId = (Text, Text)

// The names and the line are those of the joint's first accepted step. The layers run from the
// oldest to the newest.
pub data Joint { specimen: Name, name: Name, first_line: Int, layers: List<Layer> }

pub type Joints {
  // The joints are in the order of their first accepted steps.
  pub readonly by_id: Map<JointId, Joint>,
  // Once a `register` has been accepted, no other kind of step may make a joint.
  pub readonly has_registered: Bool = false,
}
  // Each joint is filed under its own names, so the report can't show it under another's.
  claim every id, joint in @by_id { id == (joint.specimen.key, joint.name.key) }

  // The line numbers rise, so a joint's last layer is its newest.
  claim every _, joint in @by_id { lines_rise(joint.layers) }

  // Nor do two joints share a line number, so a declared line can only mean one layer.
  claim every id, joint in @by_id {
    every other_id, other in @by_id { id == other_id or share_no_line(joint.layers, other.layers) }
  }

pub fn Joints.new() -> Joints { Joints { by_id: Map() } }

pub fn id_of(step: Step) -> JointId { (step.specimen.key, step.joint.key) }

pub fn Joints.layers(self, id: JointId) -> [Layer] {
  // The claims about steps see a joint through this function, so it mustn't hide a layer.
  claim if @by_id.get(id) is some(joint) { result == joint.layers } else { result.is_empty() }

  joint = @by_id.get(id) else return []
  joint.layers
}

// Takes the step on this line of the log, or returns the reasons that it's rejected.
pub fn Joints.record(edit self, line: Int, step: Step, grid: Table) -> List<Objection> {
  proved require line >= 1 and @is_from_first_lines(line - 1)
  spec before = (old self).layers(id_of(step))

  claim @is_from_first_lines(line)
  claim result.is_empty() == (old self).accepts(step, grid)
  claim if not result.is_empty() { identical(self, old self) }
  claim if result.is_empty() { @is_after_step(old self, line, step) }

  // Each layer that would dissolve undeclared is named.
  claim if step.solvent() is some(solvent) {
    every layer in before {
      if grid.effect(solvent, layer.resin) == :dissolves
          and not rules.declares(step, layer, before) {
        result.has(:undeclared(solvent, layer))
      }
    }
  }

  // A joint that's registered twice, or not at all, is the first reason given.
  claim if step.action is :register and (old @by_id).get(id_of(step)) is some(joint) {
    result.first() == :already_exists(joint.name, joint.first_line)
  }

  claim if old @has_registered
      and step.action is not :register
      and not (old @by_id).has(id_of(step)) {
    result.first() == :unregistered
  }

  // No layer is lost without being declared.
  claim every layer in before {
    @layers(id_of(step)).has(layer) or rules.declares(step, layer, before)
  }

  // No layer stays on record after meeting a solvent that isn't known to spare it.
  claim if result.is_empty() and step.solvent() is some(solvent) {
    every layer in @layers(id_of(step)) {
      layer.line == line or grid.effect(solvent, layer.resin) == :spares
    }
  }

  id = id_of(step)
  var objections = rules.objections(step, @layers(id), grid)
  if @objection_to_joint(step) is some(objection) { objections.insert(0, objection) }
  if not objections.is_empty() { return objections }

  bare = Joint { specimen: step.specimen, name: step.joint, first_line: line, layers: [] }
  edit joint = @by_id.get_or_insert(id, bare)

  // In a valid step, the layers that fit the declaration are exactly those that dissolve.
  joint.layers.retain(layer => not layer.fits(step.declared))
  if step.action is :apply(resin, carrier) { joint.layers.push(Layer { line, resin, carrier }) }
  if step.action is :register { @has_registered = true }

  []
}

fn Joints.objection_to_joint(self, step: Step) -> Objection? {
  if step.action is :register {
    joint = try @by_id.get(id_of(step))
    return :already_exists(joint.name, joint.first_line)
  }

  if @has_registered and not @by_id.has(id_of(step)) { :unregistered } else { none }
}

// The rule in full: a step meets the rule for layers, and registers only a joint that's new. After
// the first `register`, any other step needs a joint that exists.
pub spec fn Joints.accepts(self, step: Step, grid: Table) -> Bool {
  exists = @by_id.has(id_of(step))
  rules.is_valid(step, @layers(id_of(step)), grid)
    and if step.action is :register { not exists } else { exists or not @has_registered }
}

// An accepted step leaves the layers that it didn't declare, in order, with its own on top. It
// changes no other joint. Its joint then exists, and is still known by its first accepted step.
pub spec fn Joints.is_after_step(self, earlier: Joints, line: Int, step: Step) -> Bool {
  id = id_of(step)
  kept = earlier.layers(id).filter(layer => not rules.declares(step, layer, earlier.layers(id)))
  @layers(id) == kept + added(line, step)
    and @has_registered == (earlier.has_registered or step.action is :register)
    and @by_id.get(id) is some(joint)
    and match earlier.by_id.get(id) {
      some(was) => joint.name == was.name and joint.first_line == was.first_line
      none => joint.name == step.joint and joint.first_line == line
    }
    and every other: JointId { other == id or @by_id.get(other) == earlier.by_id.get(other) }
}

spec fn added(line: Int, step: Step) -> [Layer] {
  match step.action {
    :apply(resin, carrier) => [Layer { line, resin, carrier }]
    :register | :wash(_) => []
  }
}

pub spec fn lines_rise(layers: [Layer]) -> Bool {
  every later in 0..layers.size {
    every earlier in 0..later { layers[earlier].line < layers[later].line }
  }
}

spec fn share_no_line(layers: [Layer], others: [Layer]) -> Bool {
  every layer in layers {
    every other in others { layer.line != other.line }
  }
}

// Whether every layer was applied by one of the log's first `count` lines.
pub spec fn Joints.is_from_first_lines(self, count: Int) -> Bool {
  every _, joint in @by_id {
    every layer in joint.layers { 1 <= layer.line <= count }
  }
}
