// Reads a log one line at a time, and says what's wrong with each line that it leaves out.
import ./comments
import ./joints { Joint, JointId, Joints }
import ./names { Name }
import ./rules { Layer, Objection }
import ./solubility { Table }
import ./steps { Step }

pub type Logbook {
  pub readonly joints: Joints,
  pub readonly lines_read: Int = 0,
  pub readonly accepted: Int = 0,
  pub readonly rejected: Int = 0,
  pub readonly malformed: Int = 0,
}
  // So the next line's number is one that no layer has.
  claim @lines_read >= 0 and @joints.is_from_first_lines(@lines_read)
  claim @rejected >= 0 and @malformed >= 0

pub fn Logbook.new() -> Logbook {
  claim result.joints.by_id.is_empty() and not result.joints.has_registered

  Logbook { joints: Joints.new() }
}

pub fn Logbook.has_errors(self) -> Bool { @rejected > 0 or @malformed > 0 }

// What the user is told about one line. Errors leave its step out, and a warning doesn't.
pub type Findings = nothing | warning(Text) | errors(List<Text>)

const comment_warning = "warning: the comment may hide a solvent or a step, and isn't checked"

pub fn Logbook.read_line(edit self, line: [u8], grid: Table) -> Findings {
  claim @lines_read == old @lines_read + 1
  claim if result is :errors(errors) { not errors.is_empty() }

  // A line with an error is counted, and changes no joint. Only an accepted step changes one.
  claim @rejected + @malformed
    == old @rejected + old @malformed + if result is :errors(_) { 1 } else { 0 }
  claim @accepted == old @accepted or (@accepted == old @accepted + 1 and result is not :errors(_))
  claim if @accepted == old @accepted { identical(@joints, old @joints) }

  // A line that can't be parsed is reported, and only a line without a step is passed over.
  claim if steps.parse(line) fails _ {
    result is :errors(_) and @malformed == old @malformed + 1
  } else {
    @malformed == old @malformed
  }

  claim if steps.parse(line) returns none { result is :nothing and @accepted == old @accepted }

  // A valid step is applied under this line's own number, and any other step is reported.
  claim if steps.parse(line) returns some(step) {
    if (old @joints).accepts(step, grid) {
      @accepted == old @accepted + 1 and @joints.is_after_step(old @joints, @lines_read, step)
    } else {
      result is :errors(_)
    }
  }

  // Only an accepted step gets a warning, and it does whenever its comment may hide some work.
  claim if result is :warning(text) { text == comment_warning }
  claim (result is :warning(_))
    == (@accepted > old @accepted
      and steps.parse(line) returns some(step)
      and comments.may_hide_work(step, grid))

  // Each layer that would dissolve undeclared gets an error that names its line.
  claim if steps.parse(line) returns some(step) and step.solvent() is some(solvent) {
    layers = (old @joints).layers(joints.id_of(step))
    every layer in layers {
      if grid.effect(solvent, layer.resin) == :dissolves
          and not rules.declares(step, layer, layers) {
        result is :errors(errors) and errors.has(undeclared_error(step, solvent, layer))
      }
    }
  }

  // Whatever the line says, a layer leaves a joint only if the line is a step on that joint which
  // declares it, and has a solvent that dissolves it.
  claim every id, joint in (old @joints).by_id {
    every layer in joint.layers {
      @joints.layers(id).has(layer)
        or (steps.parse(line) returns some(step) and dissolves_on_purpose(step, joint, layer, grid))
    }
  }

  // A name never costs the log a second layer, nor one that shares its resin with another on its
  // joint, where the preparator may have meant that other one.
  claim if steps.parse(line) returns some(step) and step.declared is :by_name(resin) {
    every id, joint in (old @joints).by_id {
      every lost in joint.layers {
        @joints.layers(id).has(lost)
          or (id == joints.id_of(step)
            and lost.resin.key == resin.key
            and every other in joint.layers {
              other == lost or (other.resin.key != resin.key and @joints.layers(id).has(other))
            })
      }
    }
  }

  // Once the log has registered a joint, that lasts, and a joint appears only by being registered.
  claim if (old @joints).has_registered {
    @joints.has_registered and every id, _ in @joints.by_id {
      (old @joints).by_id.has(id)
        or (steps.parse(line) returns some(step)
          and step.action is :register
          and joints.id_of(step) == id)
    }
  }

  // Registering leaves every joint's layers as they were, and is refused for a joint that exists.
  claim if steps.parse(line) returns some(step) and step.action is :register {
    (every id: JointId { @joints.layers(id) == (old @joints).layers(id) })
      and (result is :errors(_)) == (old @joints).by_id.has(joints.id_of(step))
  }

  @lines_read += 1
  parsed = steps.parse(line) catch e {
    @malformed += 1
    return :errors(["malformed: {e.reason}"])
  }

  step = parsed else return :nothing
  objections = @joints.record(@lines_read, step, grid)
  if objections.is_empty() {
    @accepted += 1
    return if comments.may_hide_work(step, grid) { :warning(comment_warning) } else { :nothing }
  }

  @rejected += 1
  :errors(objections.map(each => "rejected: {step.specimen}, {step.joint}: {explain(each)}"))
}

fn explain(objection: Objection) -> Text {
  match objection {
    :already_exists(name, line) => "this joint already exists, as {name} from line {line}"
    :unregistered => "this joint isn't registered"
    :unknown_resin(resin) => "the table has no resin called {resin}"
    :unknown_solvent(solvent) => "the table has no solvent called {solvent}"
    :undeclared(solvent, layer) =>
      "{solvent} would dissolve {layer.mention()}, which isn't declared"
    :unknown_effect(solvent, layer) =>
      "the table doesn't say whether {solvent} dissolves {layer.mention()}"
    :not_dissolved(layer) => "{layer.mention()} is declared, but this step wouldn't dissolve it"
    :no_such_layer(line) => "line {line} is declared, but the joint has no layer from that line"
    :no_such_resin(resin) => "{resin} is declared, but the joint has no layer of that resin"
    :ambiguous_resin(resin, lines) =>
      "{resin} is declared, but the joint has more than one layer of "
        + "that resin, so declare them by their lines: {lines.map(line => "{line}").join(", ")}"
  }
}

spec fn dissolves_on_purpose(step: Step, joint: Joint, layer: Layer, grid: Table) -> Bool {
  step.specimen.key == joint.specimen.key
    and step.joint.key == joint.name.key
    and rules.declares(step, layer, joint.layers)
    and step.solvent() is some(solvent)
    and grid.effect(solvent, layer.resin) == :dissolves
}

spec fn undeclared_error(step: Step, solvent: Name, layer: Layer) -> [u8] {
  "rejected: {step.specimen.spelling}, {step.joint.spelling}: {solvent.spelling} would dissolve "
    + "the {layer.resin.spelling} from line {layer.line}, which isn't declared"
}
