// Reads a log one line at a time, and says what's wrong with each line that it leaves out.
import ./joints { Joints }
import ./rules { Layer, Objection }
import ./solubility { Table }
import ./steps

pub type Logbook {
  pub readonly joints: Joints,
  pub readonly lines_read: Int = 0,
  pub readonly accepted: Int = 0,
  pub readonly rejected: Int = 0,
  pub readonly malformed: Int = 0,
}
  // So the next line's number is one that no layer has.
  claim @lines_read >= 0 and @joints.is_from_first_lines(@lines_read)

pub fn Logbook.new() -> Logbook { Logbook { joints: Joints.new() } }

pub fn Logbook.has_errors(self) -> Bool { @rejected > 0 or @malformed > 0 }

// Returns the line's errors.
pub fn Logbook.read_line(edit self, line: [u8], grid: Table) -> List<Text> {
  claim @lines_read == old @lines_read + 1

  // A line with an error is counted, and changes no joint. Only an accepted step changes one.
  claim @rejected + @malformed
    == old @rejected + old @malformed + if result.is_empty() { 0 } else { 1 }
  claim @accepted == old @accepted or (@accepted == old @accepted + 1 and result.is_empty())
  claim if @accepted == old @accepted { identical(@joints, old @joints) }

  @lines_read += 1
  parsed = steps.parse(line) catch e {
    @malformed += 1
    return ["malformed: {e.reason}"]
  }

  step = parsed else return []
  objections = @joints.record(@lines_read, step, grid)
  if objections.is_empty() { @accepted += 1 } else { @rejected += 1 }
  objections.map(objection => "rejected: {step.specimen}, {step.joint}: {explain(objection)}")
}

fn explain(objection: Objection) -> Text {
  match objection {
    :unknown_resin(resin) => "the table has no resin called {resin}"
    :unknown_solvent(solvent) => "the table has no solvent called {solvent}"
    :undeclared(solvent, layer) => "{solvent} would dissolve {mention(layer)}, which isn't declared"
    :unknown_effect(solvent, layer) =>
      "the table doesn't say whether {solvent} dissolves {mention(layer)}"
    :not_dissolved(layer) => "{mention(layer)} is declared, but this step wouldn't dissolve it"
    :no_such_layer(line) => "line {line} is declared, but the joint has no layer from that line"
  }
}

fn mention(layer: Layer) -> Text { "the {layer.resin} from line {layer.line}" }
