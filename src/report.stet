// Lays out the layers that remain at the end of a log.
import ./joints { Joint }
import ./logbook { Logbook }
import ./rules { Layer }

// The counts at the end let the reader of a saved report see that steps were left out.
pub fn render(book: Logbook) -> Text {
  var report = ""
  for _, specimen_joints in book.joints.by_id.values().group_by(joint => copy joint.specimen.key) {
    report.add("Specimen {specimen_joints[0].specimen}\n")
    for joint in specimen_joints { report.add(render_joint(joint)) }
    report.add("\n")
  }

  accepted = book.accepted.with_noun("step", "steps")
  report + "{accepted} accepted, {book.rejected} rejected, {book.malformed} malformed\n"
}

// Lists the newest layer first, as the layers lie on the joint.
fn render_joint(joint: Joint) -> Text {
  newest = joint.layers.last() else return "  {joint.name}: no consolidant\n"
  var text = "  {joint.name}: current consolidant {newest.resin}\n"
  for layer in reverse joint.layers { text.add("    line {layer.line}: {describe(layer)}\n") }
  text
}

fn describe(layer: Layer) -> Text {
  if layer.carrier is some(solvent) { "{layer.resin} in {solvent}" } else { "{layer.resin}" }
}
