// Lays out the layers that remain at the end of a log.
import ./joints { Joint }
import ./logbook { Logbook }
import ./rules { Layer }

// The counts at the end let the reader of a saved report see that steps were left out.
pub fn render(book: Logbook) -> Text {
  var by_specimen = Map<Text, Text>()
  for _, joint in book.joints.by_id {
    edit section = by_specimen.get_or_insert(joint.specimen.key, "Specimen {joint.specimen}\n")
    section.add(render_joint(joint))
  }

  var report = ""
  for _, section in by_specimen { report.add("{section}\n") }
  report + render_counts(book)
}

fn render_counts(book: Logbook) -> Text {
  accepted = book.accepted.with_noun("step", "steps")
  rejected = book.rejected.with_commas()
  "{accepted} accepted, {rejected} rejected, {book.malformed.with_commas()} malformed\n"
}

// Lists the newest layer first, as the layers lie on the joint.
fn render_joint(joint: Joint) -> Text {
  newest = joint.layers.last() else return "  {joint.name}: no consolidant\n"
  var text = "  {joint.name}: current consolidant {newest.resin}\n"
  for layer in reverse joint.layers { text.add("    line {layer.line}: {describe(layer)}\n") }
  text
}

fn describe(layer: Layer) -> Text {
  if layer.carrier is some(solvent) { "{layer.resin} in {solvent}" } else { "{layer.resin}" }
}
