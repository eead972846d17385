// Lays out the layers that remain at the end of a log.
part proofs/report

import ./advice
import ./joints { Joint }
import ./logbook { Logbook }
import ./names { Name }
import ./rules { Layer }
import ./solubility { Table }
import ./specimens { Specimen }

// What the report says about each joint.
pub type Detail = layers_only | with_safe_solvents(read Table)

// The counts at the end let the reader of a saved report see that steps were left out.
pub fn render(book: Logbook, detail: Detail) -> Text {
  claim result == sections(book.joints.by_id.values(), detail) + counts_line(book)

  // However the report is laid out, no joint is missing from it.
  claim every joint in book.joints.by_id.values() {
    result.bytes.contains(joint_entry(joint) + safe_line(joint, detail))
  } by {
    shows_joint(book.joints.by_id.values(), joint, detail, counts_line(book))
  }

  by_key = specimens.of(book.joints)
  var text = ""
  for _, specimen in by_key { add_specimen(edit text, specimen, detail) }

  prove text == by_key.entry_list().flat_map(entry => specimen_entry(entry.value, detail))
  proof entries_are_sections(by_key, book.joints.by_id.values(), detail)
  text + render_counts(book)
}

fn add_specimen(edit text: Text, specimen: Specimen, detail: Detail) {
  proved require every joint in specimen.joints { joints.lines_rise(joint.layers) }
  claim text == old text + specimen_entry(specimen, detail)

  text.add("Specimen {specimen.name}\n")
  for joint in specimen.joints {
    text.add(render_joint(joint))
    if detail is :with_safe_solvents(grid) { text.add(render_safe_solvents(joint, grid)) }
  }

  text.add("\n")
}

fn render_counts(book: Logbook) -> Text {
  claim result == counts_line(book)

  accepted = book.accepted.with_noun("step", "steps")
  rejected = book.rejected.with_commas()
  "{accepted} accepted, {rejected} rejected, {book.malformed.with_commas()} malformed\n"
}

// Lists the newest layer first, as the layers lie on the joint.
fn render_joint(joint: Joint) -> Text {
  proved require joints.lines_rise(joint.layers)
  claim result == joint_entry(joint)

  newest = joint.layers.last() else return "  {joint.name}: no consolidant\n"
  var text = "  {joint.name}: current consolidant {newest.resin}\n"

  // The last layer is the newest only because the line numbers rise.
  prove joint.layers.max_by(layer => layer.line) == newest

  spec heading = text
  for at, layer in reverse joint.layers {
    invariant text == heading + joint.layers[at..].reversed().flat_map(each => layer_line(each))

    text.add("    line {layer.line}: {describe(layer)}\n")
  }

  text
}

fn describe(layer: Layer) -> Text {
  if layer.carrier is some(solvent) { "{layer.resin} in {solvent}" } else { "{layer.resin}" }
}

fn render_safe_solvents(joint: Joint, grid: Table) -> Text {
  claim result == safe_line(joint, :with_safe_solvents(grid))

  safe = advice.safe_solvents(joint.layers, grid).map(solvent => list_item(solvent))
  if safe.is_empty() { "    no safe solvent\n" } else { "    safe solvents: {safe.join(", ")}\n" }
}

// Commas separate the names in a list. No name has a double quote in it, since no word does.
fn list_item(name: Name) -> Text {
  if name.spelling.has(',') { "\"{name}\"" } else { name.spelling }
}

// What the report has to say. These share no code with the functions above.
spec fn sections(all: [Joint], detail: Detail) -> [u8] {
  specimens.keys(all).flat_map(key => section(all, key, detail) + "\n")
}

spec fn section(all: [Joint], key: Text, detail: Detail) -> [u8] {
  own = all.filter(joint => joint.specimen.key == key)
  first = own.first() else return []
  "Specimen {first.specimen.spelling}\n"
    + own.flat_map(joint => joint_entry(joint) + safe_line(joint, detail))
}

spec fn specimen_entry(specimen: Specimen, detail: Detail) -> [u8] {
  "Specimen {specimen.name.spelling}\n"
    + specimen.joints.flat_map(joint => joint_entry(joint) + safe_line(joint, detail))
    + "\n"
}

// The current consolidant is chosen by its line number, and not by its place in the list.
spec fn joint_entry(joint: Joint) -> [u8] {
  status = match joint.layers.max_by(layer => layer.line) {
    some(newest) => "current consolidant {newest.resin.spelling}"
    none => "no consolidant"
  }

  "  {joint.name.spelling}: {status}\n"
    + joint.layers.reversed().flat_map(layer => layer_line(layer))
}

spec fn layer_line(layer: Layer) -> [u8] {
  carrier = if layer.carrier is some(solvent) { " in {solvent.spelling}" } else { "" }
  "    line {layer.line}: {layer.resin.spelling}{carrier}\n"
}

spec fn safe_line(joint: Joint, detail: Detail) -> [u8] {
  :with_safe_solvents(grid) = detail else return []
  safe = grid.solvents.filter(solvent => every layer in joint.layers {
    grid.effect(solvent, layer.resin) == :spares
  })

  if safe.is_empty() { return "    no safe solvent\n" }
  "    safe solvents: " + list_of(safe) + "\n"
}

spec fn list_of(all: [Name]) -> [u8] { all.map(name => listed(name.spelling)).join(", ") }

spec fn listed(name: [u8]) -> [u8] {
  if name.has(',') { "\"" + name + "\"" } else { name }
}

spec fn counts_line(book: Logbook) -> [u8] {
  decimal_with_commas(book.accepted)
    + (if book.accepted == 1 { " step" } else { " steps" })
    + " accepted, "
    + decimal_with_commas(book.rejected)
    + " rejected, "
    + decimal_with_commas(book.malformed)
    + " malformed\n"
}
