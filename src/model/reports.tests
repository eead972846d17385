// The report that the model expects.
import ./charts { Chart }
import ./ledger { Layer, Ledger }

pub fn report(ledger: Ledger, lists_safe: Bool = false) -> Text {
  var text = ""
  for sites in ledger.sections() {
    text.add("Specimen {sites[0].specimen}\n")
    for site in sites {
      layers =
        ledger.layers.filter(layer => layer.place == site.place).sorted_by(layer => -layer.line)
      status = if layers.is_empty() {
        "no consolidant"
      } else {
        "current consolidant {layers[0].resin_name}"
      }

      text.add("  {site.joint}: {status}\n")
      for layer in layers { text.add("    line {layer.line}: {layer.label}\n") }
      if lists_safe { text.add("    {safe_line(ledger.chart, layers)}\n") }
    }

    text.add("\n")
  }

  noun = if ledger.accepted == 1 { "step" } else { "steps" }
  text
    + "{ledger.accepted} {noun} accepted, {ledger.rejected} rejected, {ledger.malformed} malformed\n"
}

fn safe_line(chart: Chart, layers: [Layer]) -> Text {
  safe =
    chart.columns().filter(column => layers.all(layer => chart.answer(layer.resin, column) == :no))
  if safe.is_empty() { return "no safe solvent" }
  shown = safe.map(column => chart.heading[column].shown)
  "safe solvents: " + shown.map(name => if name.has(',') { "\"{name}\"" } else { name }).join(", ")
}
