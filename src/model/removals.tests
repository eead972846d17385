// The plans and refusals that the model expects of --remove.
import ./ledger { Layer, Ledger }

// The model's names need quotes for these two reasons alone.
fn quoted(name: Str) -> Text {
  if name.has(' ') or name.starts_with("#") { "\"{name}\"" } else { name }
}

// Returns the text of every usable wash, and the layers that they leave on all joints.
fn wash_off(ledger: Ledger, asked: [Int]) -> (Text, List<Layer>) {
  chart = ledger.chart
  var text = "\n", left = copy ledger.layers
  for sites in ledger.sections() {
    for site in sites {
      loop {
        here = left.filter(layer => layer.place == site.place)
        lost = chart.columns().map(
          column => here
            .filter(layer => chart.answer(layer.resin, column) == :yes)
            .map(layer => layer.line)
        )
        usable = chart.columns().filter(
          column => lost[column].any(line => asked.has(line))
            and not lost[column].any(line => not asked.has(line))
            and not here.any(layer => chart.answer(layer.resin, column) == :unsure)
        )
        ranked = usable.sorted_by(column => (-lost[column].size, column))
        best = ranked.first() else break
        text.add("{quoted(sites[0].specimen)} {quoted(site.joint)} wash with ")
        text.add("{quoted(chart.heading[best].shown)} dissolving ")
        text.add(lost[best].sorted().map(line => "{line}").join(", ") + "\n")
        left.retain(layer => not lost[best].has(layer.line))
      }
    }
  }

  (text, left)
}

// What --remove prints on standard output and on standard error.
pub fn removal(ledger: Ledger, asked: [Int]) -> (Text, Text) {
  chart = ledger.chart
  (plan, left) = wash_off(ledger, asked)
  var errors = ""
  for line in Set.of(asked).keys().sorted() {
    start = "no plan: line {line}:"
    if not ledger.layer_lines().has(line) {
      errors.add("{start} no joint has a layer from that line\n")
    }

    stuck = left.first_where(layer => layer.line == line) else continue
    columns = chart.columns().filter(column => chart.answer(stuck.resin, column) == :yes)
    if columns.is_empty() {
      errors.add("{start} no solvent in the table is known to dissolve {stuck.resin_name}\n")
    }

    for column in columns {
      solvent = chart.heading[column].shown
      for layer in left.filter(layer => layer.place == stuck.place) {
        mention = "the {layer.resin_name} from line {layer.line}"
        if chart.answer(layer.resin, column) == :unsure {
          errors.add("{start} the table doesn't say whether {solvent} dissolves {mention}\n")
        } else if chart.answer(layer.resin, column) == :yes and not asked.has(layer.line) {
          errors.add("{start} {solvent} would also dissolve {mention}\n")
        }
      }
    }
  }

  if errors.is_empty() { (plan, "") } else { ("", errors) }
}
