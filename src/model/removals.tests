// The plans and refusals that the model expects of --remove.
import ./model { Layer, Model }

// The model's names need quotes for these two reasons alone.
fn quoted(name: Str) -> Text {
  if name.has(' ') or name.starts_with("#") { "\"{name}\"" } else { name }
}

// Returns the text of every usable wash, and the layers that they leave on all joints.
fn wash_off(model: Model, asked: [Int]) -> (Text, List<Layer>) {
  var text = "\n", left = copy model.layers
  for sites in model.sections() {
    for site in sites {
      loop {
        here = left.filter(layer => layer.place == site.place)
        lost = model.chart.columns().map(
          column => here
            .filter(layer => model.chart.answer(layer.resin, column) == :yes)
            .map(layer => layer.line)
        )
        usable = model.chart.columns().filter(
          column => lost[column].any(line => asked.has(line))
            and not lost[column].any(line => not asked.has(line))
            and not here.any(layer => model.chart.answer(layer.resin, column) == :unsure)
        )
        ranked = usable.sorted_by(column => (-lost[column].size, column))
        best = ranked.first() else break
        text.add("{quoted(sites[0].specimen)} {quoted(site.joint)} wash with ")
        text.add("{quoted(model.chart.heading[best].shown)} dissolving ")
        text.add(lost[best].sorted().map(line => "{line}").join(", ") + "\n")
        left.retain(layer => not lost[best].has(layer.line))
      }
    }
  }

  (text, left)
}

// What --remove prints on standard output and on standard error.
pub fn removal(model: Model, asked: [Int]) -> (Text, Text) {
  (plan, left) = wash_off(model, asked)
  var errors = ""
  for line in Set.of(asked).keys().sorted() {
    start = "no plan: line {line}:"
    if not model.layer_lines().has(line) {
      errors.add("{start} no joint has a layer from that line\n")
    }

    stuck = left.first_where(layer => layer.line == line) else continue
    columns =
      model.chart.columns().filter(column => model.chart.answer(stuck.resin, column) == :yes)
    if columns.is_empty() {
      errors.add("{start} no solvent in the table is known to dissolve {stuck.resin_name}\n")
    }

    for column in columns {
      solvent = model.chart.heading[column].shown
      for layer in left.filter(layer => layer.place == stuck.place) {
        mention = "the {layer.resin_name} from line {layer.line}"
        if model.chart.answer(layer.resin, column) == :unsure {
          errors.add("{start} the table doesn't say whether {solvent} dissolves {mention}\n")
        } else if model.chart.answer(layer.resin, column) == :yes and not asked.has(layer.line) {
          errors.add("{start} {solvent} would also dissolve {mention}\n")
        }
      }
    }
  }

  if errors.is_empty() { (plan, "") } else { ("", errors) }
}
