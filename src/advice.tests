import ./samples

// The layers are numbered from 1.
fn pile(resins: [Str]) -> List<Layer> {
  List.filled_by(resins.size, at => Layer { line: at + 1, resin: Name(resins[at]), carrier: none })
}

fn safe_on(resins: [Str]) -> Text {
  safe_solvents(pile(resins), samples.grid()).map(solvent => "{solvent}").join(" ")
}

test "a safe solvent spares every layer, however deeply it's buried" {
  expect safe_on([]) == "acetone ethanol water"
  expect safe_on(["B-98", "epoxy"]) == "acetone water"
  expect safe_on(["B-72", "epoxy", "B-98"]) == "water"
}

test "a ? isn't safe" { expect safe_on(["shellac"]) == "water" }
