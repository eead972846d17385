import ./samples

fn layer(line: Int, resin: Str) -> Layer { Layer { line, resin: Name(resin), carrier: none } }

fn against(action: Str, layers: [Layer]) -> List<Objection> {
  objections(samples.step("T-1 jaw {action}"), layers, samples.grid())
}

test "a solvent may touch layers that it spares" {
  expect against(each("wash with acetone", "apply B-72 in acetone"), [
    layer(1, "B-98"),
    layer(2, "epoxy"),
  ]).is_empty()
}

test "a resin without a solvent dissolves nothing" {
  expect against("apply epoxy", [layer(1, "B-72"), layer(2, "shellac")]).is_empty()
}

test "a buried layer has to be declared, by a wash and by a carrier" {
  action = each("wash with acetone", "apply epoxy in acetone")
  layers = [layer(1, "B-72"), layer(2, "epoxy"), layer(3, "epoxy")]
  expect against(action, layers) == [:undeclared(Name("acetone"), layers[0])]
  expect against("{action} dissolving 1", layers).is_empty()
}

test "declaring one layer doesn't cover another of the same resin" {
  layers = [layer(1, "B-72"), layer(2, "B-72")]
  expect against("wash with acetone dissolving 2", layers)
    == [:undeclared(Name("acetone"), layers[0])]
}

test "a missing substance is refused, even on a bare joint" {
  expect against("apply PVAc", []) == [:unknown_resin(Name("PVAc"))]
  expect against("wash with toluene", each([], [layer(1, "epoxy")][..]))
    == [:unknown_solvent(Name("toluene"))]
  expect against("apply water in epoxy", [])
    == [:unknown_resin(Name("water")), :unknown_solvent(Name("epoxy"))]
}

test "an unanswered pair is refused, declared or not" {
  layers = [layer(1, "shellac")]
  expect against(each("wash with acetone", "wash with acetone dissolving 1"), layers)
    == [:unknown_effect(Name("acetone"), layers[0])]
}

test "a declaration has to be true" {
  layers = [layer(1, "B-72")]
  expect against(each("wash with water dissolving 1", "apply epoxy dissolving 1"), layers)
    == [:not_dissolved(layers[0])]
  expect against("wash with acetone dissolving 1, 2", layers) == [:no_such_layer(2)]
}

test "a name is checked as its layer's line would be, at any depth" {
  action = each("wash with acetone", "wash with ethanol", "apply epoxy", "apply PVAc in toluene")
  layers = [layer(1, "shellac"), layer(2, "B-72"), layer(3, "epoxy")]
  named = layers[each(0..3)]
  expect against("{action} dissolving {named.resin.spelling.upper_ascii()}", layers)
    == against("{action} dissolving {named.line}", layers)
}

test "a name never means the step's own layer, and needn't be in the table to be refused" {
  name = each("B-72", "PVAc")
  expect against("apply B-72 in acetone dissolving {name}", [layer(1, "epoxy")])
    == [:no_such_resin(Name(name))]
}

test "a name that fits a surface coat and a buried one declares neither" {
  layers = [layer(1, "B-72"), layer(2, "epoxy"), layer(3, "b-72")]
  ambiguous = Objection.ambiguous_resin(Name("B-72"), [1, 3])
  expect against("wash with acetone dissolving B-72", layers)
    == [:undeclared(Name("acetone"), layers[0]), :undeclared(Name("acetone"), layers[2]), ambiguous]
  expect against(each("wash with water", "apply epoxy") + " dissolving B-72", layers) == [ambiguous]
}
