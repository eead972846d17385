import ./samples

// The layers are numbered from 1.
fn pile(resins: [Str]) -> List<Layer> {
  List.filled_by(resins.size, at => Layer { line: at + 1, resin: Name(resins[at]), carrier: none })
}

fn safe_on(resins: [Str]) -> Text {
  safe_solvents(pile(resins), samples.grid()).map(solvent => "{solvent}").join(" ")
}

test "a safe solvent spares every layer, however deeply it's buried" {
  expect safe_on([]) == "acetone ethanol water"
  expect safe_on(["B-98", "epoxy"]) == "acetone water"
  expect safe_on(["B-72", "epoxy", "B-98"]) == "water"
}

test "a ? isn't safe" { expect safe_on(["shellac"]) == "water" }

// Returns the washes, and the lines of the layers that are left.
fn removal(resins: [Str], asked: [Int]) -> Text {
  Removal { washes, left } = remove(pile(resins), Set.of(asked), samples.grid())
  shown = washes.map(wash => "{wash.solvent} {wash.lines}, ").join("")
  "{shown}leaving {left.map(layer => layer.line)}"
}

test "a wash takes the solvent that removes the most, and the first on a tie" {
  expect removal(["B-72", "epoxy", "B-98"], [3, 1]) == "ethanol [1, 3], leaving [2]"
  expect removal(["B-72", "epoxy"], [1]) == "acetone [1], leaving [2]"
}

test "a layer that wasn't asked for stays, even if another has the same resin" {
  expect removal(["B-72", "B-98"], []) == "leaving [1, 2]"
  expect removal(["B-72", "B-98"], [2]) == "leaving [1, 2]"
  expect removal(["B-72", "B-72"], [2]) == "leaving [1, 2]"
}

test "a ? rules a solvent out, even for a layer that was asked for" {
  expect removal(["shellac", "B-72"], [2]) == "leaving [1, 2]"
  expect removal(["shellac", "B-72", "B-98"], [1, 2]) == "leaving [1, 2, 3]"
}

test "what can be removed is, though another asked layer can't" {
  expect removal(["epoxy", "B-72"], [1, 2]) == "acetone [2], leaving [1]"
}

test "one wash clears the way for the next" {
  grid = samples.table_of("resin a b c\nx yes no no\ny ? yes no\nz no ? yes")
  washes = remove(pile(["x", "x", "y", "z"]), Set.of([1, 2, 3, 4]), grid).washes
  expect washes.map(wash => "{wash.solvent} {wash.lines}") == ["c [4]", "b [3]", "a [1, 2]"]
}

test "a resin that nothing is known to dissolve has one reason" {
  grid = samples.table_of("resin a b\nepoxy no ?")
  expect obstacles(Name("Epoxy"), pile(["Epoxy", "epoxy"]), Set.of([1]), grid)
    == ["no solvent in the table is known to dissolve Epoxy"]
}

test "obstacles go by solvent and then from the oldest, and an asked layer is one only by its ?" {
  left = pile(["B-98", "shellac", "B-72", "epoxy", "b-72"])
  expect obstacles(Name("B-72"), left, Set.of([2, 3]), samples.grid()) == [
    "the table doesn't say whether acetone dissolves the shellac from line 2",
    "acetone would also dissolve the b-72 from line 5",
    "ethanol would also dissolve the B-98 from line 1",
    "ethanol would also dissolve the b-72 from line 5",
  ]
}
