import ./samples { table_of }

const sample = """
  # From the lab's own trials
  resin            acetone  "white spirit"  water

  "Paraloid B-72"  yes      ?               no
  gelatin          NO       no              Yes  # if it's warm
  """

test "each pair has the answer in its cell" {
  grid = table_of(sample)
  solvents = [Name("Acetone"), Name("white spirit"), Name("water")]
  expect solvents.map(solvent => grid.effect(solvent, Name("paraloid b-72")))
    == [:dissolves, :unknown, :spares]
  expect solvents.map(solvent => grid.effect(solvent, Name("gelatin")))
    == [:spares, :spares, :dissolves]
}

test "the solvents keep the order and spelling of the heading" {
  expect table_of("resin water \" White  Spirit\" ACETONE").solvents.map(solvent => "{solvent}")
    == ["water", "White Spirit", "ACETONE"]
}

test "nothing is known of a substance that's missing" {
  grid = table_of(sample)
  expect grid.effect(Name("toluene"), Name("gelatin")) == :unknown
  expect grid.effect(Name("water"), Name("shellac")) == :unknown
}

test "a solvent isn't a resin, and a resin isn't a solvent" {
  grid = table_of(sample)
  expect grid.has_solvent(Name("water")) and not grid.has_resin(Name("water"))
  expect grid.has_resin(Name("gelatin")) and not grid.has_solvent(Name("gelatin"))
  expect not grid.has_solvent(Name("resin"))
}

test "a table needs a heading" {
  expect table_of(each("", "# to do\n\n")) fails BadTable.empty
  expect table_of("epoxy no") fails BadTable.at_line(
    1,
    "expected a heading: the word 'resin', and then the solvents",
  )
}

test "a pair can't be answered twice" {
  expect table_of("resin water Water") fails BadTable.at_line(1, "Water already has a column")
  expect table_of("resin water\nepoxy no\n\nEpoxy yes") fails BadTable.at_line(
    4,
    "Epoxy already has a row",
  )
}

test "a row has one plain answer for each solvent" {
  expect table_of("resin water acetone\nepoxy no") fails BadTable.at_line(
    2,
    "expected 2 answers after epoxy, but found 1",
  )
  expect table_of("resin water\nhide glue yes") fails BadTable.at_line(
    2,
    "expected 1 answer after hide, but found 2",
  )
  expect table_of("resin water\nepoxy swells") fails BadTable.at_line(
    2,
    "expected 'yes', 'no' or '?', but found 'swells'",
  )
}
