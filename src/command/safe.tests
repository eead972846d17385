// Examples of the whole command, with --safe.
import server/scenarios { CommandResult }
import ../main { expect_run }

test "--safe adds a line to each joint" with scenarios {
  log = """
    H-1 jaw apply shellac in ethanol
    H-1 jaw apply epoxy
    H-1 rib apply "Paraloid B-72" in acetone
    H-1 rib apply wax
    H-1 rib apply "hide glue" in water
    H-2 skull register

    """
  expect_run("--safe", log, CommandResult {
    stdout: """
      Specimen H-1
        jaw: current consolidant epoxy
          line 2: epoxy
          line 1: shellac in ethanol
          safe solvents: White Spirit, water
        rib: current consolidant hide glue
          line 5: hide glue in water
          line 4: wax
          line 3: Paraloid B-72 in acetone
          no safe solvent

      Specimen H-2
        skull: no consolidant
          safe solvents: acetone, ethanol, White Spirit, water

      6 steps accepted, 0 rejected, 0 malformed

      """,
  })
}

test "--safe quotes a solvent whose name has a comma" with scenarios {
  table_text = """
    resin ethanol "ethanol, 10% in water" "white spirit" 1,4-dioxane
    shellac yes no no no

    """
  stdout = """
    Specimen H
      jaw: current consolidant shellac
        line 1: shellac
        safe solvents: "ethanol, 10% in water", white spirit, "1,4-dioxane"

    1 step accepted, 0 rejected, 0 malformed

    """
  expect_run("--safe", "H jaw apply shellac\n", CommandResult { stdout }, table_text)
}

test "a log that has only comments gets just the counts" with scenarios {
  stdout = "0 steps accepted, 0 rejected, 0 malformed\n"
  expect_run("--safe", "### Field jacket 12\n\n# H jaw apply shellac\n", CommandResult { stdout })
}
