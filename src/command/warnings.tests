// Examples of the whole command, on comments that may hide some work.
import server/scenarios { CommandResult }
import ../main { expect_run, warning_text }

test "a comment that may hide a step's solvent gets a warning" with scenarios {
  log = "H jaw apply shellac\nH jaw apply epoxy # {each("2", "5%")} in ethanol\n"
  stdout = """
    Specimen H
      jaw: current consolidant epoxy
        line 2: epoxy
        line 1: shellac

    2 steps accepted, 0 rejected, 0 malformed

    """
  expect_run("", log, CommandResult { stdout, stderr: "log.txt:2: {warning_text}\n" })
}

test "a comment's words end at punctuation, and a name with spaces needs no quotes" with scenarios {
  log = "H jaw apply wax  # thin coat (5% in white spirit), brushed on\n"
  stdout = """
    Specimen H
      jaw: current consolidant wax
        line 1: wax

    1 step accepted, 0 rejected, 0 malformed

    """
  expect_run("", log, CommandResult { stdout, stderr: "log.txt:1: {warning_text}\n" })
}

test "a step that a comment swallowed gets a warning, and advice is still given" with scenarios {
  log = "H jaw register\nH jaw apply epoxy  # end of MondayH jaw APPLY \"Paraloid B-72\"\n"
  stdout = """
    Specimen H
      jaw: current consolidant epoxy
        line 2: epoxy
        safe solvents: acetone, ethanol, White Spirit, water

    2 steps accepted, 0 rejected, 0 malformed

    """
  expected = CommandResult { stdout, stderr: "log.txt:2: {warning_text}\n" }
  expect_run("--safe", log, expected)
}

test "a wash in a comment gets a warning, and a plan is still given" with scenarios {
  log = "H jaw apply wax  # then wash with \"white spirit\"\n"
  expected = CommandResult {
    stdout: "\nH jaw wash with 1,4-dioxane dissolving 1\n",
    stderr: "log.txt:1: {warning_text}\n",
  }

  expect_run("--remove 1", log, expected, "resin \"white spirit\" 1,4-dioxane\nwax no yes\n")
}

test "other comments get no warning, though they name solvents" with scenarios {
  log = """
    H jaw register  # soaked in water in the field
    H jaw apply shellac in ethanol  # 5% in ethanol
    # H jaw wash with ethanol
    H jaw apply epoxy  # 2" crack in jaw, apply gently
    H jaw wash with water  # brush rinsed in acetone

    """
  stdout = """
    Specimen H
      jaw: current consolidant epoxy
        line 4: epoxy
        line 2: shellac in ethanol

    4 steps accepted, 0 rejected, 0 malformed

    """
  expect_run("", log, CommandResult { stdout })
}
