// Examples of the whole command, on logs that declare the layers that they dissolve.
import server/scenarios { CommandResult }
import ../main { expect_run }

test "a name declares a buried layer, on the step's own joint" with scenarios {
  log = """
    # Field jacket 12
    H-1 jaw apply shellac in ethanol
    H-1 jaw apply epoxy
    H-1 rib apply shellac in ethanol
    H-1 jaw wash with ethanol dissolving SHELLAC  # old repair

    """
  expect_run("", log, CommandResult {
    stdout: """
      Specimen H-1
        jaw: current consolidant epoxy
          line 3: epoxy
        rib: current consolidant shellac
          line 4: shellac in ethanol

      4 steps accepted, 0 rejected, 0 malformed

      """,
  })
}

test "a coat can be renewed again and again by its own name" with scenarios {
  log = """
    H-1 jaw register
    H-1 jaw apply "Paraloid B-72" in acetone
    H-1 jaw apply "Paraloid B-72" in acetone dissolving "Paraloid B-72"

    H-1 jaw apply "Paraloid B-72" in acetone dissolving "paraloid b-72"

    """
  expect_run("", log, CommandResult {
    stdout: """
      Specimen H-1
        jaw: current consolidant Paraloid B-72
          line 5: Paraloid B-72 in acetone

      4 steps accepted, 0 rejected, 0 malformed

      """,
  })
}

test "a name is refused if the joint has no layer of that resin" with scenarios {
  log = """
    H-1 rib apply shellac in ethanol
    H-1 jaw apply epoxy
    H-1 jaw wash with ethanol dissolving shellac
    H-1 jaw apply wax in "White Spirit" dissolving wax
    H-1 jaw wash with water dissolving Glyptal

    """
  expect_run("", log, CommandResult {
    exit_code: 1,
    stderr: """
      log.txt:3: rejected: H-1, jaw: shellac is declared, but the joint has no layer of that resin
      log.txt:4: rejected: H-1, jaw: wax is declared, but the joint has no layer of that resin
      log.txt:5: rejected: H-1, jaw: Glyptal is declared, but the joint has no layer of that resin

      """,
    stdout: """
      Specimen H-1
        rib: current consolidant shellac
          line 1: shellac in ethanol
        jaw: current consolidant epoxy
          line 2: epoxy

      2 steps accepted, 3 rejected, 0 malformed

      """,
  })
}

test "a name gets the same errors as its layer's line" with scenarios {
  declared = each("shellac", "1")
  log = """
    H-1 jaw apply shellac in ethanol
    H-1 jaw wash with water dissolving {declared}
    H-1 jaw wash with acetone dissolving {declared}
    H-1 jaw apply epoxy dissolving {declared}

    """
  expect_run("", log, CommandResult {
    exit_code: 1,
    stderr: """
      log.txt:2: rejected: H-1, jaw: the shellac from line 1 is declared, but this step wouldn't dissolve it
      log.txt:3: rejected: H-1, jaw: the table doesn't say whether acetone dissolves the shellac from line 1
      log.txt:4: rejected: H-1, jaw: the shellac from line 1 is declared, but this step wouldn't dissolve it

      """,
    stdout: """
      Specimen H-1
        jaw: current consolidant shellac
          line 1: shellac in ethanol

      1 step accepted, 3 rejected, 0 malformed

      """,
  })
}

test "a name has to stand alone, and digits in quotes are still lines" with scenarios {
  log = """
    H-1 jaw apply shellac in ethanol
    H-1 jaw apply "Butvar B-98"
    H-1 jaw wash with ethanol dissolving shellac "Butvar B-98"
    H-1 jaw wash with ethanol dissolving shellac 2
    H-1 jaw wash with ethanol dissolving 1, "Butvar B-98"
    H-1 jaw wash with ethanol dissolving 0
    H-1 jaw wash with ethanol dissolving "1,2"

    """
  expect_run("", log, CommandResult {
    exit_code: 1,
    stderr: """
      log.txt:3: malformed: expected the end of the step, but found 'Butvar B-98'
      log.txt:4: malformed: expected the end of the step, but found '2'
      log.txt:5: malformed: expected the line number of a layer, but found 'Butvar B-98'
      log.txt:6: malformed: expected the line number of a layer, but found '0'

      """,
    stdout: "Specimen H-1\n  jaw: no consolidant\n\n3 steps accepted, 0 rejected, 4 malformed\n",
  })
}

test "a rejected step's line can't be declared, and a repeated line is harmless" with scenarios {
  log = """
    H jaw apply "Paraloid B-72" in acetone
    H jaw apply epoxy
    H jaw apply wax
    H jaw apply shellac in ethanol
    H jaw wash with ethanol dissolving 1, 4
    H jaw apply shellac in ethanol dissolving 1 1

    """
  expect_run("", log, CommandResult {
    exit_code: 1,
    stderr: """
      log.txt:4: rejected: H, jaw: ethanol would dissolve the Paraloid B-72 from line 1, which isn't declared
      log.txt:5: rejected: H, jaw: line 4 is declared, but the joint has no layer from that line

      """,
    stdout: """
      Specimen H
        jaw: current consolidant shellac
          line 6: shellac in ethanol
          line 3: wax
          line 2: epoxy

      4 steps accepted, 2 rejected, 0 malformed

      """,
  })
}
