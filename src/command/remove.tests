// Examples of the whole command, with --remove.
import server/scenarios { CommandResult }
import ../main { expect_run }

test "--remove prints washes, of which one may clear the way for another" with scenarios {
  log = """
    H-204 "left femur" register
    H-204 "left femur" apply shellac in ethanol
    H-204 "left femur" apply "Paraloid B-72"
    H-204 "left femur" apply epoxy
    h-204 "Left Femur" apply "hide glue" in water

    """
  expect_run("--remove 3,2,5", log, CommandResult {
    stdout: """

      H-204 "left femur" wash with water dissolving 5
      H-204 "left femur" wash with ethanol dissolving 2, 3

      """,
  })
}

test "a plan follows the report's order, and quotes only what the log needs" with scenarios {
  log = """
    "#12" jaw apply "Butvar B-98" in ethanol
    "H-1" rib apply wax
    H-1 rib apply "Paraloid B-72"
    "#12" tooth apply "Paraloid B-72"
    H-1 rib apply "Butvar B-98"
    "#12" jaw apply "Paraloid B-72" in acetone
    "#12" tooth apply wax  # for the mould
    """
  expect_run("--remove 6,2,5,3,4,2,7", log, CommandResult {
    stdout: """

      "#12" jaw wash with acetone dissolving 6
      "#12" tooth wash with acetone dissolving 4
      "#12" tooth wash with "White Spirit" dissolving 7
      H-1 rib wash with ethanol dissolving 3, 5
      H-1 rib wash with "White Spirit" dissolving 2

      """,
  })
}

test "a plan spells a specimen as its first step did, and LINES may have leading zeros"
    with scenarios {
  log = "UCMP-7 rib apply epoxy\nH jaw apply wax\nucmp-7 Jaw apply shellac\n"
  expect_run("--remove 002,03", log, CommandResult {
    stdout: """

      UCMP-7 Jaw wash with ethanol dissolving 3
      H jaw wash with "White Spirit" dissolving 2

      """,
  })
}

test "one layer that can't be taken off means no plan for any joint" with scenarios {
  log = """
    H-1 jaw apply "Butvar B-98" in ethanol
    H-1 jaw apply "Paraloid B-72" in acetone
    H-1 rib apply wax

    """
  expect_run("--remove 1,3", log, CommandResult {
    exit_code: 1,
    stderr: "no plan: line 1: ethanol would also dissolve the Paraloid B-72 from line 2\n",
  })
}

test "each solvent that dissolves an asked layer gets its own reasons" with scenarios {
  log = "H-1 jaw apply shellac in ethanol\nH-1 jaw apply \"Paraloid B-72\"\n"
  expect_run("--remove 2", log, CommandResult {
    exit_code: 1,
    stderr: """
      no plan: line 2: the table doesn't say whether acetone dissolves the shellac from line 1
      no plan: line 2: ethanol would also dissolve the shellac from line 1

      """,
  })
}

test "there's no plan for a resin that nothing dissolves" with scenarios {
  expect_run("--remove 2", "H-1 jaw register\nH-1 jaw apply epoxy\n", CommandResult {
    exit_code: 1,
    stderr: "no plan: line 2: no solvent in the table is known to dissolve epoxy\n",
  })
}

test "there's no plan for a layer that's already gone" with scenarios {
  log = """
    H-1 jaw apply "Paraloid B-72" in acetone
    H-1 jaw apply "Butvar B-98" in ethanol dissolving 1

    """
  expect_run("--remove 1", log, CommandResult {
    exit_code: 1,
    stderr: "no plan: line 1: no joint has a layer from that line\n",
  })
}

test "a plan declares by lines, though its log declares by name" with scenarios {
  log = """
    H-1 jaw apply "hide glue" in water
    H-1 jaw apply wax
    H-1 jaw apply "Butvar B-98" in water dissolving "hide glue"

    """
  expect_run("--remove 2,3", log, CommandResult {
    stdout: """

      H-1 jaw wash with ethanol dissolving 3
      H-1 jaw wash with "White Spirit" dissolving 2

      """,
  })
}
