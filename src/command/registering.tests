// Examples of the whole command, on logs that register their joints.
import server/scenarios { CommandResult }
import ../main { expect_run }

test "a mistyped joint is refused once the log registers" with scenarios {
  log = """
    H-1 jaw register
    H-1 jaw apply "Paraloid B-72" in acetone
    H-1 jwa wash with acetone

    """
  expect_run("", log, CommandResult {
    exit_code: 1,
    stderr: "log.txt:3: rejected: H-1, jwa: this joint isn't registered\n",
    stdout: """
      Specimen H-1
        jaw: current consolidant Paraloid B-72
          line 2: Paraloid B-72 in acetone

      2 steps accepted, 1 rejected, 0 malformed

      """,
  })
}

test "a look-alike letter, a lost accent or another specimen isn't registered" with scenarios {
  log = """
    H-1 côte register
    H-1 côte apply "Paraloid B-72"
    \u{41d}-1 côte wash with acetone
    H-1 cote apply epoxy
    H-2 côte wash with water
    H-1 cote apply epoxy
    h\u{2011}1 CÔTE apply epoxy

    """
  expect_run("", log, CommandResult {
    exit_code: 1,
    stderr: """
      log.txt:3: rejected: \u{41d}-1, côte: this joint isn't registered
      log.txt:4: rejected: H-1, cote: this joint isn't registered
      log.txt:5: rejected: H-2, côte: this joint isn't registered
      log.txt:6: rejected: H-1, cote: this joint isn't registered

      """,
    stdout: """
      Specimen H-1
        côte: current consolidant epoxy
          line 7: epoxy
          line 2: Paraloid B-72

      3 steps accepted, 4 rejected, 0 malformed

      """,
  })
}

test "M1 and m1 can't both be registered" with scenarios {
  log = """
    H-1 M1 register
    H-1 M1 apply "Paraloid B-72"
    H-1 m1 register
    H-1 lower-m1 register
    H-1 lower-m1 apply epoxy

    """
  expect_run("", log, CommandResult {
    exit_code: 1,
    stderr: "log.txt:3: rejected: H-1, m1: this joint already exists, as M1 from line 1\n",
    stdout: """
      Specimen H-1
        M1: current consolidant Paraloid B-72
          line 2: Paraloid B-72
        lower-m1: current consolidant epoxy
          line 5: epoxy

      4 steps accepted, 1 rejected, 0 malformed

      """,
  })
}

test "an old log can start registering at its end" with scenarios {
  log = """
    H-1 jaw apply "Paraloid B-72"
    H-1 rib wash with water
    H-2 skull register
    H-1 jaw wash with acetone dissolving 1
    H-1 rib apply epoxy
    H-1 femur apply epoxy

    """
  expect_run("", log, CommandResult {
    exit_code: 1,
    stderr: "log.txt:6: rejected: H-1, femur: this joint isn't registered\n",
    stdout: """
      Specimen H-1
        jaw: no consolidant
        rib: current consolidant epoxy
          line 5: epoxy

      Specimen H-2
        skull: no consolidant

      5 steps accepted, 1 rejected, 0 malformed

      """,
  })
}

test "a register that's refused doesn't start the checking" with scenarios {
  log = """
    H-1 jaw wash with water
    H-1 jaw register
    H-1 rib register dissolving 1
    H-1 femur apply epoxy

    """
  expect_run("", log, CommandResult {
    exit_code: 1,
    stderr: """
      log.txt:2: rejected: H-1, jaw: this joint already exists, as jaw from line 1
      log.txt:3: malformed: expected the end of the step, but found 'dissolving'

      """,
    stdout: """
      Specimen H-1
        jaw: no consolidant
        femur: current consolidant epoxy
          line 4: epoxy

      2 steps accepted, 1 rejected, 1 malformed

      """,
  })
}

test "register is a keyword in any case, and can be a joint's name" with scenarios {
  log = """
    H-1 "Left Femur" REGISTER  # two pieces
    H-2 "left femur" register
    H-1 register register
    H-1 register apply epoxy
    h-1 "left femur" apply "Paraloid B-72" in ethanol
    """
  expect_run("", log, CommandResult {
    stdout: """
      Specimen H-1
        Left Femur: current consolidant Paraloid B-72
          line 5: Paraloid B-72 in ethanol
        register: current consolidant epoxy
          line 4: epoxy

      Specimen H-2
        left femur: no consolidant

      5 steps accepted, 0 rejected, 0 malformed

      """,
  })
}

test "the line that registered a joint can't be declared" with scenarios {
  log = """
    H-1 jaw register
    H-1 jaw wash with acetone dissolving 1

    """
  expect_run("", log, CommandResult {
    exit_code: 1,
    stderr: "log.txt:2: rejected: H-1, jaw: line 1 is declared, but the joint has no layer from that line\n",
    stdout: """
      Specimen H-1
        jaw: no consolidant

      1 step accepted, 1 rejected, 0 malformed

      """,
  })
}

test "without a register, a mistyped joint still passes as a new one" with scenarios {
  log = """
    H-1 jaw apply "Paraloid B-72"
    H-1 jwa wash with acetone

    """
  expect_run("", log, CommandResult {
    stdout: """
      Specimen H-1
        jaw: current consolidant Paraloid B-72
          line 1: Paraloid B-72
        jwa: no consolidant

      2 steps accepted, 0 rejected, 0 malformed

      """,
  })
}
