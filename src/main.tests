// Runs the real main on a simulated machine, and tests its arguments, its files and its exit codes.
// Each feature's examples are in command/, and the generated tests are in model/comparisons.tests.
import server/scenarios { CommandResult, run_command, write_file }

// Every example of the whole command uses this table, unless it needs an odd one. It differs from
// that of samples.tests in having names that need quotes, and a solvent with capitals to keep.
pub const lab_table = """
  resin            acetone  ethanol  "White Spirit"  water
  "Paraloid B-72"  yes      yes      no              no
  "Butvar B-98"    no       yes      no              no
  epoxy            no       no       no              no
  shellac          ?        yes      no              no
  wax              no       no       yes             no
  "hide glue"      no       ?        no              yes

  """

pub const warning_text = "warning: the comment may hide a solvent or a step, and isn't checked"

// Runs the scene on a simulated machine that has the real main, and the lab's table in table.txt.
pub fn with_tool(scene: fn()) {
  scenarios.run(main, autostart: false, files: [("table.txt", lab_table)], scene)
}

// Gives the log as a file and as standard input. Errors are expected under the file's name.
pub fn expect_run(options: Str, log: Str, expected: CommandResult, table_text: Str = lab_table) {
  with_tool(() => {
    write_file("table.txt", table_text)
    write_file("log.txt", log)
    expect run_command("{options} table.txt log.txt") == expected
    expect run_command("table.txt {options}", input: log)
      == CommandResult { ..expected, stderr: expected.stderr.replace("log.txt", "<stdin>") }
  })
}

const epoxy_report = "Specimen T-1\n  jaw: current consolidant epoxy\n    line 1: epoxy\n\n"

test "a sound log exits with 0, from a file or from standard input" with scenarios {
  log = each("T-1 jaw apply epoxy", "\u{feff}T-1 jaw apply epoxy\r\n\r\n")
  stdout = "{epoxy_report}1 step accepted, 0 rejected, 0 malformed\n"
  expect_run("", log, CommandResult { stdout })
}

test "a byte-order mark in the middle of a log doesn't turn a comment into a step" with scenarios {
  second_file = each("\u{feff}# Tomorrow, apply shellac\n", "\u{feff}# Second day\n")
  stdout = "{epoxy_report}1 step accepted, 0 rejected, 0 malformed\n"
  expect_run("", "T-1 jaw apply epoxy\n{second_file}", CommandResult { stdout })
}

test "an undeclared layer's error names both lines, and the log is read to its end" with scenarios {
  log = "T-1 jaw apply shellac\nT-1 jaw wash with ethanol\nT-1 jaw apply epoxy\n"
  expect_run("", log, CommandResult {
    exit_code: 1,
    stderr: "log.txt:2: rejected: T-1, jaw: ethanol would dissolve the shellac from line 1, which isn't declared\n",
    stdout: """
      Specimen T-1
        jaw: current consolidant epoxy
          line 3: epoxy
          line 1: shellac

      2 steps accepted, 1 rejected, 0 malformed

      """,
  })
}

test "a malformed step exits with 1" with scenarios {
  expect_run("", "T-1 jaw apply epoxy\nT-1 jaw apply\n", CommandResult {
    exit_code: 1,
    stderr: "log.txt:2: malformed: expected a resin, but the line ends\n",
    stdout: "{epoxy_report}1 step accepted, 0 rejected, 1 malformed\n",
  })
}

test "a substance that's missing from the table is rejected, and makes no joint" with scenarios {
  log = """
    H rib apply Glyptal
    H skull wash with toluene
    H jaw apply epoxy
    H jaw apply wax in toluene

    """
  expect_run("", log, CommandResult {
    exit_code: 1,
    stderr: """
      log.txt:1: rejected: H, rib: the table has no resin called Glyptal
      log.txt:2: rejected: H, skull: the table has no solvent called toluene
      log.txt:4: rejected: H, jaw: the table has no solvent called toluene

      """,
    stdout: """
      Specimen H
        jaw: current consolidant epoxy
          line 3: epoxy

      1 step accepted, 3 rejected, 0 malformed

      """,
  })
}

test "a short row stops the run, though the log doesn't use it" with scenarios {
  table_text = "resin acetone water\nepoxy no no\nshellac no\n"
  stderr = "table.txt:3: expected 2 answers after shellac, but found 1\n"
  expect_run("", "H jaw apply epoxy\n", CommandResult { exit_code: 2, stderr }, table_text)
}

test "a bad table or a missing file exits with 2, and gives no report" with scenarios {
  with_tool(() => {
    write_file("empty", "")
    write_file("short", "resin water\nepoxy\n")
    expect run_command("empty")
      == CommandResult { exit_code: 2, stderr: "empty: the table is empty\n" }
    expect run_command("short") == CommandResult {
      exit_code: 2,
      stderr: "short:2: expected 1 answer after epoxy, but found 0\n",
    }

    for arguments in ["lost", "table.txt lost"] {
      expect run_command(arguments)
        == CommandResult { exit_code: 2, stderr: "adhesive-log: lost: no such file or folder\n" }
    }

    expect run_command("").exit_code == 2
  })
}

test "the help gives the grammar and the options" with scenarios {
  with_tool(() => {
    help = run_command("--help").stdout
    expect help.contains("SPECIMEN JOINT wash with SOLVENT")
    expect help.contains("SPECIMEN JOINT register") and help.contains("dissolving RESIN")
    expect help.contains("--safe") and help.contains("--remove LINES")
  })
}

test "a log with a rejected or a malformed line gets no advice" with scenarios {
  option = each("--safe", "--remove 3")
  (line, error) = each(
    (
      "H-1 jwa apply \"Paraloid B-72\" in acetone",
      "rejected: H-1, jwa: this joint isn't registered",
    ),
    ("H-1 jaw apply", "malformed: expected a resin, but the line ends"),
  )
  expect_run(option, "H-1 jaw register\n{line}\n{each("", "H-1 jaw apply wax\n")}", CommandResult {
    exit_code: 1,
    stderr: "log.txt:2: {error}\nno advice: the log has errors\n",
  })
}

test "both options, a repeated one or a bad list exits with 2, before the log is read"
    with scenarios {
  options = each(
    "--safe --remove 1",
    "--remove 1 --remove 2",
    "--remove",
    "--remove ''",
    "--remove 0",
    "--remove -1",
    "--remove 1,",
    "--remove 1,,2",
    "--remove '1, 2'",
  )
  with_tool(() => {
    actual = run_command("table.txt {options}", input: "T-1 jaw\n")
    expect actual.exit_code == 2 and actual.stdout == ""
    expect actual.stderr.contains("--remove") and not actual.stderr.contains("malformed")
  })
}

test "the error for both options says that they don't go together" with scenarios {
  stderr = "adhesive-log: --safe and --remove can't be given together (see --help)\n"
  expect_run("--safe --remove 1", "H jaw apply shellac\n", CommandResult { exit_code: 2, stderr })
}
