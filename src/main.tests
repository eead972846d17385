// These tests run the real main on a simulated machine.
import server/scenarios { CommandResult, run_command, write_file }
import ./charts { Answers, Chart, Damage }
import ./model { Coats, Entry, Model, NamedStep, Registrations }
import ./pen { Pen }
import ./words

// Every example of the whole command uses this table, unless it needs an odd one. It differs from
// that of samples.tests in having names that need quotes, and a solvent with capitals to keep.
pub const lab_table = """
  resin            acetone  ethanol  "White Spirit"  water
  "Paraloid B-72"  yes      yes      no              no
  "Butvar B-98"    no       yes      no              no
  epoxy            no       no       no              no
  shellac          ?        yes      no              no
  wax              no       no       yes             no
  "hide glue"      no       ?        no              yes

  """

pub const warning_text = "warning: the comment may hide a solvent or a step, and isn't checked"

// Runs the scene on a simulated machine that has the real main, and the lab's table in table.txt.
pub fn with_tool(scene: fn()) {
  scenarios.run(main, autostart: false, files: [("table.txt", lab_table)], scene)
}

// Gives the log as a file and as standard input. Errors are expected under the file's name.
pub fn expect_run(options: Str, log: Str, expected: CommandResult, table_text: Str = lab_table) {
  with_tool(() => {
    write_file("table.txt", table_text)
    write_file("log.txt", log)
    expect run_command("{options} table.txt log.txt") == expected
    expect run_command("table.txt {options}", input: log)
      == CommandResult { ..expected, stderr: expected.stderr.replace("log.txt", "<stdin>") }
  })
}

const epoxy_report = "Specimen T-1\n  jaw: current consolidant epoxy\n    line 1: epoxy\n\n"

test "a sound log exits with 0, from a file or from standard input" with scenarios {
  log = each("T-1 jaw apply epoxy", "\u{feff}T-1 jaw apply epoxy\r\n\r\n")
  stdout = "{epoxy_report}1 step accepted, 0 rejected, 0 malformed\n"
  expect_run("", log, CommandResult { stdout })
}

test "a byte-order mark in the middle of a log doesn't turn a comment into a step" with scenarios {
  second_file = each("\u{feff}# Tomorrow, apply shellac\n", "\u{feff}# Second day\n")
  stdout = "{epoxy_report}1 step accepted, 0 rejected, 0 malformed\n"
  expect_run("", "T-1 jaw apply epoxy\n{second_file}", CommandResult { stdout })
}

test "an undeclared layer's error names both lines, and the log is read to its end" with scenarios {
  log = "T-1 jaw apply shellac\nT-1 jaw wash with ethanol\nT-1 jaw apply epoxy\n"
  expect_run("", log, CommandResult {
    exit_code: 1,
    stderr: "log.txt:2: rejected: T-1, jaw: ethanol would dissolve the shellac from line 1, which isn't declared\n",
    stdout: """
      Specimen T-1
        jaw: current consolidant epoxy
          line 3: epoxy
          line 1: shellac

      2 steps accepted, 1 rejected, 0 malformed

      """,
  })
}

test "a malformed step exits with 1" with scenarios {
  expect_run("", "T-1 jaw apply epoxy\nT-1 jaw apply\n", CommandResult {
    exit_code: 1,
    stderr: "log.txt:2: malformed: expected a resin, but the line ends\n",
    stdout: "{epoxy_report}1 step accepted, 0 rejected, 1 malformed\n",
  })
}

test "a bad table or a missing file exits with 2, and gives no report" with scenarios {
  with_tool(() => {
    write_file("empty", "")
    write_file("short", "resin water\nepoxy\n")
    expect run_command("empty")
      == CommandResult { exit_code: 2, stderr: "empty: the table is empty\n" }
    expect run_command("short") == CommandResult {
      exit_code: 2,
      stderr: "short:2: expected 1 answer after epoxy, but found 0\n",
    }

    for arguments in ["lost", "table.txt lost"] {
      expect run_command(arguments)
        == CommandResult { exit_code: 2, stderr: "adhesive-log: lost: no such file or folder\n" }
    }

    expect run_command("").exit_code == 2
  })
}

test "the help gives the grammar and the options" with scenarios {
  with_tool(() => {
    help = run_command("--help").stdout
    expect help.contains("SPECIMEN JOINT wash with SOLVENT")
    expect help.contains("SPECIMEN JOINT register") and help.contains("dissolving RESIN")
    expect help.contains("--safe") and help.contains("--remove LINES")
  })
}

test "a log with a rejected or a malformed line gets no advice" with scenarios {
  option = each("--safe", "--remove 3")
  (line, error) = each(
    (
      "H-1 jwa apply \"Paraloid B-72\" in acetone",
      "rejected: H-1, jwa: this joint isn't registered",
    ),
    ("H-1 jaw apply", "malformed: expected a resin, but the line ends"),
  )
  expect_run(option, "H-1 jaw register\n{line}\n{each("", "H-1 jaw apply wax\n")}", CommandResult {
    exit_code: 1,
    stderr: "log.txt:2: {error}\nno advice: the log has errors\n",
  })
}

test "both options, a repeated one or a bad list exits with 2, before the log is read"
    with scenarios {
  options = each(
    "--safe --remove 1",
    "--remove 1 --remove 2",
    "--remove",
    "--remove ''",
    "--remove 0",
    "--remove -1",
    "--remove 1,",
    "--remove 1,,2",
    "--remove '1, 2'",
  )
  with_tool(() => {
    actual = run_command("table.txt {options}", input: "T-1 jaw\n")
    expect actual.exit_code == 2 and actual.stdout == ""
    expect actual.stderr.contains("--remove") and not actual.stderr.contains("malformed")
  })
}

fn line_numbers(messages: [Str]) -> List<Int> {
  messages.filter_map(message => message.split(':').get(1)?.to_int())
}

fn lines_with_errors(run: CommandResult) -> Set<Int> {
  Set.of(line_numbers(run.stderr.lines().filter(message => not message.ends_with(warning_text))))
}

fn expect_match(take expected: Model) {
  with_tool(() => {
    write_file("table.txt", expected.table_file())
    actual = run_command("table.txt", input: expected.log_file())
    expect actual.stdout == expected.report()
    expect actual.exit_code == if expected.bad_lines.is_empty() { 0 } else { 1 }

    errors = actual.stderr.lines()
    expect line_numbers(errors).is_sorted()
    expect errors.filter(error => error.ends_with(warning_text)) == expected.warnings.lines()
    expect lines_with_errors(actual) == expected.bad_lines
    expect errors.filter(error => error.ends_with("isn't declared")).join("\n")
      == expected.undeclared_errors.join("\n")
    expect errors.filter(error => error.contains(": this joint ")).join("\n")
      == expected.joint_errors.join("\n")
    expect errors.filter(error => error.contains(" of that resin")).join("\n")
      == expected.name_errors.join("\n")
  })
}

test "matches a plain model" (answers: Answers, entries: List<Entry>, seed: u64) with scenarios {
  expect_match(Model(answers, entries, [], seed))
}

test "matches the model when joints are registered" (
  answers: Answers,
  entries: List<Entry>,
  registrations: Registrations,
  seed: u64,
) with scenarios {
  expect_match(Model(answers, entries, registrations, seed))
}

test "a log that declares by name matches the model, and comments don't change what's accepted" (
  answers: Answers,
  coats: Coats,
  named: List<NamedStep>,
  seed: u64,
) with scenarios {
  entries = model.coat_entries(coats) + named.map(step => Entry.named(step))
  var expected = Model(answers, entries, [], seed)
  expect_match(expected)

  (padded, numbers) = expected.padded_log_file()
  with_tool(() => {
    write_file("table.txt", expected.table_file())
    before = run_command("table.txt", input: expected.log_file())
    after = run_command("table.txt", input: padded)
    expect lines_with_errors(after)
      == Set.of(lines_with_errors(before).map(line => numbers[line - 1]))
    expect after.stdout.lines().last() == before.stdout.lines().last()
  })
}

test "no apply or wash that would be accepted is swallowed by a step's comment in silence" (
  answers: Answers,
  entries: List<Entry>,
  coats: Coats,
  seed: u64,
) with scenarios {
  var sound = Model(answers, model.coat_entries(coats) + entries, [], seed, is_sound: true)
  var writer = Pen(seed), joined = "", expected = ""
  swallowed = sound.log_file().utf8_lossy().lines().filter(line => not words.split(line).is_empty())
  for index, line in swallowed {
    comment = writer.pick(["", "end of Monday", "a 2\" crack ", "\"loose", "apply", "in \""])
    joined.add("H joint-{index} register  # {comment}{line}\n")
    expected.add("<stdin>:{index + 1}: {warning_text}\n")
  }

  with_tool(() => {
    write_file("table.txt", sound.table_file())
    actual = run_command("table.txt", input: joined)
    expect actual.stderr == expected and actual.exit_code == 0
  })
}

// The lines of the layers in a report.
fn layer_lines(report: Str) -> Set<Int> {
  Set.of(
    report.lines().filter_map(line => (try line.strip_prefix("    line ")).cut(':').0.to_int())
  )
}

test "advice matches the model, and a plan that's added to its log does what was asked" (
  answers: Answers,
  entries: List<Entry>,
  coats: Coats,
  registrations: Registrations?,
  seed: u64,
) with scenarios {
  all_entries = model.coat_entries(coats) + entries
  var expected = Model(
    answers,
    all_entries,
    if registrations is some(drawn) { drawn[..] } else { [] },
    seed,
    is_sound: true,
  )
  log = expected.log_file()
  with_tool(() => {
    write_file("table.txt", expected.table_file())
    expect run_command("--safe table.txt", input: log)
      == CommandResult { stdout: expected.report(lists_safe: true), stderr: expected.warnings }

    for _ in 0..4 {
      asked = expected.draw_request()
      (stdout, refusals) = expected.removal(asked)
      stderr = expected.warnings + refusals
      actual = run_command("--remove {asked.map(line => "{line}").join(",")} table.txt", input: log)
      expect actual
        == CommandResult { exit_code: if refusals == "" { 0 } else { 1 }, stdout, stderr }
      if actual.exit_code != 0 { continue }

      after = run_command("table.txt", input: concat([log, actual.stdout]))
      expect after.exit_code == 0
      expect layer_lines(after.stdout) == Set.of(expected.layer_lines()).difference(Set.of(asked))
    }
  })
}

test "a damaged table stops the run at its bad line" (answers: Answers, damage: Damage, seed: u64)
    with scenarios {
  var writer = Pen(seed)
  chart = Chart(answers, edit writer, at_least: 1)
  (file, bad_line) = chart.damaged_file(damage, edit writer)
  with_tool(() => {
    write_file("table.txt", file)
    actual = run_command("table.txt", input: "T-1 jaw apply paraloid\n")
    expect actual.exit_code == 2 and actual.stdout == ""
    expect actual.stderr.starts_with("table.txt:{bad_line}: ") and actual.stderr.lines().size == 1
  })
}
