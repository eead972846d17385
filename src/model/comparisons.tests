// Compares the whole command with the model, on generated tables and logs.
import server/scenarios { CommandResult, run_command, write_file }
import ../main { warning_text, with_tool }
import ../words
import ./charts { Answers, Chart, Damage }
import ./entries { Entry, NamedStep, Pile, Registrations, pile_entries }
import ./model { Model }
import ./pen { Pen }
import ./removals { removal }
import ./reports { report }

fn line_numbers(messages: [Str]) -> List<Int> {
  messages.filter_map(message => message.split(':').get(1)?.to_int())
}

fn lines_with_errors(run: CommandResult) -> Set<Int> {
  Set.of(line_numbers(run.stderr.lines().filter(message => not message.ends_with(warning_text))))
}

fn expect_match(take model: Model) {
  with_tool(() => {
    write_file("table.txt", model.table_file())
    actual = run_command("table.txt", input: model.log_file())
    expect actual.stdout == report(model.ledger)
    expect actual.exit_code == if model.ledger.bad_lines.is_empty() { 0 } else { 1 }

    errors = actual.stderr.lines()
    expect line_numbers(errors).is_sorted()
    expect errors.filter(error => error.ends_with(warning_text)) == model.ledger.warnings.lines()
    expect lines_with_errors(actual) == model.ledger.bad_lines
    expect errors.filter(error => error.ends_with("isn't declared")).join("\n")
      == model.ledger.undeclared_errors.join("\n")
    expect errors.filter(error => error.contains(": this joint ")).join("\n")
      == model.ledger.joint_errors.join("\n")
    expect errors.filter(error => error.contains(" of that resin")).join("\n")
      == model.ledger.name_errors.join("\n")
  })
}

test "matches a plain model" (answers: Answers, entries: List<Entry>, seed: u64) with scenarios {
  expect_match(Model(answers, entries, [], seed))
}

test "matches the model when joints are registered" (
  answers: Answers,
  entries: List<Entry>,
  registrations: Registrations,
  seed: u64,
) with scenarios {
  expect_match(Model(answers, entries, registrations, seed))
}

test "a log that declares by name matches the model, and comments don't change what's accepted" (
  answers: Answers,
  pile: Pile,
  named: List<NamedStep>,
  seed: u64,
) with scenarios {
  entries = pile_entries(pile) + named.map(step => Entry.named(step))
  var model = Model(answers, entries, [], seed)
  expect_match(model)

  (padded, numbers) = model.padded_log_file()
  with_tool(() => {
    write_file("table.txt", model.table_file())
    before = run_command("table.txt", input: model.log_file())
    after = run_command("table.txt", input: padded)
    expect lines_with_errors(after)
      == Set.of(lines_with_errors(before).map(line => numbers[line - 1]))
    expect after.stdout.lines().last() == before.stdout.lines().last()
  })
}

test "no apply or wash that would be accepted is swallowed by a step's comment in silence" (
  answers: Answers,
  entries: List<Entry>,
  pile: Pile,
  seed: u64,
) with scenarios {
  var sound = Model(answers, pile_entries(pile) + entries, [], seed, is_sound: true)
  var writer = Pen(seed), joined = "", expected = ""
  swallowed = sound.log_file().utf8_lossy().lines().filter(line => not words.split(line).is_empty())
  for index, line in swallowed {
    comment = writer.pick(["", "end of Monday", "a 2\" crack ", "\"loose", "apply", "in \""])
    joined.add("H joint-{index} register  # {comment}{line}\n")
    expected.add("<stdin>:{index + 1}: {warning_text}\n")
  }

  with_tool(() => {
    write_file("table.txt", sound.table_file())
    actual = run_command("table.txt", input: joined)
    expect actual.stderr == expected and actual.exit_code == 0
  })
}

// The lines of the layers in a report.
fn layer_lines(report: Str) -> Set<Int> {
  Set.of(
    report.lines().filter_map(line => (try line.strip_prefix("    line ")).cut(':').0.to_int())
  )
}

test "advice matches the model, and a plan that's added to its log does what was asked" (
  answers: Answers,
  entries: List<Entry>,
  pile: Pile,
  registrations: Registrations?,
  seed: u64,
) with scenarios {
  all_entries = pile_entries(pile) + entries
  var model = Model(
    answers,
    all_entries,
    if registrations is some(drawn) { drawn[..] } else { [] },
    seed,
    is_sound: true,
  )
  log = model.log_file()
  with_tool(() => {
    write_file("table.txt", model.table_file())
    expect run_command("--safe table.txt", input: log) == CommandResult {
      stdout: report(model.ledger, lists_safe: true),
      stderr: model.ledger.warnings,
    }

    for _ in 0..4 {
      asked = model.draw_request()
      (stdout, refusals) = removal(model.ledger, asked)
      stderr = model.ledger.warnings + refusals
      actual = run_command("--remove {asked.map(line => "{line}").join(",")} table.txt", input: log)
      expect actual
        == CommandResult { exit_code: if refusals == "" { 0 } else { 1 }, stdout, stderr }
      if actual.exit_code != 0 { continue }

      after = run_command("table.txt", input: concat([log, actual.stdout]))
      expect after.exit_code == 0
      expect layer_lines(after.stdout)
        == Set.of(model.ledger.layer_lines()).difference(Set.of(asked))
    }
  })
}

test "a damaged table stops the run at its bad line" (answers: Answers, damage: Damage, seed: u64)
    with scenarios {
  var writer = Pen(seed)
  chart = Chart(answers, edit writer, at_least: 1)
  (file, bad_line) = chart.damaged_file(damage, edit writer)
  with_tool(() => {
    write_file("table.txt", file)
    actual = run_command("table.txt", input: "T-1 jaw apply paraloid\n")
    expect actual.exit_code == 2 and actual.stdout == ""
    expect actual.stderr.starts_with("table.txt:{bad_line}: ") and actual.stderr.lines().size == 1
  })
}
