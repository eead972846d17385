// adhesive-log [--safe | --remove LINES] TABLE [LOG]
//
// Exits with 1 if a step was rejected or malformed, or if there's no plan, and with 2 if the log
// couldn't be checked.
import cli
import io
import ./logbook { Findings, Logbook }
import ./plans { NoPlan }
import ./report
import ./requests { LineList, Request }
import ./solubility { BadTable, Table }

// Checks a fossil preparation log, and reports the layers of resin on each joint.
//
// A line of the log is one of these, where LINE is the line that applied a layer:
//   SPECIMEN JOINT register
//   SPECIMEN JOINT apply RESIN [in SOLVENT] [dissolving LINE, ... | dissolving RESIN]
//   SPECIMEN JOINT wash with SOLVENT [dissolving LINE, ... | dissolving RESIN]
//
// "dissolving RESIN" declares the joint's one layer of that resin, as in "dissolving shellac".
// To dissolve several layers, even of one resin, give their lines.
//
// The table has the heading "resin SOLVENT ...", and then a row for each resin,
// with yes, no or ? for whether each solvent dissolves it.
data Options {
  table_file: cli.File,  // which solvents dissolve which resins
  log_file: cli.File?,   // the log, which is standard input if it's left out
  safe: Bool,            // add the solvents that each joint can stand to the report
  // print the washes that take off just the layers from these lines, such as 3,5
  remove: LineList?,
} where not safe or remove is none, "--safe and --remove can't be given together"

Options is cli.Cli {
  table_file as "TABLE", log_file as "LOG", remove as "--remove LINES"
}

// Errors and warnings share standard error, but only an error changes the exit code. Each has its
// own function, so that the claims can tell them apart.
claim never uses io.print_error except [print_error, print_warning, cli.report]

fn print_error(message: Str) {
  claim io.print_error(message) called and io.print_error.calls.size == 1

  io.print_error(message)
}

fn print_warning(message: Str) {
  claim io.print_error(message) called and io.print_error.calls.size == 1

  io.print_error(message)
}

fn at_line(source: Str, line_number: Int, message: Str) -> Text {
  "{source}:{line_number}: {message}"
}

fn read_table(file: cli.File) -> Table {
  var lines = List<List<u8>>()
  io.reader(file.path()).each_line(line => lines.push(copy line))
  solubility.parse(lines)
}

fn read_log(file: cli.File?, grid: Table) -> Logbook {
  claim if succeeds { result.lines_read == check_line.calls.size }
  claim if succeeds { result.has_errors() == (print_error called) }

  source = file?.text() else "<stdin>"
  var book = Logbook.new()
  io.reader_or_stdin(file?.path()).each_line(line => check_line(edit book, line, grid, source))
  book
}

// Reads the log's next line, and prints its errors or its warning after the line's number.
fn check_line(edit book: Logbook, line: [u8], grid: Table, source: Str) {
  spec line_number = old book.lines_read + 1

  claim any Logbook.read_line returned found {
    book.rejected + book.malformed
      == old book.rejected + old book.malformed + if found is :errors(_) { 1 } else { 0 }
  }

  claim book.has_errors() == ((old book).has_errors() or print_error called)

  // Each finding is printed once, in order, and nothing else is.
  claim Logbook.read_line.calls.size == 1
  claim any Logbook.read_line(_, given, _) returned found {
    given == line
      and (print_error called) == (found is :errors(_))
      and print_warning.calls.size == (if found is :warning(_) { 1 } else { 0 })
      and io.print_error.calls.size == messages(found).size
  }

  claim before io.print_error(text) {
    any Logbook.read_line returned found {
      messages(found).get(io.print_error.calls.size) is some(message)
        and text == "{source}:{line_number}: {message}"
    }
  }

  match book.read_line(line, grid) {
    :nothing => {}
    :warning(warning) => print_warning(at_line(source, book.lines_read, warning))
    :errors(errors) => for done, error in errors {
      invariant io.print_error.calls.size == done and print_error.calls.size == done

      print_error(at_line(source, book.lines_read, error))
    }
  }
}

fn print_plan(book: Logbook, request: Request, grid: Table) -> u8 {
  claim if succeeds {
    result == if print_error called { 1 } else { 0 }
  }

  claim if io.with_stdout failed _ { fails }

  // It prints the whole plan, or nothing at all.
  claim if succeeds and result == 0 {
    any plans.make returned plan { io.printed() == plans.render(plan, book.joints).bytes }
  }

  claim if succeeds and result == 1 { plans.make failed _ and io.printed() == "".bytes }

  plan = plans.make(book.joints, request, grid) catch e {
    for refusal in e.refusals {
      for reason in refusal.reasons.value { print_error("no plan: line {refusal.line}: {reason}") }
    }

    return 1
  }

  io.with_stdout(add => add(plans.render(plan, book.joints)))
  0
}

fn run(options: Options) -> u8 {
  claim if succeeds { result <= 1 and (result == 1) == (print_error called) }

  claim if succeeds and not options.safe and options.remove is none {
    any read_log returned book { io.printed() == report.render(book, :layers_only).bytes }
  }

  claim if succeeds and options.safe {
    any read_log(_, used) returned book {
      book.has_errors() or io.printed() == report.render(book, :with_safe_solvents(used)).bytes
    }
  }

  claim if succeeds and options.remove is not none {
    any read_log returned book {
      book.has_errors()
        or any print_plan(given, _, _) returned code { identical(given, book) and result == code }
    }
  }

  // A log with errors gets no advice.
  claim if options.safe or options.remove is not none {
    every read_log returned book { not book.has_errors() or io.printed() == "".bytes }
  }

  // A bad table, a log that's cut off by a read error, or a lost report is never passed over.
  claim if solubility.parse failed _ or io.Reader.each_line failed _ or io.with_stdout failed _ {
    fails
  }

  grid = read_table(options.table_file)
  book = read_log(options.log_file, grid)

  // A step that was left out may still have been taken, so the record may not match the specimen.
  if (options.safe or options.remove is not none) and book.has_errors() {
    print_error("no advice: the log has errors")
    return 1
  }

  if options.remove is some(list) { return print_plan(book, Request(list), grid) }

  text = if options.safe {
    report.render(book, :with_safe_solvents(grid))
  } else {
    report.render(book, :layers_only)
  }

  io.with_stdout(add => add(text))
  if book.has_errors() { 1 } else { 0 }
}

fn main() -> u8 {
  // Only --help or a mistake in the arguments ends the command without a check of the log.
  claim run called or cli.read failed _
  claim every run returned code { result == code }
  claim if run failed _ { result == 2 }

  options = cli.read<Options>("adhesive-log", reject_repeats: true) catch e { return cli.report(e) }
  run(options) catch failure {
    table_name = options.table_file.text()
    print_error(match failure {
      BadTable(:empty) => "{table_name}: the table is empty"
      BadTable(:at_line(line, reason)) => at_line(table_name, line, reason)
      io.Error(e) => "adhesive-log: {e.unquoted()}"
    })

    2
  }
}

spec fn messages(found: Findings) -> [Text] {
  match found {
    :nothing => []
    :warning(warning) => [warning]
    :errors(errors) => errors
  }
}
