// Examples of the whole command, on names that are written in more than one way.
import server/scenarios { CommandResult }
import ../main { expect_run, lab_table }

test "a wash meets the joint's layers, whichever apostrophe it's written with" with scenarios {
  var log = "H Meckel's apply shellac\n", stderr = ""
  for index, mark in "`\u{b4}\u{2b9}\u{2bb}\u{2bd}\u{55a}\u{201b}\u{2035}\u{a78c}\u{ff07}".char_list() {
    log.add("H Meckel{mark}s wash with ethanol\n")
    stderr.add("log.txt:{index + 2}: rejected: H, Meckel{mark}s: ethanol would dissolve ")
    stderr.add("the shellac from line 1, which isn't declared\n")
  }

  stdout = """
    Specimen H
      Meckel's: current consolidant shellac
        line 1: shellac

    1 step accepted, 10 rejected, 0 malformed

    """
  expect_run("", log, CommandResult { exit_code: 1, stdout, stderr })
}

test "a joint can't be registered again with another apostrophe" with scenarios {
  log = """
    H Meckel\u{b4}s register
    H Meckel's register
    H Meckel`s apply shellac
    H Meckel\u{ff07}s apply epoxy in ethanol dissolving shellac

    """
  expected = CommandResult {
    exit_code: 1,
    stderr: "log.txt:2: rejected: H, Meckel's: this joint already exists, as Meckel\u{b4}s from line 1\n",
    stdout: """
      Specimen H
        Meckel\u{b4}s: current consolidant epoxy
          line 4: epoxy in ethanol

      3 steps accepted, 1 rejected, 0 malformed

      """,
  }

  expect_run("", log, expected)
}

test "a plan sees the layers that were logged with another apostrophe" with scenarios {
  log = "O'Neil-4 jaw apply \"Paraloid B-72\"\nO\u{b4}Neil-4 jaw apply shellac\n"
  stderr = """
    no plan: line 1: the table doesn't say whether acetone dissolves the shellac from line 2
    no plan: line 1: ethanol would also dissolve the shellac from line 2

    """
  expect_run("--remove 1", log, CommandResult { exit_code: 1, stderr })
}

test "a # or a curly quote can't start a bare name, in files that end lines with CR LF"
    with scenarios {
  log = """
    \u{feff}"#12" jaw apply shellac
    #12 jaw wash with ethanol dissolving 1
    "#12" “jaw” wash with ethanol dissolving 1
    "#12"\tjaw\tapply wax

    """
  expected = CommandResult {
    exit_code: 1,
    stderr: """
      log.txt:2: malformed: put a space after # to start a comment, or put #12 in quotes
      log.txt:3: malformed: put a name in straight double quotes, as “jaw” starts with another kind

      """,
    stdout: """
      Specimen #12
        jaw: current consolidant wax
          line 4: wax
          line 1: shellac

      2 steps accepted, 0 rejected, 2 malformed

      """,
  }

  expect_run("", log.replace("\n", "\r\n"), expected, lab_table.replace("\n", "\r\n"))
}
