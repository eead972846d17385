fn on_jaw(action: Action, lines: [Int] = [], comment: Str = "") -> Step {
  declared: Declaration = :by_lines(Set.of(lines))
  Step { specimen: Name("T-1"), joint: Name("jaw"), action, declared, comment }
}

fn reason(line: Str) -> Text {
  _ = parse(line) catch e { return e.reason }
  "no mistake"
}

test "a resin is applied alone or in a solvent" {
  expect parse("T-1 jaw apply epoxy") == on_jaw(:apply(Name("epoxy"), none))
  expect parse("T-1 jaw Apply \"Paraloid B-72\" IN acetone # 10%")
    == on_jaw(:apply(Name("Paraloid B-72"), Name("acetone")), comment: "# 10%")
}

test "a joint is washed with a solvent" {
  expect parse("T-1 jaw wash with 1,2-dichloroethane") == on_jaw(:wash(Name("1,2-dichloroethane")))
}

test "a joint is registered" {
  expect parse("T-1 jaw {each("register", "\"Register\"")}") == on_jaw(:register)
  expect parse("T-1 jaw REGISTER  # two pieces") == on_jaw(:register, comment: "# two pieces")
}

test "only a comment may follow register" {
  word = each("dissolving", "in", "apply", "register", ",", "1")
  expect reason("T-1 jaw register {word}{each("", " 1")}")
    == "expected the end of the step, but found '{word}'"
}

test "an apply or a wash can declare layers" {
  lines = each("3, 12", "3,12", "12 3", "3 , 12, 3")
  expect parse("T-1 jaw wash with water dissolving {lines}")
    == on_jaw(:wash(Name("water")), [3, 12])
  expect parse("T-1 jaw apply B-72 in acetone dissolving {lines}")
    == on_jaw(:apply(Name("B-72"), Name("acetone")), [3, 12])
}

test "blank lines and comments aren't steps" { expect parse(each("", "  ", "# Monday")) is none }

test "a step that stops short says what's missing" {
  expect reason("T-1") == "expected a joint, but the line ends"
  expect reason("T-1 jaw") == "expected 'register', 'apply' or 'wash', but the line ends"
  expect reason("T-1 jaw apply") == "expected a resin, but the line ends"
  expect reason("T-1 jaw apply B-72 in") == "expected a solvent, but the line ends"
  expect reason("T-1 jaw wash with") == "expected a solvent, but the line ends"
  expect reason("T-1 jaw wash with water dissolving {each("", ",")}")
    == "expected a line number after 'dissolving'"
}

test "no word is ignored, since it could be a solvent" {
  expect reason("T-1 left jaw apply epoxy")
    == "expected 'register', 'apply' or 'wash', but found 'jaw'"
  expect reason("T-1 jaw wash water") == "expected 'with', but found 'water'"
  expect reason("T-1 jaw apply B-72 acetone") == "expected the end of the step, but found 'acetone'"
  expect reason("T-1 jaw wash with water and acetone")
    == "expected the end of the step, but found 'and'"
}

test "only line numbers may follow a line number" {
  word = each("B-72", "0", "-3", "3.5", "in", "99999999999999999999")
  expect reason("T-1 jaw apply B-72 dissolving 1 {word}")
    == "expected the line number of a layer, but found '{word}'"
}

test "a word with more than digits and commas declares a resin" {
  action = each("wash with water", "apply epoxy", "apply B-72 in acetone")
  name = each("shellac", "B-72", "dissolving", "-3", "+1", "3.5", "1;2", "1,wax", "wax,", "٣")
  expect parse("T-1 jaw {action} dissolving {name} # old")?.declared == :by_name(Name(name))
}

test "quotes keep a name's spaces, and don't make a name of digits and commas" {
  name = each("Paraloid B-72", "1, 2")
  expect parse("T-1 jaw apply epoxy dissolving \"{name}\"")?.declared == :by_name(Name(name))
  expect parse("T-1 jaw apply epoxy dissolving {each("\"1,2\"", "\"\" 1 2", ", \"1\" 02,")}")
    == on_jaw(:apply(Name("epoxy"), none), [1, 2])

  number = each("0", "99999999999999999999")
  expect reason("T-1 jaw apply epoxy dissolving \"{number}\"")
    == "expected the line number of a layer, but found '{number}'"
}

test "a declared name stands alone, and isn't blank" {
  word = each("wax", "shellac", "2", ",")
  expect reason("T-1 jaw wash with water dissolving shellac {word}")
    == "expected the end of the step, but found '{word}'"
  expect reason("T-1 jaw wash with water dissolving {each("1", "1,", ",")} shellac")
    == "expected the line number of a layer, but found 'shellac'"
  expect reason("T-1 jaw wash with water dissolving \" \"") == "a name is blank"
}
