import ./samples

fn warns(line: Str) -> Bool {
  grid = samples.table_of("resin ethanol \"white spirit\"\nshellac yes no\n\"Kerr's wax\" no yes")
  may_hide_work(samples.step(line), grid)
}

test "an apply or a wash counts on any step, and in only on an apply with no solvent" {
  step = each("register", "apply shellac", "apply shellac in ethanol", "wash with ethanol")
  expect warns("H jaw {step} # then {each("apply shellac", "wash with ethanol")}")
  expect warns("H jaw {step} # 5% in ethanol") == (step == "apply shellac")
}

test "a name is bare or quoted, and is compared as any other is" {
  name = each("\"Kerr's wax\"", "\" KERR\u{b4}S\tWAX \"", "kerr\u{ff07}s \u{200b} wax")
  expect warns("H jaw register # Apply {name}")
}

test "punctuation and stray quotes don't hide a phrase" {
  comment = each(
    "(in ethanol)",
    "5% in ethanol, brushed on",
    "in \"white spirit\".",
    "2\" crack, apply \"Kerr's wax\"",
    "\"loose, apply shellac",
    "\"5% in ethanol\"",
    "apply \"shellac",
    "apply shellac\"",
    "apply apply shellac",
  )
  expect warns("H jaw apply shellac # {comment}")
}

test "part of a word or of a quoted name isn't enough" {
  comment = each("thin ethanol", "in ethanolamine", "in ethanol-free gel", "in \"ethanol gel\"")
  expect not warns("H jaw apply shellac # {comment}")
}

test "the keyword has to be followed by a name of its own kind" {
  comment =
    each("apply ethanol", "in shellac", "wash with shellac", "in toluene", "in white", "in \"", "")
  expect not warns("H jaw apply shellac # {comment}")
}

test "a # inside a name starts no comment" {
  expect not warns("H \"jaw # apply shellac\" register")
}
