import ./requests { LineList }
import ./samples

// Returns the plan, or else a line for each reason that there's none.
fn advise(list: LineList, log: [Str]) -> Text {
  book = samples.sound_book_of(log)
  plan = make(book.joints, Request(list), samples.grid()) catch NoPlan(e) {
    return e.refusals.flat_map(each => each.reasons.map(why => "{each.line}: {why}")).join("\n")
  }

  render(plan, book.joints)
}

test "a specimen has the place and spelling of its first joint, even if that isn't washed" {
  log = ["T-2 rib apply epoxy", "T-1 jaw apply B-72", "t-2 Jaw apply B-98", "T-2 JAW apply epoxy"]
  expect advise("2,3", log)
    == "\nT-2 Jaw wash with ethanol dissolving 3\nT-1 jaw wash with acetone dissolving 2\n"
}

test "a line that applied no layer, or whose layer is gone, is refused" {
  log = ["T-1 jaw register", "", "T-1 jaw apply B-72", "T-1 jaw wash with acetone dissolving 3"]
  line = each("1", "2", "3", "4", "5", "99999999999999999999")
  expect advise(line, log) == "{line}: no joint has a layer from that line"
}

test "only the lines that can't be taken off are explained, in rising order across joints" {
  log = ["T-1 jaw apply B-72", "T-1 rib apply epoxy", "T-1 jaw apply EPOXY", "T-1 jaw apply Epoxy"]
  expect advise("99999999999999999999,10,4,9,3,2,1,3", log) == """
    2: no solvent in the table is known to dissolve epoxy
    3: no solvent in the table is known to dissolve EPOXY
    4: no solvent in the table is known to dissolve Epoxy
    9: no joint has a layer from that line
    10: no joint has a layer from that line
    99999999999999999999: no joint has a layer from that line
    """
}

test "a layer that a usable wash removes isn't in the way" {
  grid = samples.table_of("resin a b\nx yes no\ny ? yes\nz yes no")
  book = samples.sound_book_of(["T-1 jaw apply x", "T-1 jaw apply y", "T-1 jaw apply z"], grid)
  reasons: Reasons = Frozen.of(["a would also dissolve the z from line 3"])
  expect make(book.joints, Request("1,2"), grid) fails NoPlan {
    refusals: [Refusal { line: "1", reasons }],
  }
}
