import ./samples

fn after_steps(lines: [Str]) -> Joints { samples.sound_book_of(lines).joints }

fn Joints.lines_on(self, specimen: Str, joint: Str) -> List<Int> {
  @layers((Name(specimen).key, Name(joint).key)).map(layer => layer.line)
}

test "a wash removes what it dissolves, from any depth" {
  joints = after_steps([
    "T-1 jaw apply B-72",
    "T-1 jaw apply epoxy",
    "T-1 jaw apply B-72",
    "T-1 jaw apply B-98",
    "T-1 jaw wash with acetone dissolving 1, 3",
  ])
  expect joints.lines_on("T-1", "jaw") == [2, 4]
}

test "a carrier dissolves the old coat, and not the one that it carries" {
  joints =
    after_steps(["T-1 jaw apply B-72 in acetone", "T-1 jaw apply B-72 in acetone dissolving 1"])
  expect joints.lines_on("T-1", "jaw") == [2]
}

test "a step reaches only its own joint of its own specimen" {
  joints = after_steps([
    "T-1 jaw apply B-72",
    "T-1 rib apply B-72",
    "T-2 jaw apply B-72",
    "t-1 JAW wash with acetone dissolving 1",
  ])
  expect joints.lines_on("T-1", "jaw").is_empty()
  expect joints.lines_on("T-1", "rib") == [2] and joints.lines_on("T-2", "jaw") == [3]
}

test "a rejected step removes nothing, adds nothing and starts no joint" {
  before = after_steps(["T-1 jaw apply B-72", "T-1 jaw apply B-98", "T-1 rib apply B-72"])
  line = each(
    "T-1 jaw apply epoxy in ethanol dissolving 2",
    "T-1 jaw wash with ethanol dissolving 1, 2, 3",
    "T-1 skull apply PVAc",
    "T-1 jaw register",
  )
  var joints = copy before
  expect not joints.record(4, samples.step(line), samples.grid()).is_empty()
  expect joints == before
}
