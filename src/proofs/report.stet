// Lemmas for the claims that nothing is missing from the report, and that its lists are clear.
part of report

// Writing out the specimens one by one gives the sections that the report has to have.
proof fn entries_are_sections(by_key: Map<Text, Specimen>, all: [Joint], detail: Detail) {
  require specimens.are_specimens_of(by_key, all)
  claim by_key.entry_list().flat_map(entry => specimen_entry(entry.value, detail))
    == sections(all, detail)

  prove every key, specimen in by_key {
    specimen_entry(specimen, detail) == section(all, key, detail) + "\n"
  } by {
    flat_map_same(
      specimen.joints,
      joint => joint_entry(joint) + safe_line(joint, detail),
      all.filter(joint => joint.specimen.key == key),
      joint => joint_entry(joint) + safe_line(joint, detail),
    )
  }

  flat_map_same(
    by_key.entry_list(),
    entry => specimen_entry(entry.value, detail),
    specimens.keys(all),
    key => section(all, key, detail) + "\n",
  )
}

proof fn shows_joint(all: [Joint], joint: Joint, detail: Detail, ending: [u8]) {
  require all.has(joint)
  claim (sections(all, detail) + ending).contains(joint_entry(joint) + safe_line(joint, detail))

  key = joint.specimen.key
  contains_piece(
    all.filter(each => each.specimen.key == key),
    joint,
    each => joint_entry(each) + safe_line(each, detail),
  )
  contains_piece(specimens.keys(all), key, each => section(all, each, detail) + "\n")
}

// No layer is missing from its joint's entry.
pub proof fn shows_layer(joint: Joint, layer: Layer) {
  require joint.layers.has(layer)
  claim joint_entry(joint).contains(layer_line(layer))

  contains_piece(joint.layers.reversed(), layer, each => layer_line(each))
}

proof fn contains_piece<T: Exact>(items: [T], item: T, piece: fn(T) -> [u8]) {
  require items.has(item)
  claim items.flat_map(piece).contains(piece(item))
}

// Two lists of safe solvents look the same only if they have the same names, in the same order.
pub proof fn reads_one_way(some_names: [Name], others: [Name]) {
  require not some_names.is_empty() and not others.is_empty()
  require every name in some_names { not name.spelling.has('"') }
  require every name in others { not name.spelling.has('"') }
  require list_of(some_names) == list_of(others)
  claim some_names.map(name => name.spelling) == others.map(name => name.spelling)

  // Both lists begin with a name that ends at the same place, so what's left is the same too.
  starts_with_first(some_names)
  starts_with_first(others)  // The prover finds this one by itself.
  same_first(
    some_names[0].spelling,
    after_first(some_names),
    others[0].spelling,
    after_first(others),
  )
  if some_names.size > 1 and others.size > 1 { reads_one_way(some_names[1..], others[1..]) }
}

spec fn after_first(all: [Name]) -> [u8] {
  if all.size > 1 { ", " + list_of(all[1..]) } else { [] }
}

proof fn starts_with_first(all: [Name]) {
  require not all.is_empty()
  claim list_of(all) == listed(all[0].spelling) + after_first(all)
}

proof fn same_first(name: [u8], rest: [u8], other: [u8], other_rest: [u8]) {
  require not name.has('"') and not other.has('"')
  require rest.is_empty() or rest[0] == ','
  require other_rest.is_empty() or other_rest[0] == ','
  require listed(name) + rest == listed(other) + other_rest
  claim name == other and rest == other_rest
}
