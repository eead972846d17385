// Lemmas for the claims that nothing is missing from the report.
part of report

proof fn shows_joint(all: [Joint], joint: Joint, ending: [u8]) {
  require all.has(joint)
  claim (sections(all) + ending).contains(joint_entry(joint))

  key = joint.specimen.key
  contains_piece(all.filter(each => each.specimen.key == key), joint, each => joint_entry(each))
  prove (section(all, key) + "\n").contains(joint_entry(joint))
  contains_piece(specimens(all), key, each => section(all, each) + "\n")
  contains_within(sections(all), section(all, key) + "\n", joint_entry(joint))
}

proof fn contains_within(whole: [u8], middle: [u8], inner: [u8]) {
  require whole.contains(middle), middle.contains(inner)
  claim whole.contains(inner)
}

proof fn contains_piece<T: Exact>(items: [T], item: T, piece: fn(T) -> [u8]) {
  require items.has(item)
  claim items.flat_map(piece).contains(piece(item))
}
