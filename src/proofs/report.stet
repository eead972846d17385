// Lemmas for the claims that nothing is missing from the report.
part of report

proof fn shows_joint(all: [Joint], joint: Joint, safe_by: Table?, ending: [u8]) {
  require all.has(joint)
  claim (sections(all, safe_by) + ending).contains(joint_entry(joint) + safe_line(joint, safe_by))

  key = joint.specimen.key
  contains_piece(
    all.filter(each => each.specimen.key == key),
    joint,
    each => joint_entry(each) + safe_line(each, safe_by),
  )
  contains_piece(specimens(all), key, each => section(all, each, safe_by) + "\n")
}

proof fn contains_piece<T: Exact>(items: [T], item: T, piece: fn(T) -> [u8]) {
  require items.has(item)
  claim items.flat_map(piece).contains(piece(item))
}
