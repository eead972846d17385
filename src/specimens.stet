// Groups the joints by specimen, in the order and spelling that the report and the plans share.
import ./joints { Joint, Joints }
import ./names { Name }

// The name is spelled as the specimen's first joint has it.
pub data Specimen { name: read Name, joints: List<read Joint> }

// Files each specimen under its name's key. The specimens, and the joints of each, are in the order
// of their first accepted steps.
pub fn of(all: Joints) -> Map<Text, Specimen> {
  spec in_order = all.by_id.values()

  claim are_specimens_of(result, in_order)

  spec var done = 0
  var by_key = Map<Text, Specimen>()
  for _, joint in all.by_id {
    invariant done + _rest.size() == in_order.size
    invariant are_specimens_of(by_key, in_order[..done])

    prove joint == in_order[done]
    name = joint.specimen
    by_key.get_or_insert(name.key, Specimen { name, joints: [] }).joints.push(joint)
    spec done += 1
  }

  by_key
}

pub spec fn are_specimens_of(by_key: Map<Text, Specimen>, all: [Joint]) -> Bool {
  by_key.keys() == keys(all) and every key, specimen in by_key { is_specimen(specimen, key, all) }
}

// Whether it has just the joints with this key, in order, and the first one's spelling.
spec fn is_specimen(specimen: Specimen, key: Text, all: [Joint]) -> Bool {
  own = all.filter(joint => joint.specimen.key == key)
  own.first() is some(first)
    and specimen.name == first.specimen
    and specimen.joints.size == own.size
    and every at, joint in own { specimen.joints[at] == joint }
}

// The key of each specimen, once, in the order of their first joints.
pub spec fn keys(all: [Joint]) -> [Text] {
  claim every key: Text {
    result.has(key) == all.any(joint => joint.specimen.key == key)
  }

  last = all.last() else return []
  earlier = keys(all[..all.size - 1])
  if earlier.has(last.specimen.key) { earlier } else { earlier + [last.specimen.key] }
}
