// Says what could be done to one joint next.
part proofs/advice

import ./joints { Joints }
import ./names { Name }
import ./rules { Layer }
import ./solubility { Table }
import ./steps { Step }

// The solvents that are known to spare all of these layers.
pub fn safe_solvents(layers: [Layer], grid: Table) -> List<Name> {
  grid.solvents.filter(solvent => layers.all(layer => grid.effect(solvent, layer.resin) == :spares))
}

// The lines are those of the layers that it dissolves, in rising order.
pub data Wash { solvent: Name, lines: List<Int> }

// A series of washes, and the layers that it leaves on the joint.
pub data Removal { washes: List<Wash>, left: List<Layer> }

// Takes off as many of the asked layers as it can, and no others. Removing a layer never puts one
// in a solvent's way, so no choice of wash can spoil a later one, and there's no need to search.
pub fn remove(layers: [Layer], asked: Set<Int>, grid: Table) -> Removal {
  proved require joints.lines_rise(layers)
  claim terminates
  claim are_accepted(result.washes, layers, grid) and result.left == after(result.washes, layers)
  claim is_stuck(result.left, asked, grid)

  // No layer is lost that wasn't asked for, even if some that were have to stay.
  claim every layer in layers { asked.has(layer.line) or result.left.has(layer) }

  var washes = List<Wash>(), left = copy layers
  while best_wash(left, asked, grid) is some(wash) {
    invariant joints.lines_rise(left)
    invariant are_accepted(washes, layers, grid) and left == after(washes, layers)
    invariant every layer in layers { asked.has(layer.line) or left.has(layer) }
    decreases left.size

    prove is_accepted(wash, left, grid)
    proof filter_same(
      left,
      layer => grid.effect(wash.solvent, layer.resin) != :dissolves,
      layer => not wash.lines.has(layer.line),
    )
    left.retain(layer => grid.effect(wash.solvent, layer.resin) != :dissolves)
    washes.push(wash)
  }

  Removal { washes, left }
}

// The usable wash that removes the most layers, or on a tie the first in the table.
fn best_wash(layers: [Layer], asked: Set<Int>, grid: Table) -> Wash? {
  claim (result is none) == is_stuck(layers, asked, grid)
  claim if result is some(wash) {
    grid.solvents.has(wash.solvent)
      and is_usable(wash.solvent, layers, asked, grid)
      and wash.lines
        == layers
          .filter(layer => grid.effect(wash.solvent, layer.resin) == :dissolves)
          .map(layer => layer.line)
  }

  var best: Wash? = none
  for solvent in grid.solvents {
    if layers.any(layer => is_in_the_way(layer, solvent, asked, grid)) { continue }

    dissolved = layers.filter(layer => grid.effect(solvent, layer.resin) == :dissolves)
    if dissolved.size > (best?.lines.size else 0) {
      best = Wash { solvent, lines: dissolved.map(layer => layer.line) }
    }
  }

  best
}

// Whether the solvent can't be used while this layer is on the joint.
fn is_in_the_way(layer: Layer, solvent: Name, asked: Set<Int>, grid: Table) -> Bool {
  match grid.effect(solvent, layer.resin) {
    :dissolves => not asked.has(layer.line)
    :spares => false
    :unknown => true
  }
}

// Says why no wash takes this resin off, given the layers that `remove` left.
pub fn obstacles(resin: Name, left: [Layer], asked: Set<Int>, grid: Table) -> List<Text> {
  // A layer that's stuck is never left without a reason.
  claim if is_stuck(left, asked, grid)
      and left.any(layer => layer.resin.key == resin.key and asked.has(layer.line)) {
    not result.is_empty()
  }

  solvents = grid.solvents.filter(solvent => grid.effect(solvent, resin) == :dissolves)
  if solvents.is_empty() {
    return ["no solvent in the table is known to dissolve {resin}"]
  }

  solvents.flat_map(solvent => {
    in_the_way = left.filter(layer => is_in_the_way(layer, solvent, asked, grid))
    in_the_way.map(layer => explain(layer, solvent, grid))
  })
}

fn explain(in_the_way: Layer, solvent: Name, grid: Table) -> Text {
  if grid.effect(solvent, in_the_way.resin) == :dissolves {
    "{solvent} would also dissolve {in_the_way.mention()}"
  } else {
    "the table doesn't say whether {solvent} dissolves {in_the_way.mention()}"
  }
}

pub spec fn is_accepted(wash: Wash, layers: [Layer], grid: Table) -> Bool {
  grid.has_solvent(wash.solvent)
    and (every line in wash.lines { layers.any(layer => layer.line == line) })
    and every layer in layers {
      grid.effect(wash.solvent, layer.resin)
        == if wash.lines.has(layer.line) { :dissolves } else { :spares }
    }
}

// The layers that are left after these washes.
pub spec fn after(washes: [Wash], layers: [Layer]) -> [Layer] {
  claim every layer in result { layers.has(layer) }

  last = washes.last() else return layers
  after(washes[..washes.size - 1], layers).filter(layer => not last.lines.has(layer.line))
}

// Whether each wash is accepted on what the earlier ones leave.
pub spec fn are_accepted(washes: [Wash], layers: [Layer], grid: Table) -> Bool {
  last = washes.last() else return true
  earlier = washes[..washes.size - 1]
  are_accepted(earlier, layers, grid) and is_accepted(last, after(earlier, layers), grid)
}

// The washes are accepted, take off every asked layer, and leave every other.
pub spec fn takes_off_exactly(
  washes: [Wash],
  layers: [Layer],
  asked: Set<Int>,
  grid: Table,
) -> Bool {
  are_accepted(washes, layers, grid) and every layer in layers {
    after(washes, layers).has(layer) == not asked.has(layer.line)
  }
}

// Whether a plan may use this solvent next.
spec fn is_usable(solvent: Name, layers: [Layer], asked: Set<Int>, grid: Table) -> Bool {
  (any layer in layers {
    asked.has(layer.line) and grid.effect(solvent, layer.resin) == :dissolves
  })
    and every layer in layers {
      grid.effect(solvent, layer.resin) != :unknown
        and (asked.has(layer.line) or grid.effect(solvent, layer.resin) != :dissolves)
    }
}

pub spec fn is_stuck(left: [Layer], asked: Set<Int>, grid: Table) -> Bool {
  every solvent in grid.solvents { not is_usable(solvent, left, asked, grid) }
}
