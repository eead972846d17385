// Says what could be done to one joint next.
import ./names { Name }
import ./rules { Layer }
import ./solubility { Table }

// The solvents that are known to spare all of these layers.
pub fn safe_solvents(layers: [Layer], grid: Table) -> List<Name> {
  grid.solvents.filter(solvent => layers.all(layer => grid.effect(solvent, layer.resin) == :spares))
}

// The lines are those of the layers that it dissolves, in rising order.
pub data Wash { solvent: Name, lines: List<Int> }

// A series of washes, and the layers that it leaves on the joint.
pub data Removal { washes: List<Wash>, left: List<Layer> }

// Takes off as many of the asked layers as it can, and no others. Removing a layer never puts one
// in a solvent's way, so no choice of wash can spoil a later one, and there's no need to search.
pub fn remove(layers: [Layer], asked: Set<Int>, grid: Table) -> Removal {
  var washes = List<Wash>(), left = copy layers
  while best_wash(left, asked, grid) is some(wash) {
    left.retain(layer => grid.effect(wash.solvent, layer.resin) != :dissolves)
    washes.push(wash)
  }

  Removal { washes, left }
}

// The usable wash that removes the most layers, or on a tie the first in the table.
fn best_wash(layers: [Layer], asked: Set<Int>, grid: Table) -> Wash? {
  var best: Wash? = none
  for solvent in grid.solvents {
    if layers.any(layer => is_in_the_way(layer, solvent, asked, grid)) { continue }

    dissolved = layers.filter(layer => grid.effect(solvent, layer.resin) == :dissolves)
    if dissolved.size > (best?.lines.size else 0) {
      best = Wash { solvent, lines: dissolved.map(layer => layer.line) }
    }
  }

  best
}

// Whether the solvent can't be used while this layer is on the joint.
fn is_in_the_way(layer: Layer, solvent: Name, asked: Set<Int>, grid: Table) -> Bool {
  match grid.effect(solvent, layer.resin) {
    :dissolves => not asked.has(layer.line)
    :spares => false
    :unknown => true
  }
}

// Says why no wash takes this resin off, given the layers that `remove` left.
pub fn obstacles(resin: Name, left: [Layer], asked: Set<Int>, grid: Table) -> List<Text> {
  solvents = grid.solvents.filter(solvent => grid.effect(solvent, resin) == :dissolves)
  if solvents.is_empty() {
    return ["no solvent in the table is known to dissolve {resin}"]
  }

  var reasons = List<Text>()
  for solvent in solvents {
    for layer in left {
      if not is_in_the_way(layer, solvent, asked, grid) { continue }

      reasons.push(
        if grid.effect(solvent, layer.resin) == :dissolves {
          "{solvent} would also dissolve {layer.mention()}"
        } else {
          "the table doesn't say whether {solvent} dissolves {layer.mention()}"
        }
      )
    }
  }

  reasons
}
