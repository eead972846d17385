// Says what could be done to one joint next.
import ./names { Name }
import ./rules { Layer }
import ./solubility { Table }

// The solvents that are known to spare all of these layers.
pub fn safe_solvents(layers: [Layer], grid: Table) -> List<Name> {
  grid.solvents.filter(solvent => layers.all(layer => grid.effect(solvent, layer.resin) == :spares))
}
