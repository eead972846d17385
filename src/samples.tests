// Values that the tests of several modules share.
import ./solubility { Table }
import ./steps { Step }

pub const table_text = """
  resin    acetone  ethanol  water
  B-72     yes      yes      no
  B-98     no       yes      no
  epoxy    no       no       no
  shellac  ?        yes      no
  """

pub fn grid() -> Table {
  solubility.parse(table_text.lines().map(line => copy line.bytes))
}

pub fn step(line: Str) -> Step { steps.parse(line) else panic("the line has no step") }
