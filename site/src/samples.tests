// Cells for other files' tests.
import ./cell { Cell }
import ./matter { Matter }

pub fn cloud(cold: Matter, hot: Matter = Matter {}) -> Cell {
  var cell = Cell()
  cell.add_cold_gas(cold)
  cell.add_hot_gas(hot)
  cell
}
