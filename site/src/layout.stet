// Where things go in the drawing. The origin is the left end of the mortar's floor, and up is
// negative.
import ./mortar { Mortar }

pub const rim_y = -316.0
pub const bench_y = 186.0
const room_for_rows = 300.0
const full_row_height = 60.0

// The room that one stone has.
pub data Cell { width: F64, height: F64 }

pub data Layout { columns: Size, cell: Cell }

// A tall heap is squeezed, so that it never rises over the rim.
pub fn Layout.new(mortar: Mortar) -> Layout {
  columns = max(mortar.columns.size, 1)
  width = max(100.0, 60.0 + 160.0 / F64(columns))
  height = min(full_row_height, room_for_rows / F64(max(mortar.height(), 1)))
  Layout { columns, cell: Cell { width, height } }
}

pub fn Layout.width(self) -> F64 { F64(@columns) * @cell.width }

// The middle of a column.
pub fn Layout.x(self, column: Size) -> F64 { (F64(column) + 0.5) * @cell.width }

// The middle of a row.
pub fn Layout.y(self, row: Size) -> F64 { -(F64(row) + 0.5) * @cell.height }
