// The mortar, and what one press does to it. Rows are counted from 0 at the floor.
import ./column { Column }
import ./lump { Color, Lump }

pub data Mortar { columns: List<Column> }

// An order is `stuck` when it's unfinished and no press would break anything.
pub type Outcome = grinding | filled | spoiled | stuck

// The number of rows in the tallest column.
pub fn Mortar.height(self) -> Size {
  claim every column in @columns { column.stack.size <= result }
  claim result == 0 or any column in @columns { column.stack.size == result }

  @columns.map(column => column.stack.size).max() else 0
}

// The lump that strikes column `at` when `row` is pressed, which is its neighbor on the left.
pub fn Mortar.hammer(self, at: Size, row: Size) -> Lump? {
  if at == 0 { return none }
  (try @columns.get(at - 1)).stack.get(row)
}

// Whether pressing `row` would break the lump in column `at`.
pub fn Mortar.breaks(self, at: Size, row: Size) -> Bool {
  hammer = @hammer(at, row) else return false
  column = @columns.get(at) else return false
  column.stack.get(row) is some(lump) and hammer.size < lump.size
}

pub fn Mortar.can_press(self, row: Size) -> Bool {
  claim result == any at in 1..@columns.size {
    @columns[at - 1].stack.get(row) is some(left)
      and @columns[at].stack.get(row) is some(right)
      and left.size < right.size
  }

  for at in 0..@columns.size {
    if @breaks(at, row) { return true }
  }

  false
}

// The rows in which a press would break something.
pub fn Mortar.pressable_rows(self) -> List<Size> {
  claim every row: Size { result.has(row) == @can_press(row) }

  var rows = List<Size>()
  for row in 0..@height() {
    if @can_press(row) { rows.push(row) }
  }

  rows
}

pub fn Mortar.pressed(self, row: Size) -> Mortar {
  claim result.columns.size == @columns.size
  claim every at, column in @columns { result.columns[at].floor == column.floor }

  // Every break is decided from the row as it was before the press.
  claim every at in 1..@columns.size {
    result.columns[at] == @columns[at].struck(row, @columns[at - 1].stack.get(row))
  }

  claim @columns.is_empty() or result.columns[0] == @columns[0]

  // No stone is made, lost or recolored, and none moves to another column.
  claim every at, column in @columns {
    every color: Color { result.columns[at].weight(color) == column.weight(color) }
  }

  Mortar {
    columns: List.filled_by(@columns.size, at => @columns[at].struck(row, @hammer(at, row))),
  }
}

// The mortar after each of the rows has been pressed in turn.
pub fn Mortar.after(self, rows: [Size]) -> Mortar {
  claim terminates
  claim never panics except ["deep recursion"]
  claim result.columns.size == @columns.size

  // However long the grinding goes on, each column keeps all its blue and all its gray.
  claim every at, column in @columns {
    every color: Color { result.columns[at].weight(color) == column.weight(color) }
  }

  last = rows.last() else return copy self
  @after(rows[..rows.size - 1]).pressed(last)
}

pub fn Mortar.has_grit(self) -> Bool { @columns.any(column => column.has_grit()) }

pub fn Mortar.outcome(self) -> Outcome {
  claim terminates
  claim never panics

  // An order is filled just when every jar has enough blue of its grade, and no gray.
  claim (result == :filled) == every column in @columns {
    if column.floor is :jar(grade, wanted) {
      column.sifted.count(piece => piece == Lump { size: grade, color: :blue }) >= wanted
        and every piece in column.sifted { piece.color != :gray }
    }
  }

  // It's spoiled just when a jar has gray in it.
  claim (result == :spoiled) == any column in @columns {
    column.floor is :jar(_, _) and any piece in column.sifted { piece.color == :gray }
  }

  // Otherwise it's stuck just when no press is left, so nobody is left with no move and no verdict.
  claim if result == :stuck {
    every row: Size { not @can_press(row) }
  }

  claim if result == :grinding {
    any row: Size { @can_press(row) }
  }

  if @has_grit() { return :spoiled }
  if @columns.all(column => column.shortfall() == 0) { return :filled }
  if @pressable_rows().is_empty() { :stuck } else { :grinding }
}
