// One press, seen as a before and an after, so that it can be shown.
import ./lump { Lump }
import ./mortar { Mortar }

pub data Stroke { row: Size, before: Mortar, after: Mortar }

pub fn Stroke.new(mortar: Mortar, row: Size) -> Stroke {
  Stroke { row, before: mortar, after: mortar.pressed(row) }
}

// The lump that breaks in column `at`, if one does.
pub fn Stroke.broken(self, at: Size) -> Lump? {
  if @before.breaks(at, @row) { @before.columns[at].stack[@row] } else { none }
}

// What that lump breaks into, with the chip first.
pub fn Stroke.pieces(self, at: Size) -> List<Lump> {
  lump = @broken(at) else return []
  lump.pieces(@before.hammer(at, @row))
}

// The pieces that pass through the sieve of column `at`.
pub fn Stroke.sifted(self, at: Size) -> List<Lump> {
  @after.columns[at].sifted[@before.columns[at].sifted.size..]
}

// Where the lump that ends up in `row` of column `at` was before. A piece was where its lump was.
pub fn Stroke.origin(self, at: Size, row: Size) -> Size {
  rise = @after.columns[at].stack.size - @before.columns[at].stack.size
  if row < @row { row } else { max(row - rise, @row) }
}

// Whether the lump that ends up in `row` of column `at` has just been broken off.
pub fn Stroke.is_piece(self, at: Size, row: Size) -> Bool {
  @before.breaks(at, @row) and @origin(at, row) == @row
}
