// One press, seen as a before and an after, so that it can be shown.
import ./lump { Lump }
import ./mortar { Mortar }

pub type Stroke { pub readonly row: Size, pub readonly before: Mortar, pub readonly after: Mortar }
  claim @before.pressed(@row) returns _ and @after == @before.pressed(@row)

pub fn Stroke.new(mortar: Mortar, row: Size) -> Stroke {
  claim result.row == row and result.before == mortar

  Stroke { row, before: mortar, after: mortar.pressed(row) }
}

// The lump that breaks in column `at`, if one does.
pub fn Stroke.broken(self, at: Size) -> Lump? {
  claim if at < @before.columns.size {
    result
      == if @after.columns[at] == @before.columns[at] {
        none
      } else {
        @before.columns[at].stack.get(@row)
      }
  }

  if @before.breaks(at, @row) { @before.columns[at].stack[@row] } else { none }
}

// What that lump breaks into, with the chip first.
pub fn Stroke.pieces(self, at: Size) -> List<Lump> {
  claim if @broken(at) is some(lump) {
    spec chip = @before.columns[at - 1].stack[@row].size
    result.size == 2
      and result[0].size == chip
      and result[1].size == lump.size - chip
      and every piece in result { piece.color == lump.color }
  } else {
    result.is_empty()
  }

  lump = @broken(at) else return []
  lump.pieces(@before.hammer(at, @row))
}

// The pieces that pass through the sieve of column `at`.
pub fn Stroke.sifted(self, at: Size) -> List<Lump> {
  require at < @before.columns.size
  claim result == @pieces(at).filter(piece => piece.size <= @before.columns[at].floor.mark())
  claim @after.columns[at].sifted == @before.columns[at].sifted + result

  @after.columns[at].sifted[@before.columns[at].sifted.size..]
}

// The pieces that are too coarse for the sieve of column `at`.
spec fn Stroke.coarse(self, at: Size) -> [Lump] {
  require at < @before.columns.size

  @pieces(at).filter(piece => piece.size > @before.columns[at].floor.mark())
}

// Where the lump that ends up in `row` of column `at` was before. A piece was where its lump was.
pub fn Stroke.origin(self, at: Size, row: Size) -> Size {
  require at < @before.columns.size and row < @after.columns[at].stack.size

  // Any other stone comes from a place that held one of the same size and color.
  claim if @row <= row < @row + @coarse(at).size {
    result == @row
  } else {
    @before.columns[at].stack.get(result) == @after.columns[at].stack[row]
      and (result != @row or @broken(at) is none)
  }

  proof replaces_the_lump(self, at)
  rise = @after.columns[at].stack.size - @before.columns[at].stack.size
  if row < @row { row } else { max(row - rise, @row) }
}

// Whether the lump that ends up in `row` of column `at` has just been broken off.
pub fn Stroke.is_piece(self, at: Size, row: Size) -> Bool {
  require at < @before.columns.size and row < @after.columns[at].stack.size
  claim result == (@row <= row < @row + @coarse(at).size)
  claim if result { @after.columns[at].stack[row] == @coarse(at)[row - @row] }

  proof replaces_the_lump(self, at)
  @before.breaks(at, @row) and @origin(at, row) == @row
}

// The coarse pieces stand where their lump stood, and with the sifted ones they add up to it.
pub proof fn replaces_the_lump(stroke: Stroke, at: Size) {
  require at < stroke.before.columns.size

  spec stack = stroke.before.columns[at].stack
  claim stroke.after.columns[at].stack
    == if stroke.broken(at) is none {
      stack
    } else {
      stack[..stroke.row] + stroke.coarse(at) + stack[stroke.row + 1..]
    }

  claim if stroke.broken(at) is some(lump) {
    (stroke.coarse(at) + stroke.sifted(at)).sum(piece => piece.size) == lump.size
  }
}
