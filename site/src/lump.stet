// A lump of stone, and how it breaks.

pub type Color = blue | gray
pub type LumpSize = Int where 1 <= it <= 99

pub data Lump { size: LumpSize, color: Color }

pub fn blue(size: LumpSize) -> Lump { Lump { size, color: :blue } }
pub fn gray(size: LumpSize) -> Lump { Lump { size, color: :gray } }

// What a lump becomes when `hammer` is pressed against it, from the bottom up. A smaller hammer
// knocks off a chip of its own size, which drops beneath the rest.
pub fn Lump.pieces(self, hammer: Lump?) -> List<Lump> {
  claim result.sum(piece => piece.size) == @size
  claim every piece in result { piece.color == @color }
  claim every color: Color { weight(result, color) == weight([self], color) }
  claim if hammer is some(left) and left.size < @size {
    result.size == 2 and result[0].size == left.size
  } else {
    result == [self]
  }

  if hammer is some(left) and left.size < @size {
    return [
      Lump { size: left.size, color: @color },
      Lump { size: @size - left.size, color: @color },
    ]
  }

  [self]
}

// How much stone of one color there is among the lumps.
pub spec fn weight(lumps: [Lump], color: Color) -> Int {
  lumps.sum(lump => if lump.color == color { lump.size } else { 0 })
}
