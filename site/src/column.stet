// One column of the mortar: a stack of lumps, the floor that it stands on, and whatever has fallen
// through that floor.
import ./lump { Color, Lump, LumpSize, weight }

// A jar's sieve is marked with the grade that the jar is ordered in. A pail's sieve only clears
// stone away, and a pail takes anything.
pub type Floor = solid | jar(grade: LumpSize, wanted: Size) | pail(mark: LumpSize)

// The size that's marked on the floor's sieve. A solid floor acts as a sieve of size 0.
pub fn Floor.mark(self) -> Int {
  claim if self is :jar(size, _) | :pail(size) { result == size } else { result == 0 }

  match self {
    :solid => 0
    :jar(grade, _) => grade
    :pail(mark) => mark
  }
}

pub fn Floor.passes(self, lump: Lump) -> Bool { lump.size <= @mark() }

// Both lists run from the bottom up.
pub type Column {
  pub readonly floor: Floor,
  pub readonly stack: List<Lump>,
  pub readonly sifted: List<Lump>,
}
  // A sieve passes only the pieces at or below its marked size, and holds back none of those.
  claim every lump in @sifted { lump.size <= @floor.mark() }
  claim every lump in @stack { lump.size > @floor.mark() }

pub fn Column.new(floor: Floor, lumps: [Lump]) -> Column {
  // It has just the lumps that it's given, in their order, each on its proper side of the floor.
  claim result.floor == floor
  claim result.stack == lumps.filter(lump => lump.size > floor.mark())
  claim result.sifted == lumps.filter(lump => lump.size <= floor.mark())
  claim is_permutation(result.stack + result.sifted, lumps)

  Column {
    floor,
    stack: lumps.filter(lump => not floor.passes(lump)),
    sifted: lumps.filter(lump => floor.passes(lump)),
  }
}

// How much stone of one color the column has, above and below its floor.
pub spec fn Column.weight(self, color: Color) -> Int {
  weight(@stack, color) + weight(@sifted, color)
}

// The column after `hammer` has struck its lump in `row`. Fine pieces tumble past the lumps below
// them and through the sieve. The others take the lump's place, which lifts or lowers those above.
pub fn Column.struck(self, row: Size, hammer: Lump?) -> Column {
  claim result.floor == @floor
  claim every color: Color { result.weight(color) == @weight(color) }
  claim if @stack.get(row) is some(lump) {
    spec mark = @floor.mark()
    result.sifted == @sifted + lump.pieces(hammer).filter(piece => piece.size <= mark)
      and result.stack
        == @stack[..row]
          + lump.pieces(hammer).filter(piece => piece.size > mark)
          + @stack[row + 1..]
  } else {
    result == self
  }

  lump = @stack.get(row) else return self
  pieces = lump.pieces(hammer)
  coarse = pieces.filter(piece => not @floor.passes(piece))
  fine = pieces.filter(piece => @floor.passes(piece))
  prove @stack == @stack[..row] + [lump] + @stack[row + 1..]
  prove every color: Color {
    weight(coarse, color) + weight(fine, color) == weight([lump], color)
  }

  prove every color: Color {
    weight(@stack, color)
      == weight(@stack[..row], color) + weight([lump], color) + weight(@stack[row + 1..], color)
  }

  Column {
    floor: @floor,
    stack: @stack[..row] + coarse + @stack[row + 1..],
    sifted: @sifted + fine,
  }
}

// The pieces that count toward a jar's order, which are blue and of exactly its grade.
pub fn Column.pigment(self) -> Int {
  @sifted.count(piece => piece.color == :blue and piece.size == @floor.mark())
}

// How many more pieces the column's jar needs. It's 0 if there's no jar.
pub fn Column.shortfall(self) -> Int {
  if @floor is :jar(_, wanted) { max(wanted - @pigment(), 0) } else { 0 }
}

pub fn Column.has_grit(self) -> Bool {
  @floor is :jar(_, _) and @sifted.any(piece => piece.color == :gray)
}
