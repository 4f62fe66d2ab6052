import ./column { Column }
import ./lump { LumpSize, blue, gray }

// The middle lump of three is struck, over a sieve of size 3.
fn strike(hammer: LumpSize, lump: LumpSize) -> Stroke {
  hammers = Column(:solid, [gray(9), gray(hammer)])
  Stroke(Mortar { columns: [hammers, Column(:pail(3), [gray(5), blue(lump), gray(6)])] }, 1)
}

// Each lump that's left in the struck column: the row that it came from, and whether it's new.
fn history(stroke: Stroke) -> List<(Size, Bool)> {
  rows = stroke.after.columns[1].stack.size
  List.filled_by(rows, row => (stroke.origin(1, row), stroke.is_piece(1, row)))
}

test "two coarse pieces lift the lump above them" {
  stroke = strike(4, 9)
  expect history(stroke) == [(0, false), (1, true), (1, true), (2, false)]
  expect stroke.broken(1) == blue(9) and stroke.sifted(1).is_empty()
}

test "one coarse piece takes its lump's place" {
  stroke = strike(4, 7)
  expect history(stroke) == [(0, false), (1, true), (2, false)]
  expect stroke.sifted(1) == [blue(3)]
}

test "two fine pieces let the lump above them drop" {
  stroke = strike(2, 5)
  expect history(stroke) == [(0, false), (2, false)]
  expect stroke.sifted(1) == [blue(2), blue(3)]
}

test "a lump that holds moves nothing" {
  stroke = strike(7, 7)
  expect history(stroke) == [(0, false), (1, false), (2, false)]
  expect stroke.broken(1) is none
}
