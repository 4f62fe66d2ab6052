import ./column { Floor }
import ./lump { blue, gray }

fn solid(lumps: [Lump]) -> Column { Column(:solid, lumps) }

fn stacks(mortar: Mortar) -> List<List<Lump>> { mortar.columns.map(column => copy column.stack) }

test "a smaller lump chips its size off its right-hand neighbor, and lifts the column" {
  mortar = Mortar { columns: [solid([gray(3)]), solid([blue(8), gray(4)])] }
  expect stacks(mortar.pressed(0)) == [[gray(3)], [blue(3), blue(5), gray(4)]]
}

test "nothing breaks to the left, between equals or across a gap" {
  mortar = Mortar {
    columns: [
      solid([gray(9), gray(4), gray(1)]),
      solid([blue(2), blue(4)]),
      solid([blue(1), blue(3), blue(9)]),
    ],
  }

  expect mortar.pressable_rows().is_empty()
  for row in 0..5 { expect mortar.pressed(row) == mortar }
}

test "a lump that's broken still strikes with the size that it had before the press" {
  mortar = Mortar {
    columns: [solid([gray(2)]), solid([gray(7)]), solid([blue(10)]), solid([blue(9)])],
  }

  expect stacks(mortar.pressed(0)) == [[gray(2)], [gray(2), gray(5)], [blue(7), blue(3)], [blue(9)]]
}

test "a piece at the sieve's mark tumbles past the lumps below, and one over it stays" {
  mortar = Mortar { columns: [solid([gray(9), gray(4)]), Column(:jar(3, 1), [gray(8), blue(7)])] }
  after = mortar.pressed(1)
  expect after.columns[1].stack == [gray(8), blue(4)]
  expect after.columns[1].sifted == [blue(3)]
  expect after.outcome() == :filled
}

test "blue that's finer than the grade doesn't count" {
  after = Mortar { columns: [solid([gray(2)]), Column(:jar(3, 2), [blue(5)])] }.pressed(0)
  expect after.columns[1].sifted == [blue(2), blue(3)]
  expect after.columns[1].shortfall() == 1
  expect after.outcome() == :stuck
}

test "grit spoils a jar even in the press that fills the last one, but a pail takes it" {
  for (floor, outcome) in [(Floor.jar(2, 0), Outcome.spoiled), (Floor.pail(2), Outcome.filled)] {
    mortar = Mortar {
      columns: [solid([gray(4)]), Column(floor, [gray(5)]), Column(:jar(3, 1), [blue(8)])],
    }

    expect mortar.outcome() == :grinding
    expect mortar.pressed(0).outcome() == outcome
  }
}

type SmallSize = Int where 1 <= it <= 12
type SmallRow = Int where 0 <= it <= 3

// This plain model breaks the row in place, from the right so that each hammer is still whole.
test "a press matches a plain model" (
  piles: List<(SmallRow, List<(SmallSize, Color)>)>,
  row: SmallRow,
) {
  mortar = Mortar {
    columns: piles.map(((mark, lumps)) => {
      floor = if mark == 0 { Floor.solid } else { Floor.pail(mark) }
      Column(floor, lumps.map(((size, color)) => Lump { size, color }))
    }),
  }

  var model = stacks(mortar)
  for at in reverse 1..model.size {
    if row < model[at].size
        and row < model[at - 1].size
        and model[at - 1][row].size < model[at][row].size {
      chip = Lump { size: model[at - 1][row].size, color: model[at][row].color }
      model[at][row].size -= chip.size
      model[at].insert(row, chip)
      model[at].retain(lump => lump.size > piles[at].0)
    }
  }

  expect stacks(mortar.pressed(row)) == model
  expect mortar.pressable_rows().has(row) == (model != stacks(mortar))
}
