// The workshop's orders, from the easiest to the hardest.
import ./column { Column }
import ./lump { blue, gray }
import ./mortar { Mortar }
import ./piles { is_fewest }
import ./search { shortest_route }

// `par` is the fewest presses that fill the order, and `best_key` is what its best is kept under.
pub data Order { title: Text, note: Text, par: Size, columns: List<Column>, best_key: Text }

// The eighteen and the market days have titles that never change, and keep their bests under those.
pub fn Order.titled(title: Str, note: Str, par: Size, take columns: List<Column>) -> Order {
  Order { title, note, par, columns, best_key: title }
}

pub fn Order.mortar(self) -> Mortar { Mortar { columns: @columns } }

pub fn Order.has_true_par(self) -> Bool {
  claim if result { is_fewest(@mortar(), @par) }
  claim if is_fewest(@mortar(), @par) { result or shortest_route(@mortar()) == :gave_up }

  shortest_route(@mortar()) is :route(rows) and rows.size == @par
}

// The columns run from left to right, and the lumps in each from the bottom up.
pub const orders: List<Order> = [
  Order.titled(
    title: "A First Pinch",
    note: "Press a row. Each lump chips its own size off a larger lump on its right, and blue 3s "
      + "fall through the sieve.",
    par: 2,
    columns: [
      Column(:solid, [gray(3), gray(4), gray(3)]),
      Column(:jar(grade: 3, wanted: 3), [blue(9), blue(7), blue(6)]),
    ],
  ),
  Order.titled(
    title: "What Is Left",
    note: "There's no 3 to press with, but what's left of a lump counts too. Blue that's finer "
      + "than the grade is only pale dust.",
    par: 3,
    columns: [
      Column(:solid, [gray(5), gray(2), gray(7)]),
      Column(:jar(grade: 3, wanted: 3), [blue(8), blue(5), blue(10)]),
    ],
  ),
  Order.titled(
    title: "Grit",
    note: "Gray rock breaks just as lapis does, and a single gray piece spoils a jar. Mind what "
      + "drops into the row.",
    par: 3,
    columns: [
      Column(:solid, [gray(3), gray(9), gray(5)]),
      Column(:jar(grade: 3, wanted: 4), [blue(9), gray(7), blue(8)]),
    ],
  ),
  Order.titled(
    title: "A Leg Up",
    note: "Pieces that are too big for the sieve stay put, and lift everything above them into a "
      + "new row.",
    par: 3,
    columns: [
      Column(:solid, [gray(2), gray(3), gray(5)]),
      Column(:jar(grade: 2, wanted: 3), [blue(4), gray(8), blue(13)]),
    ],
  ),
  Order.titled(
    title: "The Apprentice's Test",
    note: "Breaking gray does no harm, so long as both pieces are too big for the sieve.",
    par: 4,
    columns: [
      Column(:solid, [gray(3), gray(2), gray(6), gray(8)]),
      Column(:jar(grade: 2, wanted: 4), [blue(7), gray(9), blue(10), blue(13)]),
    ],
  ),
  Order.titled(
    title: "Make Your Own Hammer",
    note: "Nothing here will chip a 4 off the lapis. Break the middle column until something "
      + "does.",
    par: 2,
    columns: [
      Column(:solid, [gray(6), gray(3)]),
      Column(:solid, [gray(10), gray(11)]),
      Column(:jar(grade: 4, wanted: 2), [gray(8), blue(8)]),
    ],
  ),
  Order.titled(
    title: "Two Jars",
    note: "The whole row breaks at once. A lump strikes with the size that it had before the "
      + "press, even as it's broken itself.",
    par: 3,
    columns: [
      Column(:solid, [gray(5), gray(2)]),
      Column(:jar(grade: 2, wanted: 1), [gray(11), blue(5)]),
      Column(:jar(grade: 3, wanted: 2), [blue(13), blue(11)]),
    ],
  ),
  Order.titled(
    title: "A Pilgrim's Cloak",
    note: "Coarse blue is the deepest. The pilgrim wants 5s, and nothing finer will do.",
    par: 4,
    columns: [
      Column(:solid, [gray(4), gray(6), gray(2)]),
      Column(:solid, [gray(6), gray(7), blue(3)]),
      Column(:jar(grade: 5, wanted: 2), [blue(6), blue(13), gray(14)]),
    ],
  ),
  Order.titled(
    title: "The Mapmaker's Sea",
    note: "Fine blue for the shallows and coarse for the deeps. A row can be pressed even above "
      + "the first column.",
    par: 4,
    columns: [
      Column(:solid, [gray(6), gray(3), gray(2)]),
      Column(:jar(grade: 2, wanted: 2), [blue(3), blue(7), gray(4)]),
      Column(:jar(grade: 4, wanted: 3), [blue(11), blue(13), blue(5)]),
    ],
  ),
  Order.titled(
    title: "Cornflowers",
    note: "Nine pieces in five presses. Look for the presses that feed both jars.",
    par: 5,
    columns: [
      Column(:solid, [gray(5), gray(2), gray(4)]),
      Column(:jar(grade: 2, wanted: 5), [blue(7), blue(4), blue(5)]),
      Column(:jar(grade: 4, wanted: 4), [blue(12), blue(12), gray(15)]),
    ],
  ),
  Order.titled(
    title: "The Journeyman's Test",
    note: "The lapis in the middle is both your pigment and your hammer. Don't use it up too "
      + "soon.",
    par: 6,
    columns: [
      Column(:solid, [gray(7), gray(5), gray(2)]),
      Column(:jar(grade: 2, wanted: 4), [blue(11), blue(11), blue(8)]),
      Column(:jar(grade: 3, wanted: 3), [gray(10), blue(11), blue(11)]),
    ],
  ),
  Order.titled(
    title: "The Slop Pail",
    note: "A pail takes anything, gray included. Use it to whittle a hammer down to size.",
    par: 4,
    columns: [
      Column(:solid, [gray(3), gray(4), gray(2)]),
      Column(:pail(mark: 3), [gray(5), gray(12), gray(11)]),
      Column(:jar(grade: 3, wanted: 2), [gray(14), blue(15), blue(5)]),
    ],
  ),
  Order.titled(
    title: "A Book of Hours",
    note: "Three jars for the abbey, where they paint a sky on every page.",
    par: 5,
    columns: [
      Column(:solid, [gray(7), gray(3), gray(2)]),
      Column(:jar(grade: 2, wanted: 1), [gray(10), blue(8), blue(3)]),
      Column(:jar(grade: 3, wanted: 3), [blue(7), gray(5), blue(15)]),
      Column(:jar(grade: 3, wanted: 2), [blue(5), gray(14), blue(12)]),
    ],
  ),
  Order.titled(
    title: "Kingfisher",
    note: "One flash of blue for the wing, and a whole jar for the river.",
    par: 6,
    columns: [
      Column(:solid, [gray(3), gray(6), gray(8)]),
      Column(:pail(mark: 2), [gray(7), gray(10), blue(9)]),
      Column(:jar(grade: 4, wanted: 5), [blue(15), gray(8), blue(10)]),
      Column(:jar(grade: 4, wanted: 1), [blue(7), blue(14), blue(13)]),
    ],
  ),
  Order.titled(
    title: "The Distant Hills",
    note: "What you do on the left takes a while to reach the far jar.",
    par: 6,
    columns: [
      Column(:solid, [gray(7), gray(3), gray(4)]),
      Column(:jar(grade: 3, wanted: 3), [blue(10), blue(6), blue(6)]),
      Column(:solid, [blue(15), gray(12)]),
      Column(:jar(grade: 4, wanted: 3), [gray(10), gray(15), blue(12)]),
    ],
  ),
  Order.titled(
    title: "A Turban and a Pearl",
    note: "A painter in Delft is deep in debt, and still orders the best.",
    par: 7,
    columns: [
      Column(:solid, [gray(2), gray(4), gray(5), gray(3)]),
      Column(:jar(grade: 3, wanted: 5), [blue(4), blue(13), blue(9), blue(6)]),
      Column(:jar(grade: 4, wanted: 3), [blue(12), gray(6), blue(8), gray(10)]),
    ],
  ),
  Order.titled(
    title: "The Starry Vault",
    note: "A whole chapel ceiling, in three grades. The scaffold is already up.",
    par: 7,
    columns: [
      Column(:solid, [gray(3), gray(6), gray(7)]),
      Column(:jar(grade: 3, wanted: 3), [blue(9), gray(13), gray(6)]),
      Column(:pail(mark: 2), [blue(12), gray(7)]),
      Column(:jar(grade: 4, wanted: 2), [blue(6), blue(7), blue(15)]),
      Column(:jar(grade: 2, wanted: 2), [blue(12), blue(10), gray(9)]),
    ],
  ),
  Order.titled(
    title: "The Masterpiece",
    note: "The last of the lapis from beyond the sea. The guild is watching.",
    par: 8,
    columns: [
      Column(:solid, [gray(3), gray(7), gray(2)]),
      Column(:jar(grade: 2, wanted: 2), [blue(7), gray(9), blue(13)]),
      Column(:pail(mark: 2), [gray(15), gray(7)]),
      Column(:jar(grade: 4, wanted: 3), [blue(16), gray(7), blue(13)]),
      Column(:jar(grade: 4, wanted: 2), [blue(18), blue(14), blue(19)]),
    ],
  ),
]
