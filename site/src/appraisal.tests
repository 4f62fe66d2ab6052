import ./column { Floor }
import ./draft { Draft }
import ./lump { Color, Lump }
import ./mortar { Mortar }
import ./orders { orders }
import ./test_helpers/spelling { drafted }

fn appraised(columns: Str) -> Appraisal { appraise(drafted(columns).stones) }

test appraised {
  "solid g3 g4 g3 | jar 3x3 b9 b7 b6"                  => :par(2)
  "solid g3 g4 g3 | jar 5x3 b9 b7 b6"                  => :par(3)
  "solid g3 g4 g3 | jar 5x3 b9 b7 b5"                  => :par(4)
  "solid g3 g4 g3 | jar 3x3 b9 b3 b6"                  => :falls_through(1)
  "solid g3 g4 g3 | pail 3 b9 b3 b6"                   => :no_jar
  "solid g3 g4 g3 | jar 3x3 g9 b7 b6"                  => :par(2)
  "solid g3 g4 g3 | jar 3x3 g9 g7 b6"                  => :unfillable
  "solid g4 g4 g4 g4 | jar 1x3 b19 b15 b6 b6"          => :par(3)
  "solid g4 g4 g4 g4 | jar 1x3 b19 b16 b6 b6"          => :too_tall
  "solid g2 g3 g4 g5 | solid g19 g18 g17 g16 | jar 5x2 b19 b18 b17 b16" => :too_many_ways
  "solid g1 | pail 2 g9 g2 | jar 1x5 b5"               => :falls_through(1)
  "jar 1x2 b4 | solid g9"                              => :unfillable
  "solid g1 | solid g19 | jar 1x2 g3"                  => :unfillable

  // This has no blue either, but its middle column can be broken into sixteen 1s.
  "solid g1 g1 g1 g1 | solid g4 g4 g4 g4 | jar 1x5 g6" => :too_tall
}

test "a copy of one of the eighteen has its title, its stones and its par" {
  set_time_limit(120s)
  order = orders[each(0..orders.size)]
  copied = Draft.copy_of(order)
  expect copied.name() == order.title and mortar_of(copied.stones) == order.mortar()
  expect appraise(copied.stones) == :par(order.par)
}

// Tries every play, with none of the search's shortcuts. It gives the tallest heap, and the fewest
// presses that fill the order.
fn try_everything(mortar: Mortar) -> (Int, Int?) {
  if mortar.outcome() == :spoiled { return (0, none) }
  if mortar.outcome() == :filled { return (mortar.height(), 0) }
  ends = mortar.pressable_rows().map(row => try_everything(mortar.pressed(row)))
  tallest = max(mortar.height(), ends.map(end => end.0).max() else 0)
  (tallest, ends.filter_map(end => end.1).min().map(presses => presses + 1))
}

type Hammer = Int where 2 <= it <= 5
type Small = Int where 3 <= it <= 9
type Grade = Int where 2 <= it <= 3
type Wanted = Int where 1 <= it <= 3
type Rows = List<(Hammer, Small, Color)> where 1 <= it.size <= 3

test "a small draft is judged as trying every play would judge it" (
  rows: Rows,
  grade: Grade,
  wanted: Wanted,
) {
  stones = [
    DraftColumn { floor: :solid, lumps: rows.map(row => Lump { size: row.0, color: :gray }) },
    DraftColumn {
      floor: Floor.jar(grade, wanted),
      lumps: rows.map(row => Lump { size: row.1, color: row.2 }),
    },
  ]

  (tallest, fewest) = try_everything(mortar_of(stones))
  expect appraise(stones)
    == if rows.any(row => row.1 <= grade) {
      Appraisal.falls_through(1)
    } else if tallest >= 10 {
      Appraisal.too_tall
    } else {
      fewest.map(presses => Appraisal.par(presses)) else Appraisal.unfillable
    }
}
