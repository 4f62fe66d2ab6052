// Puts the state of the game into sentences.
import ./attempt { Attempt }
import ./column { Column }
import ./lump { Lump }
import ./mortar { Mortar }

pub fn name(lump: Lump) -> Text { "{lump.color.name} {lump.size}" }

pub fn presses(count: Int) -> Text { count.with_noun("press", "presses") }

// For someone who can't see the drawing.
pub fn row_contents(mortar: Mortar, row: Size) -> Text {
  mortar.columns.map(column => column.stack.get(row).map(name) else "nothing").join(", ")
}

// For someone who can't see the drawing.
pub fn floor(column: Column) -> Text {
  match column.floor {
    :solid => "a solid floor"
    :pail(mark) => "a sieve of size {mark}, over a pail"
    :jar(grade, wanted) => {
      grit = if column.has_grit() { ", and grit" } else { "" }
      "a sieve of size {grade}, over a jar with {column.pigment()} of {wanted} blue {grade}s{grit}"
    }
  }
}

pub data Verdict { title: Text, detail: Text }

// It's none while the grinding can go on.
pub fn verdict(attempt: Attempt) -> Verdict? {
  (count, par) = (attempt.presses.size, attempt.order.par)
  match attempt.mortar().outcome() {
    :grinding => none
    :spoiled => Verdict { title: "Grit in the jar", detail: "Gray rock fell through a sieve." }
    :stuck => Verdict {
      title: "Nothing left to break",
      detail: "The order is still short of blue.",
    }
    :filled if count <= par => {
      Verdict { title: "A perfect grind", detail: "{presses(count)}. Nobody can do it in fewer." }
    }
    :filled => Verdict {
      title: "Order filled",
      detail: "{presses(count)}. It can be done in {par}.",
    }
  }
}
