// Puts the state of the game into sentences.
import ./advice { Advice }
import ./appraisal { Appraisal }
import ./attempt { Attempt }
import ./column { Column }
import ./draft { DraftColumn }
import ./lump { Lump }
import ./mortar { Mortar }
import ./piles { is_fewest }
import ./stroke { Stroke }

pub fn name(lump: Lump) -> Text { "{lump.color.name} {lump.size}" }

pub fn presses(count: Int) -> Text { count.with_noun("press", "presses") }

// For someone who can't see the drawing.
pub fn row_contents(mortar: Mortar, row: Size) -> Text {
  mortar.columns.map(column => column.stack.get(row).map(name) else "nothing").join(", ")
}

// For someone who can't see the drawing.
pub fn floor(column: Column) -> Text {
  match column.floor {
    :solid => "a solid floor"
    :pail(mark) => "a sieve of size {mark}, over a pail"
    :jar(grade, wanted) => {
      grit = if column.has_grit() { ", and grit" } else { "" }
      "a sieve of size {grade}, over a jar with {column.pigment()} of {wanted} blue {grade}s{grit}"
    }
  }
}

// For someone who can't see the drawing.
pub fn column_contents(column: DraftColumn) -> Text {
  "{column.lumps.map(name).join(", ")}, on {floor(Column(column.floor, []))}"
}

pub table appraisal(found: Appraisal) -> Text {
  :no_jar            => "Add a jar."
  :falls_through(at) => "A lump in column {at + 1} would fall through its sieve."
  :too_many_ways     => "There are too many ways to grind this."
  :too_tall          => "The heap could grow past nine rows."
  :unfillable        => "This order can't be filled."
  :par(count)        => "Par {count}"
}

pub fn split(pieces: [Lump]) -> Text { pieces.map(piece => "{piece.size}").join("+") }

pub fn forecast(stroke: Stroke) -> Text {
  var breaks = List<Text>()
  for at in 0..stroke.before.columns.size {
    if stroke.broken(at) is some(lump) {
      breaks.push("{name(lump)} into {split(stroke.pieces(at))}")
    }
  }

  if breaks.is_empty() {
    return "Nothing in row {stroke.row + 1} has a larger lump on its right."
  }

  warning = if stroke.after.has_grit() { " Grit would fall into a jar!" } else { "" }
  "Row {stroke.row + 1} breaks {breaks.join(", ")}.{warning}"
}

// What a press would add to the jar of column `at`, if anything.
pub fn gain(stroke: Stroke, at: Size) -> Text? {
  (before, after) = (stroke.before.columns[at], stroke.after.columns[at])
  if before.floor is not :jar(_, _) or stroke.sifted(at).is_empty() { return none }
  if after.has_grit() { return "grit!" }
  if after.pigment() > before.pigment() { "+{after.pigment() - before.pigment()}" } else { "dust" }
}

pub fn hint(advice: Advice, attempt: Attempt) -> Text {
  match advice {
    :take_back(count) => "The order can't be filled from here. Undo {presses(count)}."
    :unsure => "There are too many ways to go on for a hint to try them all."
    :press(row, remaining) => {
      over = attempt.presses.size + remaining - attempt.order.par
      pace = if over > 0 { "{over} over par" } else { "at par" }
      "Try row {row + 1}. You can finish in {presses(remaining)}, {pace}."
    }
  }
}

pub data Verdict { title: Text, detail: Text }

// It's none while the grinding can go on.
pub fn verdict(attempt: Attempt) -> Verdict? {
  claim (result is none) == (attempt.mortar().outcome() == :grinding)

  // Nobody is told of a filled order, of grit or of being stuck unless that's how it ended.
  spec outcome = attempt.mortar().outcome()
  claim if result is some(said) {
    (said.title == "A perfect grind" or said.title == "Order filled") == (outcome == :filled)
      and (said.title == "Grit in the jar") == (outcome == :spoiled)
      and (said.title == "Nothing left to break") == (outcome == :stuck)
  }

  // If the order's par is true, "Nobody can do it in fewer" is said just when that's so.
  spec start = attempt.order.mortar()
  claim if is_fewest(start, attempt.order.par) and result is some(said) {
    (said.title == "A perfect grind")
      == (attempt.mortar().outcome() == :filled and is_fewest(start, attempt.presses.size))
  }

  claim if result is some(said) {
    said.detail.ends_with("Nobody can do it in fewer.") == (said.title == "A perfect grind")
  }

  proof piles.agrees_with_the_game(start, attempt.presses)
  (count, par) = (attempt.presses.size, attempt.order.par)
  match attempt.mortar().outcome() {
    :grinding => none
    :spoiled => Verdict { title: "Grit in the jar", detail: "Gray rock fell through a sieve." }
    :stuck => Verdict {
      title: "Nothing left to break",
      detail: "The order is still short of blue.",
    }
    :filled if count <= par => {
      Verdict { title: "A perfect grind", detail: "{presses(count)}. Nobody can do it in fewer." }
    }
    :filled => Verdict {
      title: "Order filled",
      detail: "{presses(count)}. It can be done in {par}.",
    }
  }
}
