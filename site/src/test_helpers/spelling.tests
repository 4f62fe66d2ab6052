// Writes an order out in one line, so that a test can say just which one it means.
import ../column { Column, Floor }
import ../draft { Draft, DraftColumn }
import ../lump { Lump, blue, gray }
import ../orders { Order }

// A blue 9 is "b9", and "jar 4x3" wants four blue 3s. Each stack runs from the bottom up.
pub fn spelled(order: Order) -> Text {
  "{order.title}, par {order.par}: {order.columns.map(spelled_column).join(" | ")}"
}

fn spelled_column(column: Column) -> Text {
  floor: Text = match column.floor {
    :solid => "solid"
    :pail(mark) => "pail {mark}"
    :jar(grade, wanted) => "jar {wanted}x{grade}"
  }

  lumps = column.stack.map(lump => "{if lump.color == :blue { "b" } else { "g" }}{lump.size}")
  "{floor} {lumps.join(" ")}"
}

// Reads columns that are spelled in the same way, as in "solid g3 g4 | jar 2x3 b9".
pub fn drafted(columns: Str, title: Str = "") -> Draft {
  Draft { title, stones: columns.split_text(" | ").map(drafted_column) }
}

fn drafted_column(text: Str) -> DraftColumn {
  words = text.words().list()
  floor: Floor = match words[0] {
    "solid" => :solid
    "pail" => :pail(number(words[1]))
    else => :jar(grade: number(words[1][2..]), wanted: number(words[1][..1]))
  }

  DraftColumn { floor, lumps: words[if floor == :solid { 1 } else { 2 }..].map(drafted_lump) }
}

fn drafted_lump(word: Str) -> Lump {
  if word[0] == 'b' { blue(number(word[1..])) } else { gray(number(word[1..])) }
}

fn number(digits: Str) -> Int { digits.to_int() else panic("{digits} isn't a number") }
