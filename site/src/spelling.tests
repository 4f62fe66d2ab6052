// Writes an order out in one line, so that a test can say just which one it expects.
import ./column { Column }
import ./orders { Order }

// A blue 9 is "b9", and "jar 4x3" wants four blue 3s. Each stack runs from the bottom up.
pub fn spelled(order: Order) -> Text {
  "{order.title}, par {order.par}: {order.columns.map(spelled_column).join(" | ")}"
}

fn spelled_column(column: Column) -> Text {
  floor: Text = match column.floor {
    :solid => "solid"
    :pail(mark) => "pail {mark}"
    :jar(grade, wanted) => "jar {wanted}x{grade}"
  }

  lumps = column.stack.map(lump => "{if lump.color == :blue { "b" } else { "g" }}{lump.size}")
  "{floor} {lumps.join(" ")}"
}
