// One try at an order. It keeps only the presses, so the mortar can't disagree with their count.
import ./mortar { Mortar }
import ./orders { Order }

pub type Attempt { pub readonly order: Order, pub readonly presses: List<Size> }

pub fn Attempt.new(take order: Order) -> Attempt { Attempt { order, presses: [] } }

// The presses may have come from storage, so any that the rules refuse are left out.
pub fn Attempt.resumed(take order: Order, presses: [Size]) -> Attempt {
  var attempt = Attempt(order)
  for row in presses { _ = attempt.press(row) }
  attempt
}

pub fn Attempt.mortar(self) -> Mortar { @order.mortar().after(@presses) }

// Returns whether the press was made. One that would break nothing isn't, and so costs nothing.
pub fn Attempt.press(edit self, row: Size) -> Bool {
  spec before = old @mortar()
  claim result == (before.outcome() == :grinding and before.can_press(row))
  claim if result { @presses == old @presses + [row] } else { @presses == old @presses }
  claim @order == old @order

  mortar = @mortar()
  if mortar.outcome() != :grinding or not mortar.can_press(row) { return false }
  @presses.push(row)
  true
}

pub fn Attempt.undo(edit self) { _ = @presses.pop() }
