// One try at an order. It keeps only the presses, so the mortar can't disagree with their count.
import ./mortar { Mortar }
import ./orders { Order }

pub type Attempt { pub readonly order: Order, pub readonly presses: List<Size> }
  // However it was made, it counts only presses that the rules allow.
  claim is_legal(@order.mortar(), @presses)

// Whether each of the presses broke something, and came while the order was still open.
pub spec fn is_legal(start: Mortar, presses: [Size]) -> Bool {
  every made in 0..presses.size { allows(start.after(presses[..made]), presses[made]) }
}

spec fn allows(mortar: Mortar, row: Size) -> Bool {
  mortar.outcome() == :grinding and mortar.can_press(row)
}

pub fn Attempt.new(take order: Order) -> Attempt {
  claim result.order == order and result.presses.is_empty()
  claim result.mortar().columns == order.columns

  Attempt { order, presses: [] }
}

// The presses may have come from storage, so any that the rules refuse are left out.
pub fn Attempt.resumed(take order: Order, presses: [Size]) -> Attempt {
  claim result.order == order

  // The presses of any attempt at this order come back just as they were.
  claim if is_legal(order.mortar(), presses) { result.presses == presses }

  // A damaged list is never added to.
  claim result.presses.size <= presses.size
  claim every row in result.presses { presses.has(row) }

  var attempt = Attempt(order)
  for at, row in presses {
    invariant if is_legal((old order).mortar(), presses) { attempt.presses == presses[..at] }

    _ = attempt.press(row)
  }

  attempt
}

pub fn Attempt.mortar(self) -> Mortar { @order.mortar().after(@presses) }

// Returns whether the press was made. One that would break nothing isn't, and so costs nothing.
pub fn Attempt.press(edit self, row: Size) -> Bool {
  spec before = old @mortar()
  claim result == (before.outcome() == :grinding and before.can_press(row))
  claim if result { @presses == old @presses + [row] } else { @presses == old @presses }
  claim @order == old @order
  claim @mortar() == if result { before.pressed(row) } else { before }

  mortar = @mortar()
  if mortar.outcome() != :grinding or not mortar.can_press(row) { return false }
  @presses.push(row)
  true
}

// Takes back the last press, if there is one, and no other.
pub fn Attempt.undo(edit self) {
  claim @order == old @order
  claim @presses == (old @presses)[..max(old @presses.size - 1, 0)]
  claim if (old @presses).last() is some(row) { @mortar().pressed(row) == old @mortar() }

  _ = @presses.pop()
}
