// One try at an order. It keeps only the presses, so the mortar can't disagree with their count.
import ./mortar { Mortar }
import ./orders { Order }
import ./piles { is_played, piles_after, piles_of }

// `dropped` has the presses that starting over took away, for as long as Undo would bring them
// back.
pub type Attempt {
  pub readonly order: Order,
  pub readonly presses: List<Size>,
  pub readonly dropped: List<Size> = [],
}
  // However it was made, it counts only presses that the rules allow.
  claim is_legal(@order.mortar(), @presses) and is_legal(@order.mortar(), @dropped)

  // Bringing the dropped presses back never costs any that were made since.
  claim @presses.is_empty() or @dropped.is_empty()

// Whether each of the presses broke something, and came while the order was still open.
pub spec fn is_legal(start: Mortar, presses: [Size]) -> Bool {
  every made in 0..presses.size { allows(start.after(presses[..made]), presses[made]) }
}

spec fn allows(mortar: Mortar, row: Size) -> Bool {
  mortar.outcome() == :grinding and mortar.can_press(row)
}

// An attempt never goes on past a filled order, so the search follows it all the way.
pub proof fn is_played_so_far(attempt: Attempt, count: Size) {
  require count <= attempt.presses.size
  require attempt.order.mortar().after(attempt.presses[..count]) returns _

  spec (start, made) = (attempt.order.mortar(), attempt.presses[..count])
  claim is_played(start, made) and piles_of(start.after(made)) == piles_after(start, made)

  piles.decide_route(start, made)
  if count > 0 {
    is_played_so_far(attempt, count - 1)
    piles.agrees_with_the_game(start, attempt.presses[..count - 1])
  }
}

pub fn Attempt.new(take order: Order) -> Attempt {
  claim result.order == order and result.presses.is_empty() and result.dropped.is_empty()
  claim result.mortar().columns == order.columns

  Attempt { order, presses: [] }
}

// The presses may have come from storage, so any that the rules refuse are left out.
pub fn Attempt.resumed(take order: Order, presses: [Size]) -> Attempt {
  claim result.order == order and result.dropped.is_empty()

  // The presses of any attempt at this order come back just as they were.
  claim if is_legal(order.mortar(), presses) { result.presses == presses }

  // A damaged list is never added to.
  claim result.presses.size <= presses.size
  claim every row in result.presses { presses.has(row) }

  var attempt = Attempt(order)
  for at, row in presses {
    invariant if is_legal((old order).mortar(), presses) { attempt.presses == presses[..at] }

    _ = attempt.press(row)
  }

  attempt
}

pub fn Attempt.mortar(self) -> Mortar { @order.mortar().after(@presses) }

pub fn Attempt.retitle(edit self, title: Str) {
  claim @order == Order { ..old @order, title }
  claim @presses == old @presses and @dropped == old @dropped

  @order.title = title
}

// Returns whether the press was made. One that would break nothing isn't, and so costs nothing.
pub fn Attempt.press(edit self, row: Size) -> Bool {
  spec before = old @mortar()
  claim result == (before.outcome() == :grinding and before.can_press(row))
  claim if result { @presses == old @presses + [row] } else { @presses == old @presses }
  claim if result { @dropped.is_empty() } else { @dropped == old @dropped }
  claim @order == old @order
  claim @mortar() == if result { before.pressed(row) } else { before }

  mortar = @mortar()
  if mortar.outcome() != :grinding or not mortar.can_press(row) { return false }
  @dropped.clear()
  @presses.push(row)
  true
}

pub fn Attempt.start_over(edit self) {
  claim @order == old @order and @presses.is_empty()
  claim @dropped == if old @presses.is_empty() { old @dropped } else { old @presses }

  if not @presses.is_empty() { @dropped = replace(edit @presses, []) }
}

pub fn Attempt.can_undo(self) -> Bool { not @presses.is_empty() or not @dropped.is_empty() }

// Brings back the dropped presses, or else takes back the last press, if there is one, and no
// other.
pub fn Attempt.undo(edit self) {
  claim @order == old @order and @dropped.is_empty()
  claim if old @dropped.is_empty() {
    @presses == (old @presses)[..max(old @presses.size - 1, 0)]
  } else {
    @presses == old @dropped
  }

  claim if (old @presses).last() is some(row) { @mortar().pressed(row) == old @mortar() }

  if @dropped.is_empty() { _ = @presses.pop() } else { @presses = replace(edit @dropped, []) }
}

// Starting over, even twice, and then undoing leaves an attempt exactly as it was.
pub proof fn starting_over_can_be_undone(attempt: Attempt, is_repeated: Bool) {
  claim attempt.presses.is_empty() or after_a_slip(attempt, is_repeated) == attempt
}

spec fn after_a_slip(attempt: Attempt, is_repeated: Bool) -> Attempt {
  var slipped = attempt
  slipped.start_over()
  if is_repeated { slipped.start_over() }
  slipped.undo()
  slipped
}
