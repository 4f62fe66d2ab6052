// Hints.
import ./attempt { Attempt, is_played_so_far }
import ./mortar { Mortar }
import ./piles { can_be_filled, is_fewest }
import ./search { is_searchable, search_limit, shortest_route }

// `remaining` counts the press that's advised too. It's `unsure` if a search was cut short.
pub type Advice = press(row: Size, remaining: Size) | take_back(presses: Size) | unsure

// It's none if the order is filled already.
pub fn advise(attempt: Attempt, limit: Size = search_limit) -> Advice? {
  claim terminates

  // The press that's advised is allowed, and is the first of a shortest way to finish.
  spec now = attempt.mortar()
  claim if result is some(:press(row, _)) { now.outcome() == :grinding and now.can_press(row) }

  claim if result is some(:press(row, remaining)) {
    is_fewest(now, remaining)
      and if now.pressed(row) returns next { is_fewest(next, remaining - 1) }
  }

  // Nobody is told to undo unless the order can't be filled from here, or to undo more than it
  // takes.
  claim if result is some(:take_back(_)) { not can_be_filled(now) }
  claim if result is some(:take_back(count)) {
    spec (start, made) = (attempt.order.mortar(), attempt.presses)
    1 <= count <= made.size
      and can_be_filled(start.after(made[..made.size - count]))
      and every kept in made.size - count + 1..made.size {
        not can_be_filled(start.after(made[..kept]))
      }
  }

  claim if result is none {
    now.outcome() == :filled or not can_be_filled(attempt.order.mortar())
  }

  claim if result == some(:unsure) {
    shortest_route(now, limit: limit) == :gave_up or any count in 1..=attempt.presses.size {
      shortest_route(undone(attempt, count), limit: limit) == :gave_up
    }
  }

  claim if limit == search_limit and is_searchable(attempt.order.mortar()) {
    result != some(:unsure)
  }

  mortar = attempt.mortar()
  proof never_gives_up(attempt, attempt.presses.size, mortar)
  match shortest_route(mortar, limit: limit) {
    :route(rows) => {
      row = try rows.first()
      proof piles.first_step(mortar, rows)
      return :press(row, rows.size)
    }
    :gave_up => return :unsure
    :no_route => {}
  }

  for count in 1..attempt.presses.size + 1 {
    invariant count <= attempt.presses.size or not can_be_filled(attempt.order.mortar())

    earlier = undone(attempt, count)
    proof never_gives_up(attempt, attempt.presses.size - count, earlier)
    match shortest_route(earlier, limit: limit) {
      :route(_) => return :take_back(count)
      :gave_up => return :unsure
      :no_route => {}
    }
  }

  none
}

// The mortar as it was so many presses ago.
fn undone(attempt: Attempt, count: Size) -> Mortar {
  attempt.order.mortar().after(attempt.presses[..attempt.presses.size - count])
}

// An order that can be searched to the end from its start can be from any press on.
proof fn never_gives_up(attempt: Attempt, kept: Size, then: Mortar) {
  require kept <= attempt.presses.size
  require attempt.order.mortar().after(attempt.presses[..kept]) returns _
  require then == attempt.order.mortar().after(attempt.presses[..kept])
  claim if is_searchable(attempt.order.mortar()) and shortest_route(then) returns found {
    found != :gave_up
  }

  if is_searchable(attempt.order.mortar()) {
    is_played_so_far(attempt, kept)
    search.later_searches_are_smaller(attempt.order.mortar(), attempt.presses[..kept], then)
  }
}
