// Hints.
import ./attempt { Attempt }
import ./search { search_limit, shortest_route }

// `remaining` counts the press that's advised too. It's `unsure` if a search was cut short.
pub type Advice = press(row: Size, remaining: Size) | take_back(presses: Size) | unsure

// It's none if the order is filled already.
pub fn advise(attempt: Attempt, limit: Size = search_limit) -> Advice? {
  match shortest_route(attempt.mortar(), limit: limit) {
    :route(rows) => return :press(try rows.first(), rows.size)
    :gave_up => return :unsure
    :no_route => {}
  }

  made = attempt.presses.size
  for kept in reverse 0..made {
    match shortest_route(attempt.order.mortar().after(attempt.presses[..kept]), limit: limit) {
      :route(_) => return :take_back(made - kept)
      :gave_up => return :unsure
      :no_route => {}
    }
  }

  none
}
