// What the player has achieved.
import json { Json }
import ./attempt { Attempt }
import ./orders { Order, orders }

pub type Medal = unfilled | filled | perfect

// The fewest presses in which each order has been filled, by its `best_key`.
pub type Record { fewest: Map<Text, Size> = Map() }
pub Record is Json

// One order's best, as it's backed up.
pub data Best { best_key: Text, presses: Size }
pub Best is Json { best_key as "title" }

pub fn Best.backup_name(self) -> Text { "{@presses} {@best_key}" }

// A backup is only ever written over by its equal, so no tab can make one worse.
pub proof fn backup_names_differ(one: Best, other: Best) {
  claim (one.backup_name() == other.backup_name()) == (one == other)
}

pub fn Record.new() -> Record {
  claim every best_key: Text { result.best(best_key) is none }

  Record {}
}

pub fn Record.best(self, best_key: Str) -> Size? { @fewest.get(best_key) }

pub fn Record.enter(edit self, attempt: Attempt) {
  spec is_filled = attempt.mortar().outcome() == :filled
  claim if not is_filled { identical(self, old self) }
  claim if is_filled {
    @best(attempt.order.best_key)
      == min(old @best(attempt.order.best_key) else attempt.presses.size, attempt.presses.size)
  }

  // No best is ever lost or made worse.
  claim every best_key, count in old @fewest { @best(best_key) is some(now) and now <= count }

  // No other order's best is set or changed.
  claim every other: Text {
    other == attempt.order.best_key or @best(other) == old @best(other)
  }

  // Filling an order paints its feather, and gilds it only at par.
  spec had = old @medal(attempt.order)
  claim if is_filled {
    @medal(attempt.order)
      == if had == :perfect or attempt.presses.size <= attempt.order.par {
        Medal.perfect
      } else {
        Medal.filled
      }
  }

  // No feather ever loses its paint or its gold.
  claim every order: Order { Int(@medal(order)) >= Int(old @medal(order)) }

  if attempt.mortar().outcome() != :filled { return }
  count = attempt.presses.size
  @fewest[attempt.order.best_key] = min(@best(attempt.order.best_key) else count, count)
}

pub fn Record.bests(self) -> List<Best> {
  claim every best_key, presses in @fewest { result.has(Best { best_key, presses }) }
  claim every best in result { @best(best.best_key) == best.presses }

  @fewest.map((best_key, presses) => Best { best_key, presses })
}

// Where the record and the backups disagree about an order, the lower count stands.
pub fn Record.restored(self, backups: [Best]) -> Record {
  // No best in either is lost or made worse.
  claim every best_key, count in @fewest { result.best(best_key) is some(now) and now <= count }
  claim every best in backups {
    result.best(best.best_key) is some(now) and now <= best.presses
  }

  // None is made up.
  claim every best_key, presses in result.fewest {
    @best(best_key) == presses or backups.has(Best { best_key, presses })
  }

  var fewest = copy @fewest
  for best in backups {
    fewest[best.best_key] = min(fewest.get(best.best_key) else best.presses, best.presses)
  }

  Record { fewest }
}

pub fn Record.medal(self, order: Order) -> Medal {
  claim (result == :unfilled) == not @fewest.has(order.best_key)
  claim (result == :perfect) == (@fewest.get(order.best_key) is some(best) and best <= order.par)

  count = @best(order.best_key) else return :unfilled
  if count <= order.par { :perfect } else { :filled }
}

pub fn Record.count(self, medal: Medal) -> Size {
  // The peacock is finished just when every one of its orders has been filled.
  claim if medal == :unfilled {
    (result == 0) == every order in orders { @fewest.has(order.best_key) }
  }

  // The count of gilded feathers takes in just the orders that were filled within par.
  claim if medal == :perfect {
    result == orders.count(order => @fewest.get(order.best_key) is some(best) and best <= order.par)
  }

  orders.count(order => @medal(order) == medal)
}

// The next order that's unfilled, going round to the start, or failing that the next that could be
// bettered.
pub fn Record.order_after(self, index: Size) -> Size? {
  others = List.filled_by(orders.size - 1, step => (index + 1 + step) % orders.size)
  others
    .filter(other => @medal(orders[other]) != :perfect)
    .min_by(other => Int(@medal(orders[other])))
}
