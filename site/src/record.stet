// What the player has achieved.
import json { Json }
import ./attempt { Attempt }
import ./orders { Order, orders }

pub type Medal = unfilled | filled | perfect

// The fewest presses in which each order has been filled, by its key.
pub type Record { fewest: Map<Text, Size> = Map() }
pub Record is Json

// One order's best, as it's backed up. `title` holds the order's key.
pub data Best { title: Text, presses: Size }
pub Best is Json

pub fn Best.key(self) -> Text { "{@presses} {@title}" }

// A backup is only ever written over by its equal, so no tab can make one worse.
pub proof fn keys_differ(one: Best, other: Best) {
  claim (one.key() == other.key()) == (one == other)
}

pub fn Record.new() -> Record {
  claim every title: Text { result.best(title) is none }

  Record {}
}

pub fn Record.best(self, key: Str) -> Size? { @fewest.get(key) }

pub fn Record.enter(edit self, attempt: Attempt) {
  spec is_filled = attempt.mortar().outcome() == :filled
  claim if not is_filled { identical(self, old self) }
  claim if is_filled {
    @best(attempt.order.key())
      == min(old @best(attempt.order.key()) else attempt.presses.size, attempt.presses.size)
  }

  // No best is ever lost or made worse.
  claim every title, count in old @fewest { @best(title) is some(now) and now <= count }

  // No other order's best is set or changed.
  claim every key: Text { key == attempt.order.key() or @best(key) == old @best(key) }

  // Filling an order paints its feather, and gilds it only at par.
  spec had = old @medal(attempt.order)
  claim if is_filled {
    @medal(attempt.order)
      == if had == :perfect or attempt.presses.size <= attempt.order.par {
        Medal.perfect
      } else {
        Medal.filled
      }
  }

  // No feather ever loses its paint or its gold.
  claim every order: Order { Int(@medal(order)) >= Int(old @medal(order)) }

  if attempt.mortar().outcome() != :filled { return }
  count = attempt.presses.size
  @fewest[attempt.order.key()] = min(@best(attempt.order.key()) else count, count)
}

pub fn Record.bests(self) -> List<Best> {
  claim every title, presses in @fewest { result.has(Best { title, presses }) }
  claim every best in result { @best(best.title) == best.presses }

  @fewest.map((title, presses) => Best { title, presses })
}

// Where the record and the backups disagree about an order, the lower count stands.
pub fn Record.restored(self, backups: [Best]) -> Record {
  // No best in either is lost or made worse.
  claim every title, count in @fewest { result.best(title) is some(now) and now <= count }
  claim every best in backups { result.best(best.title) is some(now) and now <= best.presses }

  // None is made up.
  claim every title, presses in result.fewest {
    @best(title) == presses or backups.has(Best { title, presses })
  }

  var fewest = copy @fewest
  for best in backups {
    fewest[best.title] = min(fewest.get(best.title) else best.presses, best.presses)
  }

  Record { fewest }
}

pub fn Record.medal(self, order: Order) -> Medal {
  claim (result == :unfilled) == not @fewest.has(order.key())
  claim (result == :perfect) == (@fewest.get(order.key()) is some(best) and best <= order.par)

  count = @best(order.key()) else return :unfilled
  if count <= order.par { :perfect } else { :filled }
}

pub fn Record.count(self, medal: Medal) -> Size {
  // The peacock is finished just when every one of its orders has been filled.
  claim if medal == :unfilled {
    (result == 0) == every order in orders { @fewest.has(order.key()) }
  }

  // The count of gilded feathers takes in just the orders that were filled within par.
  claim if medal == :perfect {
    result == orders.count(order => @fewest.get(order.key()) is some(best) and best <= order.par)
  }

  orders.count(order => @medal(order) == medal)
}

// The next order that's unfilled, going round to the start, or failing that the next that could be
// bettered.
pub fn Record.order_after(self, index: Size) -> Size? {
  others = List.filled_by(orders.size - 1, step => (index + 1 + step) % orders.size)
  others
    .filter(other => @medal(orders[other]) != :perfect)
    .min_by(other => Int(@medal(orders[other])))
}
