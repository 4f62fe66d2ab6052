// Names an order, whether it's one of the peacock's or a market day's.
import json { Json }
import time { Date }
import ./market
import ./orders { Order, orders }

pub type OrderIndex = Int where 0 <= it < orders.size
pub type Choice = feather(index: OrderIndex) | market(day: Date)
pub Choice is Json

pub fn Choice.order(self) -> Order {
  match self {
    :feather(index) => orders[index]
    :market(day) => market.order_for(day)
  }
}

// It's none for a feather, and for the calendar's first day.
pub fn Choice.previous_day(self) -> Choice? {
  claim (result is not none) == (self is :market(day) and day.plus_days(-1) is not none)
  claim if result is some(previous) {
    self is :market(day) and previous is :market(before) and before.plus_days(1) == day
  }

  :market(day) = self else return none
  :market(try day.plus_days(-1))
}

pub fn Choice.next_day(self, today: Date) -> Choice? {
  claim (result is not none) == (self is :market(day) and day < today)
  claim if result is some(next) {
    self is :market(day) and next is :market(after) and day.plus_days(1) == after
  }

  // It never goes past today.
  claim if result is some(:market(after)) { after <= today }

  :market(day) = self else return none
  if day >= today { return none }
  :market(try day.plus_days(1))
}
