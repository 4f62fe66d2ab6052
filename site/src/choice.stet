// Names an order, whether it's one of the peacock's, a market day's or one that a player made.
import json { Json }
import time { Date }
import ./appraisal { order_from }
import ./draft { Draft, ids_follow_stones }
import ./market
import ./orders { Order, orders }

pub type OrderIndex = Int where 0 <= it < orders.size
pub type Choice = feather(index: OrderIndex) | market(day: Date) | made(draft: Draft)
pub Choice is Json

pub fn Choice.order(self) -> Order {
  match self {
    :feather(index) => orders[index]
    :market(day) => market.order_for(day)
    :made(draft) => order_from(draft) else panic("only a draft that has a par is ever opened")
  }
}

// A made order is known by its floors and starting stones, whatever its title.
pub fn Choice.is_same_order(self, other: Choice) -> Bool {
  if self is :made(one) and other is :made(another) {
    one.stones == another.stones
  } else {
    self == other
  }
}

// What its presses are kept under.
pub fn Choice.presses_key(self) -> Text {
  match self {
    :feather(index) => "feather:{index}"
    :market(day) => "market:{day}"
    :made(draft) => draft.stones_id()
  }
}

pub proof fn presses_keys_follow_orders(one: Choice, other: Choice) {
  claim (one.presses_key() == other.presses_key()) == one.is_same_order(other)

  if one is :made(draft) and other is :made(another) { ids_follow_stones(draft, another) }

  // A date can be read back from its text, so no other has the same text.
  if one is :market(day) and other is :market(another) {
    prove Date.parse("{day}") == day and Date.parse("{another}") == another
  }
}

// It's none unless this is a market day, and for the calendar's first day.
pub fn Choice.previous_day(self) -> Choice? {
  claim (result is not none) == (self is :market(day) and day.plus_days(-1) is not none)
  claim if result is some(previous) {
    self is :market(day) and previous is :market(before) and before.plus_days(1) == day
  }

  :market(day) = self else return none
  :market(try day.plus_days(-1))
}

pub fn Choice.next_day(self, today: Date) -> Choice? {
  claim (result is not none) == (self is :market(day) and day < today)
  claim if result is some(next) {
    self is :market(day) and next is :market(after) and day.plus_days(1) == after
  }

  // It never goes past today.
  claim if result is some(:market(after)) { after <= today }

  :market(day) = self else return none
  if day >= today { return none }
  :market(try day.plus_days(1))
}
