// Names an order, whether it's one of the peacock's or a market day's.
import json { Json }
import time { Date }
import ./market
import ./orders { Order, orders }

pub type OrderIndex = Int where 0 <= it < orders.size
pub type Choice = feather(index: OrderIndex) | market(day: Date)
pub Choice is Json

pub fn Choice.order(self) -> Order {
  match self {
    :feather(index) => orders[index]
    :market(day) => market.order_for(day)
  }
}
