// What the claims about the State mean. These read the tables themselves, so if the code missed one
// of a lot's orders, a claim wouldn't.
part of state

// ## A lot and its orders

pub spec fn order_in(row: Private<Order>) -> Order { inside(row) }

pub spec fn State.order_at(self, key: OrderKey) -> Order? { inside(try @orders.row(key)) }

pub spec fn State.held_in(self, trip_id: Str, lot_id: Str) -> ByGrade {
  if @lots.row((trip_id, lot_id)) is some(lot) { lot.frozen } else { [0; max_grades] }
}

pub spec fn State.rows_of(self, trip_id: Str, lot_id: Str) -> [OrderRow] {
  @orders.entries().filter(((key, _)) => key.0 == trip_id and key.1 == lot_id)
}

pub spec fn State.bookings_of(self, trip_id: Str, lot_id: Str) -> [Booking] {
  @rows_of(trip_id, lot_id).map(((_, row)) => inside(row).booking)
}

pub spec fn State.asked_of(self, trip_id: Str, lot_id: Str) -> [Demand] {
  @rows_of(trip_id, lot_id).map(((_, row)) => inside(row).booking.demand())
}

pub spec fn cancelled_among(rows: [OrderRow], buyer_id: Str) -> Int {
  rows.count(((_, row)) => row.owner == buyer_id and inside(row).booking.status is :cancelled)
}

// ## The rest of one order's lot

pub spec fn State.other_rows(self, key: OrderKey) -> [OrderRow] {
  @rows_of(key.0, key.1).filter(((other, _)) => other != key)
}

pub spec fn State.bookings_beside(self, key: OrderKey) -> [Booking] {
  @other_rows(key).map(((_, row)) => inside(row).booking)
}

pub spec fn State.asked_beside(self, key: OrderKey) -> [Demand] {
  @other_rows(key).map(((_, row)) => inside(row).booking.demand())
}

// ## The hold is never oversold

pub spec fn State.is_fillable(self, trip_id: Str, lot_id: Str) -> Bool {
  can_fill(@held_in(trip_id, lot_id), @asked_of(trip_id, lot_id))
}

pub spec fn State.oversells_nothing(self) -> Bool {
  every trip_id: Text {
    every lot_id: Text { @is_fillable(trip_id, lot_id) }
  }
}

pub proof fn new_state_oversells_nothing() { claim State {}.oversells_nothing() }

// ## No order costs more than its buyer was shown

// In cartons of this weight, it couldn't cost more than its most at any price that it holds. If it
// has no record of that, they're no heavier than they were at first.
pub spec fn is_within_most(order: Order, carton_kg: Kilos, first_kg: Kilos) -> Bool {
  order.booking.status is :cancelled or every held in order.prices {
    if held is some(price) {
      if order.most_shown is some(most) {
        carton_kg.units * order.booking.cartons * price.units / 10 <= most.units
      } else {
        carton_kg <= first_kg
      }
    }
  }
}

pub spec fn State.are_within_most(
  self,
  trip_id: Str,
  lot_id: Str,
  carton_kg: Kilos,
  first_kg: Kilos,
) -> Bool {
  every (_, row) in @rows_of(trip_id, lot_id) { is_within_most(inside(row), carton_kg, first_kg) }
}

pub spec fn State.is_order_within_most(self, key: OrderKey) -> Bool {
  if @order_at(key) is some(order) {
    @lots.row((key.0, key.1)) is some(lot)
      and is_within_most(order, lot.species.carton_kg, lot.first_weight())
  }
}

pub spec fn State.is_all_within_most(self) -> Bool {
  every key: OrderKey { @is_order_within_most(key) }
}

pub proof fn new_state_is_within_most() { claim State {}.is_all_within_most() }

// So whichever grades a standing order is given, its amount isn't above what its buyer was shown.
pub proof fn amount_is_within_most(db: State, key: OrderKey, share: ByGrade) {
  require db.is_all_within_most()
  claim if db.order_at(key) is some(order)
      and order.most_shown is some(most)
      and order.booking.status is not :cancelled
      and share.sum() <= order.booking.cartons
      and db.lots.row((key.0, key.1)) is some(lot)
      and order.amount(share, lot.species.carton_kg) is some(amount) {
    amount <= most
  }

  prove db.is_order_within_most(key)

  if db.order_at(key) is some(it)
      and db.lots.row((key.0, key.1)) is some(lot)
      and share.sum() <= it.booking.cartons {
    order.never_costs_more(it, share, lot.species.carton_kg, it.booking.cartons)
  }
}

// ## Landing

pub spec fn State.shares_of(self, trip_id: Str, lot_id: Str) -> [ByGrade] {
  @rows_of(trip_id, lot_id).map(((_, row)) => inside(row).booking.saved_share())
}

// Each order has been given exactly its cartons in its ticked grades, and no carton is given twice.
pub spec fn State.is_landed(self, trip_id: Str, lot_id: Str) -> Bool {
  is_allocation(@shares_of(trip_id, lot_id), @held_in(trip_id, lot_id), @asked_of(trip_id, lot_id))
}

pub spec fn State.has_landed(self, trip_id: Str) -> Bool {
  every lot_id: Text {
    if @lots.row((trip_id, lot_id)) is not none { @is_landed(trip_id, lot_id) }
  }
}

// ## Privacy

// The two differ only in what this buyer mustn't learn: whose the other orders are, their
// references, their cuts, their prices and when they were placed.
pub spec fn State.looks_like(self, other: State, buyer_id: Str) -> Bool {
  identical(other, State { ..self, orders: other.orders }) and every key: OrderKey {
    rows_look_alike(@orders.row(key), other.orders.row(key), buyer_id)
  }
}

pub spec fn rows_look_alike(a: Private<Order>?, b: Private<Order>?, buyer_id: Str) -> Bool {
  identical(a, b)
    or (a is some(in_a)
      and b is some(in_b)
      and in_a.owner != buyer_id
      and in_b.owner != buyer_id
      and identical(inside(in_a).booking, inside(in_b).booking))
}
