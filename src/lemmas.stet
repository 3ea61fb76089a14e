// The longer steps of the proofs about the State. None of this runs.
part of state

// ## The hold is never oversold

// A change needn't test a lot again if its hold is the same and none of its orders asks for more.
proof fn no_lot_is_oversold(before: State, after: State) {
  require before.is_valid()
  require every key: OrderKey {
    asks_no_more(demand_in(before.orders.row(key)), demand_in(after.orders.row(key)))
      or after.is_fillable(key.0, key.1)
  }

  require every key: (Text, Text) {
    before.lots.row(key) is none
      or after.held_in(key.0, key.1) == before.held_in(key.0, key.1)
      or after.orders.count_in(:under(key)) == 0
      or after.is_fillable(key.0, key.1)
  }

  claim after.is_valid()

  prove every trip_id: Text {
    every lot_id: Text { after.is_fillable(trip_id, lot_id) }
  } by {
    if not after.is_fillable(trip_id, lot_id) {
      prove before.is_fillable(trip_id, lot_id)
      lot_has_orders(after, trip_id, lot_id)
      prove before.lots.row((trip_id, lot_id)) is none
        or after.held_in(trip_id, lot_id) == before.held_in(trip_id, lot_id)
      prove every set: GradeSet {
        after.spare_in(trip_id, lot_id, set) >= before.spare_in(trip_id, lot_id, set)
      } by {
        lot_needs_no_more(before, after, trip_id, lot_id, set)
      }
    }
  }
}

proof fn lot_has_orders(db: State, trip_id: Text, lot_id: Text) {
  require not db.is_fillable(trip_id, lot_id)
  claim db.orders.count_in(:under((trip_id, lot_id))) > 0

  prove db.rows_of(trip_id, lot_id).first() is some((key, _))
    and db.orders.row(key) is not none
    and key.0 == trip_id
    and key.1 == lot_id
}

spec fn State.spare_in(self, trip_id: Str, lot_id: Str, set: GradeSet) -> Int {
  spare(@held_in(trip_id, lot_id), @asked_of(trip_id, lot_id), set)
}

proof fn lot_needs_no_more(
  before: State,
  after: State,
  trip_id: Text,
  lot_id: Text,
  set: GradeSet,
) {
  require every key: OrderKey {
    if key.0 == trip_id and key.1 == lot_id {
      asks_no_more(demand_in(before.orders.row(key)), demand_in(after.orders.row(key)))
    }
  }

  claim after.asked_of(trip_id, lot_id).sum(it => it.confined_to(set))
    <= before.asked_of(trip_id, lot_id).sum(it => it.confined_to(set))

  spec fewer = after.rows_of(trip_id, lot_id)
  spec more = before.rows_of(trip_id, lot_id)
  prove is_in_key_order(fewer) and is_in_key_order(more)
  prove every (key, row) in fewer {
    before.orders.row(key) is some(was)
      and more.has((key, was))
      and need(row, set) <= need(was, set)
  }

  rows_need_no_more(fewer, more, set)
}

// The cartons that an order has to get from this set of grades.
spec fn need(row: Private<Order>, set: GradeSet) -> Int {
  inside(row).booking.demand().confined_to(set)
}

spec fn is_in_key_order(rows: [OrderRow]) -> Bool {
  every j in 0..rows.size {
    every i in 0..j { rows[i].0 < rows[j].0 }
  }
}

proof fn rows_need_no_more(fewer: [OrderRow], more: [OrderRow], set: GradeSet) {
  require is_in_key_order(fewer), is_in_key_order(more)
  require every row in fewer {
    any other in more { other.0 == row.0 and need(row.1, set) <= need(other.1, set) }
  }

  claim fewer.sum(row => need(row.1, set)) <= more.sum(row => need(row.1, set))
  decreases more.size

  if fewer.size > 0 and more.size > 0 {
    rows_need_no_more(if fewer[0].0 == more[0].0 { fewer[1..] } else { fewer }, more[1..], set)
  }
}

// ## One lot in two States

proof fn same_keys(a: State, b: State, trip_id: Str, lot_id: Str) {
  require every key: OrderKey {
    if key.0 == trip_id and key.1 == lot_id {
      (a.orders.row(key) is none) == (b.orders.row(key) is none)
    }
  }

  spec a_rows = a.rows_of(trip_id, lot_id)
  spec b_rows = b.rows_of(trip_id, lot_id)
  spec a_keys = a_rows.map(row => row.0)
  spec b_keys = b_rows.map(row => row.0)
  claim identical(a_keys, b_keys)

  prove is_in_key_order(a_rows) and is_in_key_order(b_rows)
  prove every (key, _) in a_rows { b.orders.row(key) is some(row) and b_rows.has((key, row)) }
  prove every (key, _) in b_rows { a.orders.row(key) is some(row) and a_rows.has((key, row)) }
  prove every key in a_keys { b_keys.has(key) }
  prove every key in b_keys { a_keys.has(key) }
  same_members_sorted(a_keys, b_keys, (x, y) => x < y)
}

proof fn same_rows(a: State, b: State, trip_id: Str, lot_id: Str) {
  require every key: OrderKey {
    if key.0 == trip_id and key.1 == lot_id { identical(a.orders.row(key), b.orders.row(key)) }
  }

  claim identical(a.rows_of(trip_id, lot_id), b.rows_of(trip_id, lot_id))

  same_keys(a, b, trip_id, lot_id)
}
