// Saves each order's share at a landing, and proves that the shares fill the orders.
part of state

pub fn State.fix_orders(edit self, trip_id: Str) {
  spec before = old self
  claim @has_landed(trip_id)
  claim @only_fixes(before, key => key.0 == trip_id)

  lot_keys = @lots.all().under(trip_id).keys()
  for done, (_, lot_id) in lot_keys {
    invariant @only_fixes(before, key => key.0 == trip_id)
    invariant every i in 0..done { @is_landed(trip_id, lot_keys[i].1) }

    spec earlier = self
    @fix_lot(trip_id, lot_id)
    prove every i in 0..done { @is_landed(trip_id, lot_keys[i].1) } by {
      if lot_keys[i].1 != lot_id { same_rows(earlier, self, trip_id, lot_keys[i].1) }
    }
  }
}

// Each order gets the share that its lot's Book shows.
fn State.fix_lot(edit self, trip_id: Str, lot_id: Str) {
  spec before = old self
  claim @is_landed(trip_id, lot_id)
  claim @only_fixes(before, key => key.0 == trip_id and key.1 == lot_id)

  (rows, book) = (@order_rows(trip_id, lot_id), @book(trip_id, lot_id))
  if rows.any(((_, row)) => is_fixed(row)) { panic("no order is fixed before its trip") }
  prove is_allocation(book.shares, @held_in(trip_id, lot_id), @asked_of(trip_id, lot_id))
  prove is_in_key_order(rows)
  for position, (key, row) in rows {
    // Nothing has changed but the rows so far.
    invariant identical(self, State { ..before, orders: @orders })
    invariant every other: OrderKey {
      identical(@orders.row(other), before.orders.row(other))
        or rows[..position].any(it => it.0 == other)
    }

    invariant every i in 0..position {
      @orders.row(rows[i].0) is some(now) and has_share(rows[i].1, now, book.shares[i])
    }

    @orders.put(key, with_share(row, book.shares[position]))
  }

  proof same_keys(before, self, trip_id, lot_id)
  prove every i in 0..rows.size {
    has_share(rows[i].1, @rows_of(trip_id, lot_id)[i].1, book.shares[i])
  }

  // The Book's allocation is what's saved, and it's for the same orders.
  prove @shares_of(trip_id, lot_id) == book.shares
  prove @asked_of(trip_id, lot_id) == before.asked_of(trip_id, lot_id)
}

fn is_fixed(row: Private<Order>) -> Bool { inside(row).booking.status is :fixed(_) }

fn with_share(row: Private<Order>, share: ByGrade) -> Private<Order> {
  proved require not is_fixed(row) and fills(share, inside(row).booking.demand())
  claim has_share(row, result, share)

  order = inside(row)
  if order.booking.status is :cancelled { return row }
  Private(row.owner, Order { ..order, booking: order.booking.fixed_with(share) })
}

spec fn has_share(was: Private<Order>, now: Private<Order>, share: ByGrade) -> Bool {
  opaque
  if inside(was).booking.status is :cancelled { return identical(was, now) }
  is_fixing(was, now) and inside(now).booking.status == :fixed(share)
}

// Nothing has changed since `before`, except that some of these open orders may have been fixed.
pub spec fn State.only_fixes(self, before: State, is_chosen: fn(OrderKey) -> Bool) -> Bool {
  identical(self, State { ..before, orders: @orders }) and every key: OrderKey {
    identical(@orders.row(key), before.orders.row(key))
      or (is_chosen(key) and is_fixing(before.orders.row(key), @orders.row(key)))
  }
}

spec fn is_fixing(old_row: Private<Order>?, new_row: Private<Order>?) -> Bool {
  old_row is some(was)
    and new_row is some(now)
    and was.owner == now.owner
    and is_fixed(now)
    and is_same_but_for_status(inside(was), inside(now))
}
