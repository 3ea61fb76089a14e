// The rules that every change has to follow, whichever mutation makes it. If one is broken, nothing
// is saved. `stet prove` shows that no mutation can break those that say `proved require`.
part of state

pub State is saved_state.Stored {
  keeps_members = true
  keeps_jobs = true
  staff_role = Role.office.rank()  // The lowest rank for an export that takes `Staff`.

  fn rules(before: State, after: State, edit tx: saved_state.Tx) {
    State { names, trips, lots, reports, orders } = after
    is_office = tx.role >= Role.office.rank()

    only_own_name = names.all_changes(before.names, (member_id, _, _) => member_id == tx.user_id)
    kept_names =
      tx.keeps_rule("only the office can set someone else's name", only_own_name or is_office)
    proved require kept_names

    only_office = trips.all_changes(before.trips, (_, _, _) => is_office)
      and lots.all_changes(before.lots, (_, _, _) => is_office)
      and reports.all_changes(before.reports, (_, _, _) => is_office)
    kept_only_office = tx.keeps_rule("only the office can change a trip or its hold", only_office)
    proved require kept_only_office

    same_grades = lots.all_changes(before.lots, (_, old_lot, new_lot) => {
      (some(was), some(now)) = (old_lot, new_lot) else return true
      was.species == Species { ..now.species, carton_kg: was.species.carton_kg }
    })

    kept_same_grades = tx.keeps_rule("a grade never changes its meaning", same_grades)
    proved require kept_same_grades

    whole_prices = lots.all_changes(before.lots, (_, old_lot, new_lot) => {
      lot = new_lot else return true
      lot.prices == (old_lot?.prices else no_prices) or lot.is_priced()
    })

    kept_whole_prices =
      tx.keeps_rule("a species' prices are set together, and never removed", whole_prices)
    proved require kept_whole_prices

    has_grades = orders.all_changes(before.orders, (key, old_row, new_row) => {
      ticks_in(new_row) == ticks_in(old_row) or after.has_grades(key, ticks_in(new_row))
    })

    kept_has_grades = tx.keeps_rule("an order only ticks grades that its lot has", has_grades)
    proved require kept_has_grades

    own_name = orders.all_new_values(
      before.orders,
      row => row.owner,
      buyer_id => buyer_id == tx.user_id and not is_office,
    )
    kept_own_name = tx.keeps_rule("only a buyer can order, and only in their own name", own_name)
    proved require kept_own_name

    own_orders = orders.all_changes(before.orders, (_, old_row, new_row) => {
      was = old_row else return true
      now = new_row else return false
      now.owner == was.owner
        and if is_office {
          is_fixed_or_cut(inside(was), inside(now))
        } else {
          was.owner == tx.user_id
        }
    })

    kept_own_orders =
      tx.keeps_rule("only its buyer can change an order, but for the office's cut", own_orders)
    proved require kept_own_orders

    // The office's cuts are covered above.
    cuts_kept = orders.all_changes(before.orders, (_, old_row, new_row) => {
      is_office or cuts_in(new_row) == cuts_in(old_row)
    })

    kept_cuts = tx.keeps_rule("a buyer can't add, reword or erase a cut", cuts_kept)
    proved require kept_cuts

    // The office can't change an order's prices at all, as is covered above.
    own_or_current = orders.all_changes(before.orders, (key, old_row, new_row) => {
      is_office or has_own_or_current_prices(old_row, new_row, after.prices_in(key))
    })

    kept_prices =
      tx.keeps_rule("an order takes the current prices, unless it may keep its own", own_or_current)
    proved require kept_prices

    stays_cancelled = orders.all_old_rows(before.orders, row => not is_cancelled(row))
    kept_cancelled = tx.keeps_rule("a cancelled order never changes", stays_cancelled)
    proved require kept_cancelled

    // Every other order holds a carton, so this limits the rows that one buyer can add.
    few_cancelled = orders.all_changes(before.orders, (key, _, new_row) => {
      row = new_row else return true
      is_office
        or not is_cancelled(row)
        or after.count_cancelled(key.0, key.1, row.owner) <= max_cancelled
    })

    kept_few = tx.keeps_rule("a buyer can't pile up cancelled orders", few_cancelled)
    proved require kept_few

    nothing_shifts = trips.all_changes(before.trips, (id, _, _) => not before.is_fixed(id))
      and lots.all_changes(before.lots, (key, _, _) => not before.is_fixed(key.0))
      and reports.all_changes(before.reports, (key, _, _) => not before.is_fixed(key.0))
      and orders.all_changes(before.orders, (key, _, _) => not before.is_fixed(key.0))
    kept_fixed = tx.keeps_rule("nothing shifts after the allocation is fixed", nothing_shifts)
    proved require kept_fixed
  }

  // A release also tests these on the rows that it starts with.
  fn invariants(before: State, after: State, edit checks: saved_state.Checks) {
    State { trips, lots, orders, .. } = after

    is_first = before.orders.size() == 0  // as it is at a start

    // A lot can be oversold by asking more of it, or by lowering or removing what's in it.
    none_asks_more =
      orders.all_changes(before.orders, (_, old_row, new_row) => asks_no_more(old_row, new_row))

    // A start would test a whole lot again for each of its orders, so it's left to `all_fit`.
    orders_fit = none_asks_more
      or (is_first and orders.size() > 1)
      or orders.all_changes(before.orders, (key, _, _) => after.can_fill_orders(key.0, key.1))

    lots_suffice = lots.all_changes(before.lots, (key, old_lot, new_lot) => {
      old_lot is none
        or old_lot?.frozen == new_lot?.frozen
        or orders.count_under(key) == 0
        or after.can_fill_orders(key.0, key.1)
    })

    kept_filled = checks.keeps_rule("the hold is never oversold", orders_fit and lots_suffice)
    proved require kept_filled

    // An order can exceed its most by a change to it, or by making its cartons heavier. A start is
    // left to `all_within_most`.
    orders_within_most = is_first or orders.all_changes(before.orders, (key, old_row, new_row) => {
      costs_no_more(old_row, new_row) or after.stays_within_most(key)
    })

    weights_within_most = lots.all_changes(before.lots, (key, old_lot, new_lot) => {
      if old_lot is some(was) and new_lot is some(now) {
        now.first_weight() == was.first_weight()
          and (now.species.carton_kg <= was.species.carton_kg
            or after.rows_exceeding_most(key.0, key.1, now).is_empty())
      } else {
        true
      }
    })

    kept_within_most = checks.keeps_rule(
      "no order can cost more than its buyer was shown",
      orders_within_most and weights_within_most,
    )
    proved require kept_within_most

    // Orders are found through their trip and lot, so one that lost either would never be unloaded.
    lots_stay = lots.all_changes(before.lots, (key, _, new_lot) => {
      new_lot is not none or orders.count_under(key) == 0
    })

    kept_lots = checks.keeps_rule("a lot that has been ordered stays listed", lots_stay)
    proved require kept_lots

    has_trip = lots.all_changes(before.lots, (key, _, lot) => lot is none or trips.has(key.0))
    trips_stay = trips.all_changes(
      before.trips,
      (id, _, trip) => trip is not none or lots.count_under(id) == 0,
    )
    kept_trips = checks.keeps_rule("a lot's trip stays listed", has_trip and trips_stay)
    proved require kept_trips

    // Nothing shifts afterward, so this only has to be tested as a trip is fixed.
    all_given = trips.all_changes(before.trips, (id, _, _) => {
      not after.is_fixed(id) or after.is_given_out(id)
    })

    kept_given =
      checks.keeps_rule("a landing fills every order, and gives no carton twice", all_given)
    proved require kept_given

    none_early = orders.all_changes(before.orders, (key, _, new_row) => {
      row = new_row else return true
      after.is_fixed(key.0) or inside(row).booking.fixed_share() is none
    })

    kept_none_early = checks.keeps_rule("no order is fixed before its trip", none_early)
    proved require kept_none_early

    // This tests each lot that has an order, once.
    all_fit = not is_first or after.can_fill_every_lot()
    checks.guard_rule("no saved lot is oversold", all_fit)

    // These guards are enough for every lot, even one that they didn't look at. That holds whatever
    // a mutation does, so `stet prove` calls the last line empty. It fails if a guard is weakened.
    prove if before.oversells_nothing() and checks.have_passed() and not is_first {
      after.oversells_nothing()
    } by {
      no_lot_is_oversold(before, after)
    }

    proved require if before.oversells_nothing() and all_fit and checks.have_passed() {
      after.oversells_nothing()
    }

    // The same goes for what every order could cost.
    all_within_most = not is_first or after.all_stay_within_most()
    checks.guard_rule("no saved order can cost more than its buyer was shown", all_within_most)
    prove if before.is_all_within_most() and checks.have_passed() and not is_first {
      after.is_all_within_most()
    } by {
      no_order_exceeds_most(before, after)
    }

    proved require if before.is_all_within_most() and all_within_most and checks.have_passed() {
      after.is_all_within_most()
    }
  }
}

fn State.can_fill_every_lot(self) -> Bool {
  claim if result { @oversells_nothing() }

  ordered = Set.of(@orders.all().keys().map(((trip_id, lot_id, _)) => (copy trip_id, copy lot_id)))
  for lot in ordered {
    invariant every done in ordered { _rest.has(done) or @is_fillable(done.0, done.1) }

    if not @can_fill_orders(lot.0, lot.1) { return false }
  }

  prove every trip_id: Text {
    every lot_id: Text { @is_fillable(trip_id, lot_id) }
  } by {
    if @rows_of(trip_id, lot_id).first() is some((key, _)) { prove ordered.has((key.0, key.1)) }
  }

  true
}

fn State.is_given_out(self, trip_id: Str) -> Bool {
  claim result == @has_landed(trip_id)

  @lots.all().under(trip_id).keys().all(key => @is_lot_given_out(trip_id, key.1))
}

// A Booking's own `where` makes sure that its share has the right count and grades.
fn State.is_lot_given_out(self, trip_id: Str, lot_id: Str) -> Bool {
  claim result == @is_landed(trip_id, lot_id)

  bookings = @bookings(trip_id, lot_id)
  shares = bookings.map(booking => booking.saved_share())
  prove shares == @shares_of(trip_id, lot_id)

  for grade, frozen in @frozen(trip_id, lot_id) {
    invariant every done in 0..grade { given(shares, done) <= @held_in(trip_id, lot_id)[done] }

    if shares.sum(share => share[grade]) > frozen { return false }
  }

  bookings.all(booking => booking.status is not :open)
}

// The office may give an open order its share, or else cut it. Each compares the whole order, so a
// field that's added later is kept from the office too.
fn is_fixed_or_cut(was: Order, now: Order) -> Bool {
  was.booking.status is :open
    and if now.booking.status is :fixed(_) {
      is_same_but_for_status(was, now)
    } else {
      is_cut(was, now)
    }
}

fn is_same_but_for_status(was: Order, now: Order) -> Bool {
  was == Order { ..now, booking: Booking { ..now.booking, status: :open } }
}

// Whether the order was lowered or cancelled, with one more cut that says so.
fn is_cut(was: Order, now: Order) -> Bool {
  cut = now.cuts.last() else return false
  booking = if Cartons.of(cut.now) is some(cartons) {
    Booking { cartons, grades: was.booking.grades }
  } else {
    Booking { ..was.booking, status: :cancelled }
  }

  0 <= cut.now < cut.was
    and cut.was == was.booking.cartons
    and now == Order { ..was, booking, cuts: was.cuts + [cut] }
}

// Each price is one that the order had, if it hasn't been raised, or else is a ticked grade's
// current one.
fn has_own_or_current_prices(
  old_row: Private<Order>?,
  new_row: Private<Order>?,
  current: Prices,
) -> Bool {
  now = inside(new_row else return true)
  for grade, price in now.prices {
    is_kept = old_row is some(row)
      and now.booking.cartons <= inside(row).booking.cartons
      and price == inside(row).prices[grade]
    is_current = price == if now.booking.grades.has(grade) { current[grade] } else { none }
    if not is_kept and not is_current { return false }
  }

  true
}

fn State.prices_in(self, key: OrderKey) -> Prices {
  @lots.get((key.0, key.1))?.prices else no_prices
}

fn Lot.is_priced(self) -> Bool {
  @prices[..@species.grades.size].all(price => price is not none)
}

fn ticks_in(row: Private<Order>?) -> GradeSet {
  inside(row else return GradeSet { bits: 0 }).booking.grades
}

fn State.has_grades(self, key: OrderKey, ticked: GradeSet) -> Bool {
  @lots.get((key.0, key.1)) is some(lot) and lot.species.has_all(ticked)
}

fn cuts_in(row: Private<Order>?) -> List<Cut> { inside(row else return []).cuts }

fn asks_no_more(old_row: Private<Order>?, new_row: Private<Order>?) -> Bool {
  now = inside(new_row else return true).booking
  was = inside(old_row else return false).booking
  now.grades == was.grades
    and (now.status is :cancelled or (was.status is not :cancelled and now.cartons <= was.cartons))
}

fn costs_no_more(old_row: Private<Order>?, new_row: Private<Order>?) -> Bool {
  now = inside(new_row else return true)
  was = inside(old_row else return false)
  now.prices == was.prices and now.most_shown == was.most_shown and asks_no_more(old_row, new_row)
}

fn State.stays_within_most(self, key: OrderKey) -> Bool {
  claim result == @is_order_within_most(key)

  row = @orders.get(key) else return true
  @lots.get((key.0, key.1)) is some(lot) and not lot.could_exceed_most(inside(row))
}

fn State.all_stay_within_most(self) -> Bool {
  claim if result { @is_all_within_most() }

  @orders.all().keys().all(key => @stays_within_most(key))
}
