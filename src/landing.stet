// Fixing the allocation, which ends a trip's sale for good.
import calls { Seen }
import server/backend { Staff, Tx, User }
import ./access
import ./state { State, Trip }
import ./unloading { Stamp, plan_for }

// Each order's cartons are saved with it, so not even a later release of the app can shift them.
export mutation fix(staff: Staff, edit db: State, edit tx: Tx, seen: Seen<Stamp>) {
  trip_id = seen.value.trip_id
  trip = access.trip_on_sale(db, trip_id)
  seen.check_unchanged(
    plan_for(staff, db, trip_id).stamp,
    message: "An order, a report or a corrected weight has just changed the lists. Look them over, and press again.",
  )

  db.fix_orders(trip_id)
  db.trips.put(trip_id, Trip { ..trip, fixed_at: tx.now })
}
