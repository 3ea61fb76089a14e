// The trawler's trips. Everyone may see them, and the office opens them.
import calls { Edit }
import time
import server/backend { Now, Staff, Tx, User }
import ../share/money { no_prices }
import ./access
import ./calendar
import ./state { Lot, State, Trip }

pub type TripDetails = state.TripDetails

pub data ShownTrip {
  id: Text,
  details: TripDetails,
  fixed_at: Moment?,
  days_to_go: Int,
  last_report: time.Date?,
}

pub data SpeciesTotal { key name: Text, frozen: Int, ordered: Int }
pub data ListedTrip { trip: ShownTrip, totals: List<SpeciesTotal> }

fn shown(db: State, id: Str, now: Moment) -> ShownTrip {
  Trip { details, fixed_at } = access.trip(db, id)
  days_to_go = details.expected_on.day_number() - calendar.today(now).day_number()
  last_report = access.reports(db, id).last().map(((_, report)) => report.day)
  ShownTrip { id, details, fixed_at, days_to_go, last_report }
}

fn totals(db: State, trip_id: Str, lots: [(Text, Lot)]) -> List<SpeciesTotal> {
  lots.map(((lot_id, lot)) => SpeciesTotal {
    name: lot.species.name,
    frozen: lot.frozen.sum(),
    ordered: db.bookings(trip_id, lot_id).sum(booking => booking.demand().cartons),
  })
}

// The newest comes first.
export query list(_: User, db: State, now: Now) -> List<ListedTrip> {
  with_lots(db, now).map(((trip, lots)) => ListedTrip { trip, totals: totals(db, trip.id, lots) })
}

fn with_lots(db: State, now: Moment) -> List<(ShownTrip, List<(Text, Lot)>)> {
  db.trips.all().reversed().keys().map(id => (shown(db, id, now), access.lots(db, id)))
}

export query one(_: User, db: State, now: Now, id: Text) -> ShownTrip { shown(db, id, now) }

// The new trip starts with the last one's species, an empty hold and no prices.
export mutation open(_: Staff, edit db: State, edit tx: Tx, details: TripDetails) -> Text {
  check_not_past(details.expected_on, tx.now)
  id = tx.new_id()
  if db.trips.all().keys().last() is some(last_id) {
    for (_, lot) in access.lots(db, last_id) {
      invariant every key: (Text, Text) {
        (old db).lots.row(key) is none or identical(db.lots.row(key), (old db).lots.row(key))
      }

      db.lots.insert((id, tx.new_id()), Lot {
        species: lot.species,
        prices: no_prices,
        first_kg: none,
      })
    }
  }

  db.trips.insert(id, Trip { details })
  id
}

export mutation update(
  _: Staff,
  edit db: State,
  edit tx: Tx,
  id: Text,
  change: Edit<TripDetails>,
) -> TripDetails {
  saved = access.trip_on_sale(db, id)
  details = change.over(saved.details)

  // A trip that's overdue can still have its port changed.
  if details.expected_on != saved.details.expected_on {
    check_not_past(details.expected_on, tx.now)
  }

  db.trips.put(id, Trip { ..saved, details })
  details
}

// For a trip that was opened by mistake. Nothing can have been ordered before the first report.
export mutation discard(_: Staff, edit db: State, id: Text) {
  _ = access.trip_on_sale(db, id)
  if not access.reports(db, id).is_empty() {
    fail calls.invalid("This trip has a report, so it has to stay.")
  }

  keys = db.lots.keys_in(:under(id))
  for done, key in keys {
    invariant db.lots.count_in(:under(id)) == keys.size - done
    invariant every i in done..keys.size { db.lots.row(keys[i]) is not none }

    if db.orders.count_under(key) > 0 { panic("an empty hold has no orders") }
    db.lots.remove(key)
  }

  db.trips.remove(id)
}

fn check_not_past(day: time.Date, now: Moment) {
  if day < calendar.today(now) {
    fail calls.invalid("That day has already passed.", field: "expected_on")
  }
}
