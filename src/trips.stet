// The trawler's trips. Everyone may see them, and the office opens them.
import calls { Edit }
import time
import server/backend { Now, Staff, Tx, User }
import ./access
import ./calendar
import ./state { Lot, State, Trip }

pub type TripDetails = state.TripDetails

pub data ShownTrip { key id: Text, details: TripDetails, fixed_at: Moment?, days_to_go: Int }

fn shown(id: Str, trip: Trip, now: Moment) -> ShownTrip {
  days_to_go = trip.details.expected_on.day_number() - calendar.today(now).day_number()
  ShownTrip { id, details: trip.details, fixed_at: trip.fixed_at, days_to_go }
}

// The newest comes first.
export query list(_: User, db: State, now: Now) -> List<ShownTrip> {
  db.trips.all().reversed().map(row => shown(row.key(), row.value(), now))
}

export query one(_: User, db: State, now: Now, id: Text) -> ShownTrip {
  shown(id, access.trip(db, id), now)
}

// The new trip starts with the last one's species, and an empty hold.
export mutation open(_: Staff, edit db: State, edit tx: Tx, details: TripDetails) -> Text {
  check_not_past(details.expected_on, tx.now)
  id = tx.new_id()
  if db.trips.all().keys().last() is some(last_id) {
    for (_, lot) in access.lots(db, last_id) {
      db.lots.insert((id, tx.new_id()), Lot { species: lot.species })
    }
  }

  db.trips.insert(id, Trip { details })
  id
}

export mutation update(
  _: Staff,
  edit db: State,
  edit tx: Tx,
  id: Text,
  change: Edit<TripDetails>,
) -> TripDetails {
  saved = access.trip_on_sale(db, id)
  details = change.over(saved.details)

  // A trip that's overdue can still have its port changed.
  if details.expected_on != saved.details.expected_on {
    check_not_past(details.expected_on, tx.now)
  }

  db.trips.put(id, Trip { ..saved, details })
  details
}

fn check_not_past(day: time.Date, now: Moment) {
  if day < calendar.today(now) {
    fail calls.invalid("That day has already passed.", field: "expected_on")
  }
}
