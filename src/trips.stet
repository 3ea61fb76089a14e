// The trawler's trips. Everyone may see them, and the office opens them.
import calls
import server/backend { Now, Staff, Tx, User }
import ./calendar
import ./state { State, Trip }

pub type TripDetails = state.TripDetails

pub data ListedTrip { key id: Text, details: TripDetails }

// The newest comes first.
export query list(_: User, db: State) -> List<ListedTrip> {
  db.trips.all().reversed().map(row => ListedTrip { id: row.key(), details: row.value().details })
}

export mutation open(_: Staff, edit db: State, edit tx: Tx, details: TripDetails) -> Text {
  if details.expected_on < calendar.today(tx.now) {
    fail calls.invalid("That day has already passed.", field: "expected_on")
  }

  id = tx.new_id()
  db.trips.insert(id, Trip { details })
  id
}
