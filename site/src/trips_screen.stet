// The first screen, which lists the trips.
import icons { Icon }
import ../../src/trips { ShownTrip }
import ./layout { Shell }
import ./trip_forms { OpenTripDialog }
import ./trip_header { TripStatus, landing_text }
import ../../src/account

view TripsScreen() at "/" in Shell {
  live all_trips = await Server.trips.list()
  live is_office = await Server.account.is_office()
  var is_opening = false

  <title>"Trips · Freezer Hold"</title>
  <header>
    <h1>"Trips"</h1>
    if @is_office {
      <button class="primary" on.click={@is_opening = true}>
        <Icon name={icons.plus}/>
        "Open a trip"
      </button>
    }
  </header>
  if @all_trips.is_empty() { <p class="empty">"No trip is on sale right now."</p> }
  for trip in @all_trips { <TripCard trip={trip}/> }
  if @is_opening {
    <OpenTripDialog last={@all_trips.first()?.details} on.close={@is_opening = false}/>
  }
}

view TripCard(trip: ShownTrip) {
  <a class="card trip-card" href="/trips/{trip.id}">
    <hgroup>
      <h2>{trip.details.vessel} <TripStatus trip={trip}/></h2>
      <p>{landing_text(trip)}</p>
    </hgroup>
  </a>
}
