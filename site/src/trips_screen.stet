// The first screen, which lists the trips.
import icons { Icon }
import locale
import widgets/dialog
import ../../src/trips { ListedTrip }
import ./layout { Field, Shell }
import ../../src/account

view TripsScreen() at "/" in Shell {
  live all_trips = await Server.trips.list()
  live is_office = await Server.account.is_office()
  var is_opening = false

  <title>"Trips · Freezer Hold"</title>
  <header>
    <h1>"Trips"</h1>
    if @is_office {
      <button class="primary" on.click={@is_opening = true}>
        <Icon name={icons.plus}/>
        "Open a trip"
      </button>
    }
  </header>
  if @all_trips.is_empty() { <p class="empty">"No trip is on sale right now."</p> }
  for trip in @all_trips { <TripCard trip={trip}/> }
  if @is_opening { <OpenTripDialog on.close={@is_opening = false}/> }
}

view TripCard(trip: ListedTrip) {
  <article class="card trip-card">
    <h2>{trip.details.vessel}</h2>
    <p>"Due in {trip.details.port} on {locale.date(trip.details.expected_on)}"</p>
  </article>
}

view OpenTripDialog(on.close) {
  <dialog.Dialog aria-label="Open a trip" on.close={on.close()}>
    <form
      on.submit={
        _ = await Server.trips.open(form)
        on.close()
      }
    >
      <h2>"Open a trip"</h2>
      <Field label="Vessel" name="vessel" required autofocus/>
      <Field label="Landing port" name="port" required/>
      <Field label="Expected landing" name="expected_on" type="date" required/>
      <footer>
        <button type="button" on.click={on.close()}>"Cancel"</button>
        <button class="primary">"Open it"</button>
      </footer>
    </form>
  </dialog.Dialog>
}
