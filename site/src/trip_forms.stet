// The office's forms for opening a trip and changing its details.
import editing { Draft }
import router
import widgets/dialog
import ../../src/trips { ShownTrip, TripDetails }
import ./layout { Field }

// `last` is the newest trip's details, since the vessel and the port seldom change.
pub view OpenTripDialog(last: TripDetails?, on.close) {
  <dialog.Dialog aria-label="Open a trip" on.close={on.close()}>
    // allow(unchecked-edit): it adds a trip, and the last one's details are only a suggestion.
    <form
      on.submit={
        id = await Server.trips.open(form)
        router.push("/trips/{id}")
      }
    >
      <h2>"Open a trip"</h2>
      <Field label="Vessel" name="vessel" value={last?.vessel else ""} required autofocus/>
      <Field label="Landing port" name="port" value={last?.port else ""} required/>
      <Field label="Expected landing" name="expected_on" type="date" required/>
      <footer>
        <button type="button" on.click={on.close()}>"Cancel"</button>
        <button class="primary">"Open it"</button>
      </footer>
    </form>
  </dialog.Dialog>
}

pub view EditTripDialog(trip: ShownTrip, on.close) {
  var draft = Draft.of(trip.details)

  <dialog.Dialog aria-label="Edit this trip" on.close={on.close()}>
    <form
      edits={edit @draft}
      key={trip.id}
      on.submit={
        await Server.trips.update(trip.id, form)
        on.close()
      }
    >
      <h2>"Edit this trip"</h2>
      <Field label="Vessel" value={edit @draft.vessel} required autofocus/>
      <Field label="Landing port" value={edit @draft.port} required/>
      <Field label="Expected landing" type="date" value={edit @draft.expected_on} required/>
      <footer>
        if trip.last_report is none { <DiscardButton trip={trip}/> }
        <button type="button" on.click={on.close()}>"Cancel"</button>
        <button class="primary">"Save"</button>
      </footer>
    </form>
  </dialog.Dialog>
}

view DiscardButton(trip: ShownTrip) {
  <button
    type="button"
    class="ghost danger discard"
    on.click={
      if await dialog.confirm("Discard this trip?", accept: "Discard it", is_destructive: true) {
        await Server.trips.discard(trip.id)
        router.replace("/")
      }
    }
  >
    "Discard the trip"
  </button>
}
