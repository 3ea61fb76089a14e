// The office's forms for opening a trip and changing its details.
import calls { Edit }
import editing { Draft }
import router
import widgets/dialog
import ../../src/trips { ShownTrip, TripDetails }
import ./layout { Field }
import ./tries { as_tried }

// `last` is the newest trip's details, since the vessel and the port seldom change.
pub view OpenTripDialog(last: TripDetails?, on.close) {
  live tried = as_tried(last)

  fn open(details: TripDetails) {
    entries: List<Text> = [details.vessel, details.port, "{details.expected_on}"]
    await @tried.send(entries, () => router.push("/trips/{await Server.trips.open(details)}"))
  }

  <dialog.Dialog aria-label="Open a trip" on.close={on.close()}>
    // allow(unchecked-edit): it adds a trip, and the last one's details are only a suggestion.
    <form on.submit={await open(form)}>
      <h2>"Open a trip"</h2>
      <Field label="Vessel" name="vessel" value={@tried.value?.vessel else ""} required autofocus/>
      <Field label="Landing port" name="port" value={@tried.value?.port else ""} required/>
      <Field label="Expected landing" name="expected_on" type="date" required/>
      <footer>
        <button type="button" on.click={on.close()}>"Cancel"</button>
        <button class="primary">"Open it"</button>
      </footer>
    </form>
  </dialog.Dialog>
}

pub view EditTripDialog(trip: ShownTrip, on.close) {
  live tried = as_tried(trip.details)
  var draft = Draft.of(@tried.value)

  fn save(change: Edit<TripDetails>) {
    entries: List<Text> = [@draft.vessel.text(), @draft.port.text(), @draft.expected_on.text()]
    await @tried.send(entries, () => await Server.trips.update(trip.id, change))
  }

  <dialog.Dialog aria-label="Edit this trip" on.close={on.close()}>
    <form
      edits={edit @draft}
      key={trip.id}
      on.submit={
        await save(form)
        on.close()
      }
    >
      <h2>"Edit this trip"</h2>
      <Field label="Vessel" value={edit @draft.vessel} required autofocus/>
      <Field label="Landing port" value={edit @draft.port} required/>
      <Field label="Expected landing" type="date" value={edit @draft.expected_on} required/>
      <footer>
        if trip.last_report is none { <DiscardButton trip={trip}/> }
        <button type="button" on.click={on.close()}>"Cancel"</button>
        <button class="primary">"Save"</button>
      </footer>
    </form>
  </dialog.Dialog>
}

view DiscardButton(trip: ShownTrip) {
  <button
    type="button"
    class="ghost danger discard"
    on.click={
      if await dialog.confirm("Discard this trip?", accept: "Discard it", is_destructive: true) {
        await Server.trips.discard(trip.id)
        router.replace("/")
      }
    }
  >
    "Discard the trip"
  </button>
}
