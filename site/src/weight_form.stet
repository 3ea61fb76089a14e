// The office's form for correcting a species' carton weight.
import calls { Edit }
import editing { Draft }
import form_state
import widgets/dialog
import widgets/toasts
import ../../src/hold { ShownLot }
import ../../src/state { CartonWeight }
import ./layout { Field }
import ./tries { as_tried }
import ./wording { weight_text }

pub view WeightDialog(trip_id: Text, lot: ShownLot, on.close) {
  live tried = as_tried(lot.carton_kg)
  var draft = Draft.of(@tried.value)

  fn correct(change: Edit<CartonWeight>) {
    typed = form_state.typed(change)
    subject: Text = "weight {lot.id} {typed}"
    is_repeat = @tried.would_repeat(subject)
    if not is_repeat and not await is_meant(lot.name, @tried.value, typed) { return }
    await @tried.send(
      [@draft.text()],
      subject,
      () => await Server.hold.correct_weight(trip_id, lot.id, change),
    )
    toasts.show("The weight is saved.", kind: :success)
    on.close()
  }

  <dialog.Dialog aria-label="Carton weight for {lot.name}" on.close={on.close()}>
    <form edits={edit @draft} key={lot.id} on.submit={await correct(form)}>
      <hgroup>
        <h2>"Carton weight for {lot.name}"</h2>
        <p>
          "It's for all of this trip's cartons, sold or not, and their kilos and amounts follow it. It can't make an order cost more than its buyer was shown."
        </p>
      </hgroup>
      <Field
        label="Kilos in a carton"
        inputmode="decimal"
        autocomplete="off"
        value={edit @draft}
        required
      />
      <footer>
        <button type="button" on.click={on.close()}>"Cancel"</button>
        <button class="primary">"Save the weight"</button>
      </footer>
    </form>
  </dialog.Dialog>
}

// Asks if over a fifth would be taken off, since that may be a slip which can't be undone.
fn is_meant(species: Str, present: CartonWeight, typed: CartonWeight) -> Bool {
  if typed * 5 >= present * 4 { return true }
  (was, now) = (weight_text(present), weight_text(typed))
  await dialog.confirm(
    "Change a carton of {species} from {was} to {now}?",
    detail: "That takes off more than a fifth. If it's a mistake, a buyer's order may prevent going back.",
    accept: "Yes, save it",
    decline: "No, go back",
  )
}
