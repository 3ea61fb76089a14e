// The office's form for correcting a species' carton weight.
import editing { Draft }
import widgets/dialog
import widgets/toasts
import ../../src/hold { ShownLot }
import ./layout { Field }

pub view WeightDialog(trip_id: Text, lot: ShownLot, on.close) {
  var draft = Draft.of(lot.carton_kg)

  <dialog.Dialog aria-label="Carton weight for {lot.name}" on.close={on.close()}>
    <form
      edits={edit @draft}
      key={lot.id}
      on.submit={
        await Server.hold.correct_weight(trip_id, lot.id, form)
        toasts.show("The weight is saved.", kind: :success)
        on.close()
      }
    >
      <hgroup>
        <h2>"Carton weight for {lot.name}"</h2>
        <p>
          "It's for all of this trip's cartons, sold or not, and their kilos and amounts follow it. It can't make an order cost more than its buyer was shown."
        </p>
      </hgroup>
      <Field
        label="Kilos in a carton"
        inputmode="decimal"
        autocomplete="off"
        value={edit @draft}
        required
      />
      <footer>
        <button type="button" on.click={on.close()}>"Cancel"</button>
        <button class="primary">"Save the weight"</button>
      </footer>
    </form>
  </dialog.Dialog>
}
