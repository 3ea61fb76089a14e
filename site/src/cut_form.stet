// The office's form for lowering or cancelling an order.
import calls
import widgets/dialog
import ../../src/cuts { Left }
import ../../src/order { Reason }
import ../../src/orders { ShownOrder }
import ./buyers { Buyer }
import ./layout { Field }
import ./order_parts { as_seen }
import ./tries { as_tried }
import ./wording { cartons_text }

pub view CutDialog(order: ShownOrder, buyer: Buyer, on.close) {
  live tried = as_tried(as_seen(order))
  live decision = calls.deciding_on(@tried.value)

  fn cut(cartons: Left, reason: Reason) {
    await @tried.send(
      ["{cartons}", reason],
      () => await Server.cuts.cut(@decision.seen, cartons, reason),
    )
  }

  <dialog.Dialog aria-label="Cut an order" on.close={on.close()}>
    <form
      on.submit={
        await cut(form)
        on.close()
      }
    >
      <h2>"Cut an order"</h2>
      <p>
        "{buyer.label()} has ordered {cartons_text(@tried.value.terms.cartons)} of {order.species}."
      </p>
      <Field
        label="Cartons to leave them, or 0 to cancel"
        name="cartons"
        inputmode="numeric"
        autocomplete="off"
        required
        autofocus
      />
      <Field label="The reason, which they'll see" name="reason" autocomplete="off" required/>
      <footer>
        <button type="button" on.click={on.close()}>"Leave it"</button>
        <button class="danger">"Cut the order"</button>
      </footer>
    </form>
  </dialog.Dialog>
}
