// A buyer's form for an order, which says how much could be had as the grades are ticked.
import editing { Draft }
import locale
import widgets/dialog
import widgets/toasts
import ../../share/grades { Grade, GradeSet }
import ../../src/hold { ShownLot }
import ../../src/orders { ShownOrder, Terms }
import ./layout { Field }
import ./wording { cartons_text, weight_text }

pub view NewOrderDialog(trip_id: Text, lot: ShownLot, on.close) {
  var draft = Draft<Terms>.blank()

  <dialog.Dialog aria-label="Order {lot.name}" on.close={on.close()}>
    <form
      edits={edit @draft}
      key={lot.id}
      on.submit={
        _ = await Server.orders.place(trip_id, lot.id, form)
        toasts.show("Your order is accepted.", kind: :success)
        on.close()
      }
    >
      <h2>"Order {lot.name}"</h2>
      <TermsFields terms={edit @draft} lot={lot} room={lot.room}/>
      <footer>
        <button type="button" on.click={on.close()}>"Cancel"</button>
        <button class="primary">"Place the order"</button>
      </footer>
    </form>
  </dialog.Dialog>
}

pub view ChangeOrderDialog(lot: ShownLot, order: ShownOrder, on.close) {
  live room = Server.orders.room_to_change(order.id)
  var draft = Draft.of(order.terms)

  <dialog.Dialog aria-label="Change your order" on.close={on.close()}>
    <form
      edits={edit @draft}
      key={order.id.order}
      on.submit={
        await Server.orders.change(order.id, form)
        toasts.show("Your order is changed.", kind: :success)
        on.close()
      }
    >
      <h2>"Change your order for {lot.name}"</h2>
      if @room is some(room) {
        <TermsFields terms={edit @draft} lot={lot} room={room}/>
      }
      <footer>
        <button type="button" on.click={on.close()}>"Leave it"</button>
        <button class="primary">"Save the change"</button>
      </footer>
    </form>
  </dialog.Dialog>
}

// `room` may be out of date by the time that this is sent, so it only advises. The server decides.
view TermsFields(edit terms: Draft<Terms>, lot: ShownLot, room: List<Int>) {
  live ticked = GradeSet.of(@terms.grades.value() else [])
  live most = room[@ticked.bits]
  live wanted = @terms.cartons.value() else 0

  <fieldset class="ticks">
    <legend>"Tick every grade that you'd accept"</legend>
    for position, grade in lot.grades key position {
      gain = room[@ticked.union(GradeSet.only(position)).bits] - @most
      <label>
        <input
          type="checkbox"
          aria-label={grade.name}
          value={position}
          checked={edit @terms.grades}
        />
        {grade.name}
        if not @ticked.has(position) {
          <span class="gain" class.muted={gain == 0}>"+{locale.number(gain)}"</span>
        }
      </label>
    }
  </fieldset>
  <div class="limit" class.over={@wanted > @most and @ticked.bits != 0}>
    <p role="status">
      if @ticked.bits == 0 {
        "The more grades you tick, the more you can get."
      } else {
        "You could get up to "
        <b>{cartons_text(@most)}</b>
      }
    </p>
    if @most > 0 {
      <button type="button" class="small" on.click={take_all(edit @terms, @most)}>
        "Take them all"
      </button>
    }
  </div>
  <div class="pair">
    <div>
      <label>
        "Cartons"
        <input
          aria-label="Cartons"
          inputmode="numeric"
          autocomplete="off"
          value={edit @terms.cartons}
          required
        />
        <small>{weight_text(lot.carton_kg * @wanted)}</small>
      </label>
    </div>
    <Field label="Your reference, if any" autocomplete="off" value={edit @terms.reference}/>
  </div>
  <p class="muted">
    "Later orders may move you among the grades that you've ticked, but never change your carton count."
  </p>
}

fn take_all(edit terms: Draft<Terms>, most: Int) { terms.cartons.set(most) }
