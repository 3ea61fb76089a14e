// A buyer's form for an order, which says how much could be had as the grades are ticked.
import calls { CallError, Edit }
import editing { Draft }
import locale
import widgets/dialog
import widgets/toasts
import ../../share/grades { Grade, GradeSet }
import ../../share/money { Held, Kilos, Prices, not_placed }
import ../../src/hold { ShownLot }
import ../../src/orders { ShownOrder, Terms }
import ./layout { Field }
import ./order_quote { Quote, QuotedCost, QuotedPrice, quote_watch }
import ./tries { as_tried }
import ./wording { cartons_text, weight_text }

pub view NewOrderDialog(trip_id: Text, lot: ShownLot, on.close) {
  live tried = as_tried(lot)
  var draft = Draft<Terms>.blank()
  live quote = quote_for(not_placed, @draft, @tried.value)
  live watch = quote_watch(@quote)

  fn place(terms: Terms) {
    await save_order(@tried, @watch, @draft, (prices, kg) => {
      _ = await Server.orders.place(trip_id, lot.id, terms, prices, kg)
    })
  }

  <dialog.Dialog aria-label="Order {lot.name}" on.close={on.close()}>
    <form
      edits={edit @draft}
      key={lot.id}
      on.submit={
        await place(form)
        toasts.show("Your order is accepted.", kind: :success)
        on.close()
      }
    >
      <h2>"Order {lot.name}"</h2>
      <TermsFields terms={edit @draft} lot={lot} room={lot.room} quote={@quote}/>
      <footer>
        <button type="button" on.click={on.close()}>"Cancel"</button>
        <button class="primary">"Place the order"</button>
      </footer>
    </form>
  </dialog.Dialog>
}

pub view ChangeOrderDialog(lot: ShownLot, order: ShownOrder, on.close) {
  live room = Server.orders.room_to_change(order.id)
  live tried = as_tried((lot, order))
  live saved = @tried.value.1
  var draft = Draft.of(@saved.terms)
  live held = Held { cartons: @saved.terms.cartons, prices: @saved.prices }
  live quote = quote_for(@held, @draft, @tried.value.0)
  live watch = quote_watch(@quote)

  fn change(terms: Edit<Terms>) {
    await save_order(@tried, @watch, @draft, (prices, kg) => {
      await Server.orders.change(order.id, terms, prices, kg)
    })
  }

  <dialog.Dialog aria-label="Change your order" on.close={on.close()}>
    <form
      edits={edit @draft}
      key={order.id.order}
      on.submit={
        await change(form)
        toasts.show("Your order is changed.", kind: :success)
        on.close()
      }
    >
      <h2>"Change your order for {lot.name}"</h2>
      if @room is some(room) {
        <TermsFields terms={edit @draft} lot={lot} room={room} quote={@quote}/>
      }
      <footer>
        <button type="button" on.click={on.close()}>"Leave it"</button>
        // Even an unchanged order may take new prices, so it can't be saved before they're drawn.
        <button class="primary" disabled={@room is none}>"Save the change"</button>
      </footer>
    </form>
  </dialog.Dialog>
}

// `call` is given the prices and the weight that the form shows.
fn save_order<T: Owned + Copy + Equal>(
  tried: as_tried<T>,
  watch: quote_watch,
  terms: Draft<Terms>,
  call: fn(Prices, Kilos) fails CallError,
) {
  entries: List<Text> = [terms.cartons.text(), terms.reference.text()]
  await watch.send_if_unchanged(
    (prices, kg) => await tried.send(entries, () => await call(prices, kg))
  )
}

fn quote_for(held: Held, terms: Draft<Terms>, lot: ShownLot) -> Quote {
  Quote {
    held,
    cartons: terms.cartons.value() else 0,
    ticked: GradeSet.of(terms.grades.value() else []),
    current: lot.prices,
    carton_kg: lot.carton_kg,
  }
}

// `room` may be out of date by the time that this is sent, so it only advises. The server decides.
view TermsFields(edit terms: Draft<Terms>, lot: ShownLot, room: List<Int>, quote: Quote) {
  live ticked = quote.ticked
  live most = room[@ticked.bits]
  live wanted = quote.cartons

  <fieldset class="ticks">
    <legend>"Tick every grade that you'd accept"</legend>
    for position, grade in lot.grades key position {
      gain = room[@ticked.union(GradeSet.only(position)).bits] - @most
      <label>
        <input
          type="checkbox"
          aria-label={grade.name}
          value={position}
          checked={edit @terms.grades}
        />
        {grade.name}
        <QuotedPrice quote={quote} grade={position}/>
        if not @ticked.has(position) {
          <span class="gain" class.muted={gain == 0}>"+{locale.number(gain)}"</span>
        }
      </label>
    }
  </fieldset>
  <div class="limit" class.over={@wanted > @most and @ticked.bits != 0}>
    <p role="status">
      if @ticked.bits == 0 {
        "The more grades you tick, the more you can get."
      } else {
        "You could get up to "
        <b>{cartons_text(@most)}</b>
      }
    </p>
    if @most > 0 {
      <button type="button" class="small" on.click={take_all(edit @terms, @most)}>
        "Take them all"
      </button>
    }
  </div>
  <div class="pair">
    <div>
      <label>
        "Cartons"
        <input
          aria-label="Cartons"
          inputmode="numeric"
          autocomplete="off"
          value={edit @terms.cartons}
          required
        />
        <small>{weight_text(quote.carton_kg * @wanted)}</small>
      </label>
    </div>
    <Field label="Your reference, if any" autocomplete="off" value={edit @terms.reference}/>
  </div>
  <QuotedCost quote={quote}/>
  <p class="muted">
    "Later orders may move you among the grades that you've ticked, but never change your carton count."
  </p>
}

fn take_all(edit terms: Draft<Terms>, most: Int) { terms.cartons.set(most) }
