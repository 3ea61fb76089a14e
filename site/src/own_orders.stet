// A buyer's orders for one species, which go beside its bars.
import calls
import locale
import widgets/dialog
import ../../src/hold { ShownLot }
import ../../src/orders { ShownOrder }
import ./order_form { ChangeOrderDialog }
import ./order_parts { CutNotes, ShareChips, as_seen }
import ./wording { cartons_text, money_text }

pub view OwnOrders(lot: ShownLot, own: List<ShownOrder>, is_on_sale: Bool) {
  <ul class="own-orders" aria-label="Your orders for {lot.name}">
    if own.is_empty() {
      <li class="nothing muted">"You have no order for this species."</li>
    }
    for order in own key order.id.order {
      if order.is_cancelled {
        <li class="cancelled">
          <h3>"Cancelled: {cartons_text(order.terms.cartons)}"</h3><CutNotes order={order}/>
        </li>
      } else {
        <StandingOrder lot={lot} order={order} is_on_sale={is_on_sale}/>
      }
    }
  </ul>
}

view StandingOrder(lot: ShownLot, order: ShownOrder, is_on_sale: Bool) {
  <li>
    <div class="row">
      <h3>"Your order: {cartons_text(order.terms.cartons)}"</h3>
      if is_on_sale { <OrderButtons lot={lot} order={order}/> }
    </div>
    <p>
      <span class="muted">
        if is_on_sale { "As things stand: " } else { "You get: " }
      </span>
      <ShareChips order={order}/>
    </p>
    <p class="amount">
      <span class="muted">"Amount: "</span>
      <b>
        if order.amount is some(amount) { "{money_text(amount)} kr" } else { "To be agreed" }
      </b>
    </p>
    <p class="muted">
      if is_on_sale {
        <span class="could-add">{could_add_text(order.could_add)}</span> " · "
      }
      "Ordered {locale.moment_date(order.placed_at, :month_and_day)}"
      if not order.terms.reference.is_blank() { " · {order.terms.reference}" }
    </p>
    <CutNotes order={order}/>
  </li>
}

fn could_add_text(cartons: Int) -> Text {
  if cartons == 0 {
    "There's no more in these grades"
  } else {
    "You could get {locale.number(cartons)} more"
  }
}

view OrderButtons(lot: ShownLot, order: ShownOrder) {
  live name = "{cartons_text(order.terms.cartons)} of {lot.name}"
  live decision = calls.deciding_on(as_seen(order))
  var is_changing = false

  <div class="end">
    <button class="ghost small" aria-label="Change {@name}" on.click={@is_changing = true}>
      "Change"
    </button>
    <button
      class="ghost small"
      aria-label="Cancel {@name}"
      on.click={
        is_sure = await dialog.confirm(
          "Cancel {@name}?",
          detail: "They go back on sale at once, and you lose your place in the queue.",
          accept: "Cancel the order",
          decline: "Keep it",
          is_destructive: true,
        )

        if is_sure { await Server.orders.cancel(@decision.seen) }
      }
    >
      "Cancel"
    </button>
  </div>
  if @is_changing {
    <ChangeOrderDialog lot={lot} order={order} on.close={@is_changing = false}/>
  }
}
