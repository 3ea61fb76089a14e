// A buyer's orders for one species, which go beside its bars.
import locale
import ../../src/hold { ShownLot }
import ../../src/orders { ShownOrder }
import ./share_chips { ShareChips }
import ./wording { cartons_text }

pub view OwnOrders(lot: ShownLot, own: List<ShownOrder>) {
  <ul class="own-orders" aria-label="Your orders for {lot.name}">
    if own.is_empty() {
      <li class="nothing muted">"You have no order for this species."</li>
    }
    for order in own { <OwnOrder lot={lot} order={order}/> }
  </ul>
}

view OwnOrder(lot: ShownLot, order: ShownOrder) {
  <li>
    <div class="row">
      <h3>"Your order: {cartons_text(order.terms.cartons)}"</h3>
    </div>
    <p><span class="muted">"As things stand: "</span><ShareChips lot={lot} order={order}/></p>
    <p class="muted">
      <span class="could-add">
        if order.could_add == 0 {
          "There's no more in these grades"
        } else {
          "You could get {locale.number(order.could_add)} more"
        }
      </span>
      " · {locale.moment_date(order.placed_at, :month_and_day)}"
      if not order.terms.reference.is_blank() { " · {order.terms.reference}" }
    </p>
  </li>
}
