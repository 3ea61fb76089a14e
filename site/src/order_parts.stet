// The parts of an order that its buyer and the office are both shown.
import locale
import ../../src/orders { SeenOrder, ShownOrder }
import ./wording { money_text }

// What a cancellation or a cut sends, so that it's refused if the order has changed since.
pub fn as_seen(order: ShownOrder) -> SeenOrder { SeenOrder { id: order.id, terms: order.terms } }

// Each grade that an order accepts, with the cartons that it gets of that grade and its price.
pub view ShareChips(order: ShownOrder) {
  <span class="shares">
    for i, share in order.shares key share.grade {
      <span class="share" class.none={share.cartons == 0}>
        "{share.grade}: " <b>{locale.number(share.cartons)}</b>
        if order.prices[order.terms.grades[i]] is some(price) { " at {money_text(price)}" }
      </span>
    }
  </span>
}

pub view CutNotes(order: ShownOrder) {
  for i, cut in order.cuts key i {
    day = locale.moment_date(cut.at, :month_and_day)
    <p class="cut-note warning">
      if cut.now == 0 {
        "The office cancelled this on {day}: {cut.reason}"
      } else {
        "The office cut this from {locale.number(cut.was)} to {locale.number(cut.now)} on {day}: {cut.reason}"
      }
    </p>
  }
}
