import locale
import ../../src/hold { ShownLot }
import ../../src/orders { ShownOrder }

// Each grade that an order accepts, with the cartons that it gets of that grade.
pub view ShareChips(lot: ShownLot, order: ShownOrder) {
  <span class="shares">
    for grade in order.terms.grades {
      cartons = order.share[grade]
      <span class="share" class.none={cartons == 0}>
        "{lot.grades[grade].name}: "
        <b>{locale.number(cartons)}</b>
      </span>
    }
  </span>
}
