// One species in the hold, with a bar for each grade.
import locale
import ../../share/grades { GradeSet }
import ../../share/money { Price }
import ../../src/hold { ShownGrade, ShownLot }
import ./wording { money_text, percent }

pub view LotCard(lot: ShownLot, is_on_sale: Bool, buttons: view(), children: view()) {
  live frozen = lot.grades.sum(grade => grade.frozen)
  live unsold = lot.grades.sum(grade => grade.unsold)
  live longest = lot.grades.map(grade => grade.frozen).max() else 0

  <article class="card lot" aria-label={lot.name}>
    <header class="row">
      <hgroup>
        <h2>{lot.name}</h2>
        <p>
          "{locale.number(@unsold)} of {locale.number(@frozen)} cartons unsold · {locale.number(lot.carton_kg)} kg each"
        </p>
      </hgroup>
      <div class="end">buttons()</div>
    </header>
    <ul class="grades">
      <li class="muted" aria-hidden="true">
        <small>"Grade"</small>
        <span></span>
        <small>
          if is_on_sale { "Available" } else { "Unsold" }
        </small>
      </li>
      for position, grade in lot.grades key position {
        <GradeBar
          grade={grade}
          price={lot.prices[position]}
          room={lot.room[GradeSet.only(position).bits]}
          longest={@longest}
        />
      }
    </ul>
    children()
  </article>
}

// `room` is what an order for just this grade could get. Whatever of that isn't unsold would come
// from moving flexible orders to their other grades.
view GradeBar(grade: ShownGrade, price: Price?, room: Int, longest: Int) {
  live available = max(room, grade.unsold)
  live movable = @available - grade.unsold
  live sold = grade.frozen - @available
  live summary = "{grade.unsold} unsold, {@movable} more by moving orders, {@sold} sold"

  <li>
    <span class="two-lines">
      <span class="grade-name">{grade.name}</span>
      if price is some(it) { <small class="price">"{money_text(it)} kr/kg"</small> }
    </span>
    <span class="bar" role="img" aria-label={@summary}>
      <span class="unsold" style.width="{percent(grade.unsold, longest)}%"></span>
      <span class="movable" style.width="{percent(@movable, longest)}%"></span>
      <span class="sold" style.width="{percent(@sold, longest)}%"></span>
    </span>
    <span class="grade-room">
      <b class.muted={@available == 0}>{locale.number(@available)}</b>
      <small class="muted">" of {locale.number(grade.frozen)}"</small>
    </span>
    if @movable > 0 {
      <small class="by-moving muted">
        "{locale.number(grade.unsold)} unsold, and {locale.number(@movable)} by moving orders"
      </small>
    }
  </li>
}

pub view BarKey(is_on_sale: Bool) {
  <ul class="bar-key">
    <li><span class="unsold"></span>"Unsold"</li>
    if is_on_sale {
      <li><span class="movable"></span>"Available by moving flexible orders"</li>
    }
    <li><span class="sold"></span>"Sold"</li>
    if is_on_sale {
      <li class="end">"Each figure is for that grade alone, so they don't add up."</li>
    }
  </ul>
}
