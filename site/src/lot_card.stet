// One species in the hold, with a bar for each grade.
import locale
import ../../src/hold { ShownLot }

// `children` are the buttons.
pub view LotCard(lot: ShownLot, children: view()) {
  live frozen = lot.grades.sum(grade => grade.frozen)

  <article class="card lot" aria-label={lot.name}>
    <header class="row">
      <hgroup>
        <h2>{lot.name}</h2>
        <p>"{locale.number(@frozen)} frozen, in cartons of {locale.number(lot.carton_kg)} kg"</p>
      </hgroup>
      <div class="end">children()</div>
    </header>
    <ul>
      for grade in lot.grades key grade.name {
        <li>
          <span class="grade-name">{grade.name}</span><span>{locale.number(grade.frozen)}</span>
        </li>
      }
    </ul>
  </article>
}
