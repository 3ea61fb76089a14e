// The office's form for a species' prices.
import calls { Edit }
import editing { Draft }
import widgets/dialog
import widgets/toasts
import ../../share/money { PriceList, price_list }
import ../../src/hold { ShownLot }
import ../../src/prices
import ./layout { Field }
import ./tries { as_tried }

pub view PricesDialog(trip_id: Text, lot: ShownLot, on.close) {
  live tried = as_tried(price_list(lot.prices[..lot.grades.size]))
  var draft = Draft.of(@tried.value)

  fn save(change: Edit<PriceList>) {
    entries = @draft.map(it => Text(it.price.text()))
    await @tried.send(entries, () => await Server.prices.set(trip_id, lot.id, change))
  }

  <dialog.Dialog aria-label="Prices for {lot.name}" on.close={on.close()}>
    <form
      edits={edit @draft}
      key={lot.id}
      on.submit={
        await save(form)
        toasts.show("The prices are saved.", kind: :success)
        on.close()
      }
    >
      <hgroup>
        <h2>"Prices for {lot.name}"</h2>
        <p>"In kroner per kilo. Orders that are already in keep the prices that they have."</p>
      </hgroup>
      for position, grade in lot.grades key position {
        <Field
          label={grade.name}
          inputmode="decimal"
          autocomplete="off"
          value={edit @draft[position].price}
          required
        />
      }
      <footer>
        <button type="button" on.click={on.close()}>"Cancel"</button>
        <button class="primary">"Save the prices"</button>
      </footer>
    </form>
  </dialog.Dialog>
}
