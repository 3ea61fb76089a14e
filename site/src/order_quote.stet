// The prices and the weight in a buyer's form for an order.
import calls { CallError }
import ../../share/grades { Grade, GradeSet, max_grades }
import ../../share/money { Held, Kilos, Price, Prices, most_cost }
import ../../share/refusals { refusal_in }
import ./wording { money_text }

// An order as it's typed, beside the order as it's saved and its species' prices and weight.
pub data Quote { held: Held, cartons: Int, ticked: GradeSet, current: Prices, carton_kg: Kilos }

pub fn Quote.prices(self) -> Prices { @held.prices_on_saving(@cartons, @ticked, @current) }

fn Quote.if_ticked(self, grade: Grade) -> Price? {
  @held.prices_on_saving(@cartons, GradeSet.only(grade), @current)[grade]
}

// The price that the order holds for a ticked grade, if saving would replace it.
fn Quote.replaced(self, grade: Grade) -> Price? {
  was = @held.prices[grade]
  if @ticked.has(grade) and was != @if_ticked(grade) { was } else { none }
}

// The form follows the prices and the weight, so a buyer could press just as one changes. This
// refuses one save if the page has heard of that, and the server refuses it if the page hasn't.
pub helper quote_watch(quote: Quote) {
  var known = quote.current
  var changed = GradeSet { bits: 0 }
  var known_kg = quote.carton_kg
  var is_weight_changed = false
  var changes_told = 0

  task follow_prices {
    restart on quote.current

    for grade in 0..max_grades {
      if quote.current[grade] != @known[grade] { @changed = @changed.union(GradeSet.only(grade)) }
    }

    @known = quote.current
  }

  task follow_weight {
    restart on quote.carton_kg

    if quote.carton_kg != @known_kg { @is_weight_changed = true }
  }

  // The buyer has now been told, so their next save is for the figures as they're shown. This is a
  // task because the prices that come with a refusal are only drawn after its handler has ended.
  task look_again {
    restart on @changes_told

    @known = quote.current
    @changed = GradeSet { bits: 0 }
    @known_kg = quote.carton_kg
    @is_weight_changed = false
  }

  // Gives `save` the prices and the weight that the form shows, unless those have changed.
  pub fn send_if_unchanged(save: fn(Prices, Kilos) fails CallError) {
    {
      check_unchanged()
      await save(quote.prices(), quote.carton_kg)
    } catch failure {
      if refusal_in(failure) is some(:price_has_changed | :weight_has_changed) {
        @changes_told += 1
      }

      fail failure
    }
  }

  // An order may keep its own prices, but it never keeps a weight.
  fn check_unchanged() {
    if @is_weight_changed { fail refusals.changed_weight() }
    taken = quote.ticked.to_list().filter(grade => not quote.held.keeps_price(quote.cartons, grade))
    if taken.any(grade => @changed.has(grade)) { fail refusals.changed_price() }
  }
}

pub view QuotedPrice(quote: Quote, grade: Grade) {
  price = quote.if_ticked(grade) else return

  if quote.replaced(grade) is some(was) {
    <b class="price warning">"{money_text(was)} becomes {money_text(price)} kr/kg"</b>
  } else {
    <span class="price">"{money_text(price)} kr/kg"</span>
  }
}

pub view QuotedCost(quote: Quote) {
  <div class="quote" aria-live="polite">
    if quote.current == money.no_prices {
      <p>"Price: " <b>"To be agreed"</b></p>
    } else if quote.cartons > 0
        and most_cost(quote.cartons, quote.carton_kg, quote.prices()) is some(most) {
      <p>"It will cost at most " <b>"{money_text(most)} kr"</b></p>
    }
    if quote.ticked.to_list().any(grade => quote.replaced(grade) is not none) {
      <p class="warning">
        "Raising this order takes the current prices for all of it. A second order would leave this one's prices alone."
      </p>
    }
  </div>
}
