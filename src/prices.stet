// The office's price list. Changing it doesn't touch any order, since each holds its own prices.
import calls { Edit }
import server/backend { Staff }
import ../share/money { PriceList, no_prices, price_list }
import ./access
import ./state { Lot, State }

export mutation set(
  _: Staff,
  edit db: State,
  trip_id: Text,
  lot_id: Text,
  change: Edit<PriceList>,
) -> PriceList {
  lot = access.lot_on_sale(db, trip_id, lot_id)
  saved = price_list(lot.prices[..lot.species.grades.size])
  typed = change.over(saved)
  if typed.map(it => it.grade) != saved.map(it => it.grade) or typed.any(it => it.price is none) {
    fail calls.invalid("Give each grade of {lot.species.name} a price.")
  }

  var prices = no_prices
  for grade, it in typed { prices[grade] = it.price }
  db.lots.put((trip_id, lot_id), Lot { ..lot, prices })
  typed
}
