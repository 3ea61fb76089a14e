// The office's price list. Changing it doesn't touch any order, since each holds its own prices.
import calls { Edit }
import server/backend { Staff }
import ../share/money { PriceList, no_prices, price_list }
import ./access
import ./state { Lot, State }

export mutation set(
  _: Staff,
  edit db: State,
  trip_id: Text,
  lot_id: Text,
  change: Edit<PriceList>,
) -> PriceList {
  claim identical(db, State { ..old db, lots: db.lots })
  claim db.lots.differs_only_at((old db).lots, (trip_id, lot_id))
  claim if succeeds {
    (old db).lots.row((trip_id, lot_id)) is some(was)
      and db.lots.row((trip_id, lot_id)) is some(now)
      and now == Lot { ..was, prices: now.prices }
      and result.size == was.species.grades.size
      and every grade, it in result { it.price is not none and now.prices[grade] == it.price }
  }

  lot = access.lot_on_sale(db, trip_id, lot_id)
  saved = price_list(lot.prices[..lot.species.grades.size])
  typed = change.over(saved)
  if typed.map(it => it.grade) != saved.map(it => it.grade) or typed.any(it => it.price is none) {
    fail calls.invalid("Give each grade of {lot.species.name} a price.")
  }

  var prices = no_prices
  for grade, it in typed { prices[grade] = it.price }
  db.lots.put((trip_id, lot_id), Lot { ..lot, prices })
  typed
}
