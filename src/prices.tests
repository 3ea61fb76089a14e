import test_tabs { css, wait }
import server/scenarios { kill, start }
import ../share/money { Price }
import ./account { joined }
import ./hold
import ./main { play }
import ./trips
import ./helpers/office_calls { prices_of, pricing, set_prices }
import ./helpers/sales { havbris, priced_sale, stocked_sale }

with scenarios

test "the office prices a species, and a buyer sees the prices beside its grades" with test_tabs {
  play(() => {
    sale = stocked_sale()
    ann = joined("ann").open_tab("/trips/{sale.trip}")
    expect ann.count(css(".price")) == 0 and not ann.is_visible("Set prices for Cod")

    office = sale.office.open_tab("/trips/{sale.trip}")
    office.click("Set prices for Cod")
    office.type("Large", "999.99")
    office.type("Medium", "50.5")
    office.type("Small", "0.01")
    office.click("Save the prices")
    wait(15s)
    expect ann.texts(css(".grades :is(.grade-name, .price)"))
      == ["Large", "999.99 kr/kg", "Medium", "50.50 kr/kg", "Small", "0.01 kr/kg"]
  })
}

test "one bad price saves none of a species' prices" with test_tabs {
  typed = each("0", "1,000.00", "1000.00", "50.005", "", "-1", "5,50")
  play(() => {
    sale = priced_sale()
    tab = sale.office.open_tab("/trips/{sale.trip}")
    tab.click("Set prices for Cod")
    tab.type("Large", "64.00")
    tab.type("Medium", typed)
    tab.click("Save the prices")
    expect tab.count(css(".field-error")) == 1 and tab.value("Large") == "64.00"
    expect prices_of(sale) == [60.00, 50.00, 40.00]
  })
}

test "the server refuses those too, and a list that's too short or too long" {
  play(() => {
    sale = priced_sale()
    for medium in ["0", "1000.00", "50.005", "null", "50,40", "-1"] {
      call = pricing(sale, [64.00, 51.00, 40.00])
      expect sale.office.post(call.path, call.body.replace("51.00", medium)).status() is 400 | 422
    }

    incomplete: List<List<Price?>> = [
      [],
      [64.00, 50.00, 40.00, 30.00],
      [64.00, 50.00],
      [none, none, none],
    ]
    for prices in incomplete {
      expect set_prices(sale, prices) fails e and e.message == "Give each grade of Cod a price."
    }

    expect prices_of(sale) == [60.00, 50.00, 40.00]
  })
}

test "a species' prices are saved together, even if the server crashes or its disk fails" {
  play(() => {
    sale = priced_sale()
    call = pricing(sale, [64.00, 55.00, 41.00])
    _ = simulate(() => sale.office.post_call(call))
    kill()
    start([])
    saved = prices_of(sale)
    expect saved == [64.00, 55.00, 41.00] or saved == [60.00, 50.00, 40.00]
  })
}

test "a form that was left open doesn't undo a colleague's price" with test_tabs {
  play(() => {
    sale = priced_sale()
    tab = sale.office.open_tab("/trips/{sale.trip}")
    tab.click("Set prices for Cod")
    tab.type("Small", "41")
    set_prices(sale, [64.00, 50.00, 40.00])
    tab.click("Save the prices")
    expect prices_of(sale) == [64.00, 50.00, 40.00]
    tab.click("Save the prices")
    expect prices_of(sale) == [64.00, 50.00, 41.00]
  })
}

test "a buyer can't set a price, and the next trip starts with none" {
  play(() => {
    sale = priced_sale()
    expect joined("ann").send(pricing(sale, [1.00, 1.00, 1.00])) fails e and e.kind is :forbidden
    next = sale.office.send(Server.hold.lots(sale.office.send(Server.trips.open(havbris()))))
    expect next.map(lot => (copy lot.name, lot.prices)) == [("Cod", no_prices)]
  })
}
