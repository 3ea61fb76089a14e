// Prices, amounts and totals on the unloading lists and in the CSV.
import test_tabs { css }
import server/scenarios { kill, start }
import ../share/money
import ./account { joined }
import ./main { play }
import ./orders { Terms }
import ./people { invited }
import ./state
import ./helpers/buyer_calls {
  at, changing, first_order, large, medium, of_any, of_large, ordering, orders_of,
}
import ./helpers/list_page {
  all_lists, downloaded, fits_on_paper, own_list, printed, sheet, totals,
}
import ./helpers/office_calls { cut_to, fixing, report, set_prices }
import ./helpers/order_page { quoted }
import ./helpers/sales { dearest_species, next_sale, priced_sale, stocked_sale, with_species }

with scenarios, test_tabs

test "each list has its amounts and a total, and only the office sees the trip's" {
  set_time_limit(2m)
  play(() => {
    (sale, ann, bo) = (priced_sale(), joined("ann"), joined("bo"))
    _ = ann.send(ordering(sale, of_any(60, [large, medium]), [60.00, 50.00]))
    _ = bo.send(ordering(sale, of_large(70), [60.00]))
    office = all_lists(sale)
    expect sheet(office, "ann") == [
      "Cod", "Large", "30", "750 kg", "60.00", "45,000.00",
      "Cod", "Medium", "30", "750 kg", "50.00", "37,500.00",
    ]
    expect sheet(office, "Unsold")
      == ["Cod", "Medium", "50", "1,250 kg", "", "", "Cod", "Small", "30", "750 kg", "", ""]
    expect totals(office)
      == ["The trip's total: 187,500.00 kr", "Total: 82,500.00 kr", "Total: 105,000.00 kr"]
    expect totals(own_list(ann, sale)) == ["Total: 82,500.00 kr"]
    expect totals(own_list(bo, sale)) == ["Total: 105,000.00 kr"]

    // The paper goes to the buyers.
    expect not printed(sale).screen().contains("187,500")
  })
}

test "a grade has a line for each price, with its own orders' references" {
  play(() => {
    (sale, (ann, _)) = (priced_sale(), invited("ann", known_as: "Ann"))
    _ = ann.send(ordering(sale, of_large(40, "A"), [60.00]))
    set_prices(sale, [64.00, 50.00, 40.00])
    _ = ann.send(ordering(sale, of_large(10, "B"), [64.00]))
    tab = own_list(ann, sale)
    expect tab.count(css("tbody tr")) == 2 and totals(tab) == ["Total: 76,000.00 kr"]
    expect downloaded(tab) == [
      "Buyer,Species,Grade,Reference,Cartons,Kilos,Email,Price,Amount",
      "Ann,Cod,Large,A,40,1000.0,ann@example.com,60.00,60000.00",
      "Ann,Cod,Large,B,10,250.0,ann@example.com,64.00,16000.00",
    ]

    _ = ann.send(changing(first_order(ann, sale), of_large(30, "A"), [60.00]))
    cut_to(sale, first_order(ann, sale), 20)
    tab.reload()
    expect sheet(tab, "Ann")[..7] == ["Cod", "Large", "A", "20", "500 kg", "60.00", "30,000.00"]

    tab.click("Hold")
    tab.click("Change 20 cartons of Cod")
    tab.type("Cartons", "21")
    expect quoted(tab)[0] == "60.00 becomes 64.00 kr/kg"
    tab.click("Save the change")
    tab.click("Your unloading list")
    expect sheet(tab, "Ann") == ["Cod", "Large", "A, B", "31", "775 kg", "64.00", "49,600.00"]
  })
}

test "the cheaper line comes first, and the one that's to be agreed last" {
  play(() => {
    (sale, ann) = (stocked_sale(), joined("ann"))
    _ = ann.send(ordering(sale, of_large(1)))
    for price in [money.Price(100), money.Price(9)] {
      set_prices(sale, [price, 50.00, 40.00])
      _ = ann.send(ordering(sale, of_large(1), [price]))
    }

    expect own_list(ann, sale).texts(css("tbody td:nth-child(5)"))
      == ["9.00", "100.00", "To be agreed"]
  })
}

test "an order pays for each grade at its own price, and a refused raise leaves those alone" {
  play(() => {
    (sale, ann, bo) = (priced_sale(), joined("ann"), joined("bo"))
    _ = ann.send(ordering(sale, of_large(40), [60.00]))
    set_prices(sale, [64.00, 55.00, 40.00])
    both = Terms { cartons: 40, grades: [large, medium] }
    _ = ann.send(changing(first_order(ann, sale), both, [60.00, 55.00]))
    _ = bo.send(ordering(sale, of_large(90), [64.00]))
    raising = changing(first_order(ann, sale), Terms { ..both, cartons: 91 }, [64.00, 55.00])
    expect ann.send(raising) fails e and e.message.contains("is now 90.")

    expect first_order(ann, sale).prices == at([60.00, 55.00])
    expect all_lists(sale).texts(css(".sheet td b"))[..3] == ["10", "30", "90"]
    expect totals(all_lists(sale))[1..] == ["Total: 56,250.00 kr", "Total: 144,000.00 kr"]
  })
}

test "a total says how many unpriced cartons it leaves out, until their order is saved again" {
  play(() => {
    (sale, ann) = (priced_sale(), joined("ann"))
    haddock = with_species(sale, "Haddock", 20.0, "Large", [40])
    _ = ann.send(ordering(haddock, of_large(10)))
    _ = ann.send(ordering(sale, of_large(10), [60.00]))
    set_prices(haddock, [30.00])
    tab = own_list(ann, sale)
    expect sheet(tab, "ann")[6..] == ["Haddock", "Large", "10", "200 kg", "To be agreed", ""]
    expect downloaded(tab)[2] == "ann,Haddock,Large,,10,200.0,ann@example.com,,"
    partial = "15,000.00 kr, leaving out 10 cartons whose price is to be agreed"
    expect totals(tab) == ["Total: {partial}"]
    expect totals(all_lists(sale))[0] == "The trip's total: {partial}"

    tab.click("Hold")
    tab.click("Change 10 cartons of Haddock")
    tab.click("Save the change")
    expect orders_of(ann, sale)[1].amount == 6000.00
    tab.click("Your unloading list")
    expect totals(tab) == ["Total: 21,000.00 kr"]
  })
}

test "a line's amount is the sum of its orders', and isn't worked out from its weight" {
  play(() => {
    (redfish, ann) = (with_species(priced_sale(), "Redfish", 22.5, "Large", [2]), joined("ann"))
    set_prices(redfish, [41.25])
    for _ in 0..2 { _ = ann.send(ordering(redfish, of_large(1), [41.25])) }
    tab = own_list(ann, redfish)
    expect sheet(tab, "ann") == ["Redfish", "Large", "2", "45 kg", "41.25", "1,856.24"]
    expect totals(tab) == ["Total: 1,856.24 kr"]
  })
}

// 2^53 øre is where a JavaScript number stops being exact.
test "a total is exact even past 2^53 øre" {
  set_time_limit(2m)
  play(() => {
    (sale, ann) = (priced_sale(), joined("ann"))
    all = Terms { cartons: 7_999_992, grades: [0, 1, 2, 3, 4, 5, 6, 7] }
    for i in 0..12 {
      lot = dearest_species(sale, state.Name("Ling {i}"))
      _ = ann.send(ordering(lot, all, [999.99; 8]))
    }

    set_prices(sale, [0.01, 0.01, 0.01])
    _ = ann.send(ordering(sale, of_large(1), [0.01]))
    expect totals(own_list(ann, sale)) == ["Total: 95,998,944,000,960.25 kr"]
  })
}

test "lists only have columns for money when they need them, and a buyer's goes by their own" {
  play(() => {
    (first, ann, bo) = (priced_sale(), joined("ann"), joined("bo"))
    sale = next_sale(first)
    report(sale, [100, 80, 30])
    _ = ann.send(ordering(sale, of_large(10)))
    set_prices(sale, [60.00, 50.00, 40.00])
    plain: List<Text> = ["Cod", "Large", "10", "250 kg"]
    expect sheet(all_lists(sale), "ann") == plain and totals(all_lists(sale)) == []

    _ = bo.send(ordering(sale, of_large(10), [60.00]))
    expect sheet(all_lists(sale), "ann") == plain + ["To be agreed", ""]
    expect sheet(own_list(ann, sale), "ann") == plain and totals(own_list(ann, sale)) == []
  })
}

test "the office fixes the amounts that it saw, and they never change" {
  play(() => {
    (sale, ann) = (priced_sale(), joined("ann"))
    _ = ann.send(ordering(sale, of_large(40), [60.00]))
    set_prices(sale, [64.00, 50.00, 40.00])
    expect totals(all_lists(sale))[1] == "Total: 60,000.00 kr"
    out_of_date = fixing(sale)
    _ = ann.send(changing(first_order(ann, sale), of_large(41), [64.00]))
    _ = ann.send(changing(first_order(ann, sale), of_large(40), [64.00]))
    expect sale.office.send(out_of_date) fails e
      and e.message.contains("has just changed the lists")

    // The price list isn't part of what's fixed.
    seen_again = fixing(sale)
    set_prices(sale, [65.00, 50.00, 40.00])
    sale.office.send(seen_again)
    expect set_prices(sale, [66.00, 50.00, 40.00]) fails e and e.kind is :forbidden
    kill()
    start([])
    expect totals(all_lists(sale)) == ["The trip's total: 64,000.00 kr", "Total: 64,000.00 kr"]
    expect first_order(ann, sale).amount == 64_000.00
  })
}

test "priced lists line up and fit the paper, with the largest figures and the longest words" {
  set_time_limit(2m)
  reference = each("", "W".repeat(40))
  play(() => {
    (sale, bo) = (priced_sale(), joined("bo"))
    ling = dearest_species(sale, "W".repeat(60))
    all = Terms { cartons: 7_999_992, grades: [0, 1, 2, 3, 4, 5, 6, 7] }
    _ = joined("ann").send(ordering(ling, all, [999.99; 8]))
    haddock = with_species(sale, "Haddock", 999.9, "W".repeat(24), [999_999])
    _ = bo.send(ordering(haddock, of_large(999_999, reference)))
    expect fits_on_paper(sale)

    tab = printed(sale)
    columns = ["ann", "bo", "Unsold"].map(title => {
      tab.bounding_boxes(css(".sheet[aria-label^={title}] th")).map(box => (box.x, box.width))
    })

    expect columns[0].size == if reference.is_empty() { 6 } else { 7 }
    expect columns[1] == columns[0] and columns[2] == columns[0]
    for title in ["ann", "bo"] {
      for column in 1..=columns[0].size {
        for part in ["thead th", "tr:first-child td"] {
          cell = css(".sheet[aria-label^={title}] {part}:nth-child({column})")
          expect not tab.overflows_horizontally(cell)
        }
      }
    }
  })
}
