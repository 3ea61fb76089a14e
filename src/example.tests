// The example in README.md, step by step.
import test_tabs { BrowserTab, css, open_tab, wait }
import server/scenarios { checkpoint }
import ./account { mailed_code, sign_in_by_form }
import ./main { play }
import ./helpers/list_page { sheet, totals }
import ./helpers/order_page { amounts, place_order }
import ./helpers/report_page { save_report }
import ./helpers/weight_page { weight_field }

with scenarios, test_tabs

fn fill(tab: BrowserTab, entries: [(Str, Str)]) {
  for (field, text) in entries { tab.type(field, text) }
}

// Returns the office's tab.
fn stock_havbris() -> BrowserTab {
  tab = open_tab("/")
  sign_in_by_form(tab, "admin", "a-password")
  tab.click("Open a trip")
  fill(tab, [("Vessel", "Havbris"), ("Landing port", "Tromsø"), ("Expected landing", "2027-03-01")])
  tab.click("Open it")

  tab.click("Add a species")
  fill(tab, [("Species", "Cod"), (weight_field, "25"), ("Size grades", "Large\nMedium\nSmall")])
  tab.click("Add it")

  tab.click("Set prices for Cod")
  fill(tab, [("Large", "60"), ("Medium", "50"), ("Small", "40")])
  tab.click("Save the prices")

  tab.click("Enter a report")
  fill(tab, [("Cod Large", "100"), ("Cod Medium", "80"), ("Cod Small", "30")])
  tab.click(save_report)
  tab
}

fn open_havbris(tab: BrowserTab) { tab.click(css(".trip-card")) }

// Returns the buyer's tab, with the form for an order open.
fn invite_to_order(office: BrowserTab, name: Str) -> BrowserTab {
  (login, since) = (name.lower_ascii(), checkpoint())
  office.click("People")
  fill(office, [("Their name, or their firm's", name), ("Their email", "{login}@example.com")])
  office.click("Invite")
  tab = open_tab("/reset#{mailed_code(login, since)}", browser: name)
  tab.type("Password", "a-password")
  for button in ["Set password", "Sign in with it"] { tab.click(button) }
  sign_in_by_form(tab, login, "a-password")
  open_havbris(tab)
  tab.click("Order Cod")
  tab
}

test "Bo's order moves Ann's to Medium, and the lists are as README.md says" {
  play(() => {
    office = stock_havbris()
    ann = invite_to_order(office, "Ann")
    for grade in ["Large", "Medium"] { ann.click(grade) }
    ann.type("Cartons", "120")
    ann.click(place_order)
    expect amounts(ann) == ["Large: 100 at 60.00", "Medium: 20 at 50.00", "Amount: 175,000.00 kr"]

    bo = invite_to_order(office, "Bo")
    bo.click("Large")
    expect bo.is_visible("You could get up to 60 cartons")
    bo.type("Cartons", "45")
    bo.click(place_order)
    wait(15s)
    expect amounts(ann) == ["Large: 55 at 60.00", "Medium: 65 at 50.00", "Amount: 163,750.00 kr"]

    office.click("Trips")
    open_havbris(office)
    for button in ["Unloading", "Fix the allocation", "Fix it for good"] { office.click(button) }
    expect office.is_visible("Landed")
    expect sheet(office, "Ann") == [
      "Cod", "Large", "55", "1,375 kg", "60.00", "82,500.00",
      "Cod", "Medium", "65", "1,625 kg", "50.00", "81,250.00",
    ]
    expect sheet(office, "Bo") == ["Cod", "Large", "45", "1,125 kg", "60.00", "67,500.00"]
    expect sheet(office, "Unsold")
      == ["Cod", "Medium", "15", "375 kg", "", "", "Cod", "Small", "30", "750 kg", "", ""]
    expect totals(office)[1..] == ["Total: 163,750.00 kr", "Total: 67,500.00 kr"]
  })
}
