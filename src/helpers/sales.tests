// The trips and holds that scenes start from.
import time
import server/scenarios { TestClient }
import ../../share/money { Price }
import ../account { signed_in }
import ../hold { ShownLot }
import ../reports { Count }
import ../state { CartonWeight, Name }
import ../trips { TripDetails }
import ./office_calls { report, set_prices }

// A scene starts on 1 March 2027.
pub fn march(day: Int) -> time.Date { time.Date.of(2027, 3, day) else panic("not a day of March") }

pub fn havbris(day: Int = 12) -> TripDetails {
  TripDetails { vessel: "Havbris", port: "Tromsø", expected_on: march(day) }
}

// A trip, one of its lots, and the office that opened it. `open_sale` lists cod, in three grades.
pub type Sale { pub office: TestClient, pub trip: Text, pub lot: Text }

pub fn open_sale() -> Sale {
  office = signed_in("admin")
  trip = office.send(Server.trips.open(havbris()))
  lot = office.send(Server.hold.add_species(trip, "Cod", 25.0, "Large\nMedium\nSmall"))
  Sale { office, trip, lot }
}

pub fn Sale.lots(self) -> List<ShownLot> { @office.send(Server.hold.lots(@trip)) }

// A trip that has 100 cartons of large cod, 80 of medium and 30 of small.
pub fn stocked_sale() -> Sale {
  sale = open_sale()
  report(sale, [100, 80, 30])
  sale
}

// The same trip with 100 cartons of large cod, and no others.
pub fn hundred_large() -> Sale {
  sale = open_sale()
  report(sale, [100, 0, 0])
  sale
}

// Cod is in cartons of 25 kg, with 100 Large at 60.00, 80 Medium at 50.00 and 30 Small at 40.00.
pub fn priced_sale() -> Sale {
  sale = stocked_sale()
  set_prices(sale, [60.00, 50.00, 40.00])
  sale
}

// Opens another trip, which starts with this one's species and an empty hold.
pub fn next_sale(sale: Sale) -> Sale {
  trip = sale.office.send(Server.trips.open(havbris()))
  Sale { ..sale, trip, lot: sale.office.send(Server.hold.lots(trip))[0].id }
}

// Adds a species to the sale's trip, with these cartons of each grade.
pub fn with_species(
  sale: Sale,
  name: Name,
  kg: CartonWeight,
  grades: Str,
  frozen: List<Count>,
) -> Sale {
  added = Sale {
    ..sale,
    lot: sale.office.send(Server.hold.add_species(sale.trip, name, kg, grades)),
  }

  report(added, frozen)
  added
}

pub const eight_grades = "A\nB\nC\nD\nE\nF\nG\nH"

// The heaviest cartons, the most grades, the most of each and the highest price.
pub fn dearest_species(sale: Sale, name: Name) -> Sale {
  added = with_species(sale, name, 1000.0, eight_grades, List.filled(8, Count(999_999)))
  set_prices(added, List.filled(8, some(Price.units(99_999))))
  added
}
