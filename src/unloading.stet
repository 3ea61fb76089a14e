// What each buyer is to be given at the quay. It's a draft until the allocation is fixed.
import codec
import json { Json }
import sha256
import unicode
import server/backend { Staff, User }
import ../share/money { Kilos, Kroner, Price }
import ./access { VisibleLot, VisibleOrder }
import ./account
import ./book { Book }
import ./state { Lot, State }

// Cartons that are unsold, or whose price is to be agreed, have no price and no amount.
pub data Line {
  species: Text,
  grade: Text,
  cartons: Int,
  weight: Kilos,
  references: List<Text> = [],
  price: Price? = none,
  amount: Kroner? = none,
}

pub data UnloadingList { key buyer_id: Text, buyer: Text, lines: List<Line> }

// Stands for everything in a plan, so that the office can say which one it's fixing.
pub data Stamp { trip_id: Text, digest: Text }

// Every carton in the hold is on one buyer's list, or else is unsold.
pub data Plan { lists: List<UnloadingList>, unsold: List<Line>, stamp: Stamp }

Line is Json
UnloadingList is Json

export query mine(user: User, db: State, trip_id: Text) -> UnloadingList? {
  lists_for(user, db, trip_id).first_where(list => list.buyer_id == user.id)
}

export query plan(staff: Staff, db: State, trip_id: Text) -> Plan { plan_for(staff, db, trip_id) }

pub fn plan_for(staff: Staff, db: State, trip_id: Str) -> Plan {
  buyers_lists = lists_for(User.of_staff(staff), db, trip_id)
  unsold = access.lots(db, trip_id)
    .flat_map(((lot_id, lot)) => unsold_lines(lot, db.book(trip_id, lot_id)))
  digest = codec.hex(sha256.sha256(json.encode(buyers_lists) + json.encode(unsold)))
  Plan { lists: buyers_lists, unsold, stamp: Stamp { trip_id, digest } }
}

fn lists_for(user: User, db: State, trip_id: Str) -> List<UnloadingList> {
  lines_by_buyer(access.visible_lots(db, user, trip_id))
    .map(((buyer_id, lines)) => UnloadingList {
      buyer_id,
      buyer: account.name_of(db, buyer_id),
      lines,
    })
    .filter(list => not list.lines.is_empty())
    .sorted_by(list => unicode.lower(list.buyer))
}

// This isn't given the State, so privacy.stet can tell that it shows no more than `lots` has.
fn lines_by_buyer(lots: [VisibleLot]) -> List<(Text, List<Line>)> {
  var found = Map<Text, List<Line>>()
  for VisibleLot { lot, book, orders } in lots {
    for buyer_id, own in by_buyer(orders) {
      found.get_or_insert(buyer_id, []).append(buyers_lines(lot, book, own))
    }
  }

  found.map((buyer_id, lines) => (buyer_id, lines))
}

// The groups borrow their orders, since copies would lower how many a trip can land with.
fn by_buyer(orders: [VisibleOrder]) -> Map<Text, List<read VisibleOrder>> {
  var groups = Map<Text, List<read VisibleOrder>>()
  for order in orders { groups.get_or_insert(order.buyer_id, []).push(order) }
  groups
}

// A grade is unloaded once for each buyer and price, however many of their orders draw on it.
fn buyers_lines(lot: Lot, book: Book, orders: [read VisibleOrder]) -> List<Line> {
  lines(lot, grade => {
    var by_price = Map<Price?, List<read VisibleOrder>>()
    for it in orders {
      if book.shares[it.position][grade] > 0 {
        by_price.get_or_insert(it.order.prices[grade], []).push(it)
      }
    }

    by_price
      .map((price, drawing) => buyers_line(lot, book, grade, price, drawing))
      .sorted_by(it => (it.price is none, it.price?.units else 0))
  })
}

// Each order's amount is rounded by itself, so the line's can be less than its weight would give.
fn buyers_line(
  lot: Lot,
  book: Book,
  grade: Int,
  price: Price?,
  drawing: [read VisibleOrder],
) -> Line {
  cartons = drawing.sum(it => book.shares[it.position][grade])
  references =
    Set.of(drawing.map(it => Text(it.order.reference)).filter(text => not text.is_blank()))
  amounts = drawing.filter_map(it => {
    it.order.amount_for(grade, book.shares[it.position], lot.species.carton_kg)
  })

  Line {
    ..line(lot, grade, cartons),
    references: references.into_list(),
    price,
    amount: price.map(_ => amounts.sum()),
  }
}

fn unsold_lines(lot: Lot, book: Book) -> List<Line> {
  lines(lot, grade => [line(lot, grade, book.unsold(grade))]).filter(it => it.cartons > 0)
}

fn lines(lot: Lot, lines_for: fn(Int) -> List<Line>) -> List<Line> {
  var found = List<Line>()
  for grade in 0..lot.species.grades.size { found.append(lines_for(grade)) }
  found
}

fn line(lot: Lot, grade: Int, cartons: Int) -> Line {
  species = lot.species
  Line {
    species: species.name,
    grade: species.grades[grade],
    cartons,
    weight: species.carton_kg * cartons,
  }
}
