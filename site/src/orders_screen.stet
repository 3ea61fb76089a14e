// The office's table of a trip's orders.
import fields
import locale
import extra/data_table
import ../../share/money { Kroner }
import ../../src/hold
import ../../src/orders { ShownOrder }
import ../../src/cuts
import ../../src/people
import ../../src/trips
import ./buyers { Buyer, BuyerName, Directory }
import ./cut_form { CutDialog }
import ./layout { Shell }
import ./order_parts { CutNotes, ShareChips }
import ./trip_header { TripHeader }
import ./wording { agreed_text }

// What the table sorts, filters and searches by.
data Row {
  id: Text,
  buyer: Text,
  reference: Text,
  species: Text,
  cartons: Int,
  could_add: Int,
  amount: Kroner?,
  placed_at: Moment,
}

Row is fields.Fields

fn Row.new(order: ShownOrder, directory: Directory) -> Row {
  Row {
    id: order.id.order,
    buyer: directory.buyer(order.buyer_id, order.buyer).label(),
    reference: order.terms.reference,
    species: order.species,
    cartons: if order.is_cancelled { 0 } else { order.terms.cartons },
    could_add: order.could_add,
    amount: order.amount,
    placed_at: order.placed_at,
  }
}

fn columns(is_on_sale: Bool) -> List<data_table.Column> {
  [
    data_table.column("buyer", "Buyer", filter: true, also_shows: ["reference"]),
    data_table.column("species", "Species", filter: true),
    data_table.column("cartons", "Cartons"),
    data_table.column(
      "shares",
      "Ticked grades, and cartons of each",
      cell_class: "wrap",
      has_data: false,
    ),
    data_table.column("could_add", "Could get more", hidden: not is_on_sale),
    data_table.column("amount", "Amount, kr"),
    data_table.column("placed_at", "Placed"),
    data_table.actions_column("Actions", width: 72),
  ]
}

view OrdersScreen(id: Text) at "/trips/{id}/orders" in Shell {
  live trip = await Server.trips.one(id)
  live all_orders = await Server.orders.for_office(id)
  live everyone = await Server.people.list()
  live directory = Directory(@everyone)
  live by_id = Map.of(@all_orders, order => (order.id.order, order))
  live is_on_sale = @trip.fixed_at is none
  live table = data_table.table(
    @all_orders.map(order => Row(order, @directory)),
    row => row.id,
    columns(@is_on_sale),
  )
  var cutting_id = ""

  <TripHeader trip={@trip} section={:orders} is_office/>
  <data_table.DataTable table={@table} label="Orders" empty="Nobody has ordered yet.">
    view cell(row, field) {
      order = @by_id.get(row.id) else return
      buyer = @directory.buyer(order.buyer_id, order.buyer)
      <Cell
        order={order}
        buyer={buyer}
        field={field}
        is_on_sale={@is_on_sale}
        on.cut={@cutting_id = row.id}
      />
    }
  </data_table.DataTable>
  if @by_id.get(@cutting_id) is some(order) {
    buyer = @directory.buyer(order.buyer_id, order.buyer)
    <CutDialog order={order} buyer={buyer} on.close={@cutting_id = ""}/>
  }
}

view Cell(order: ShownOrder, buyer: Buyer, field: Str, is_on_sale: Bool, on.cut) {
  match field {
    "buyer" => <span class="two-lines">
      <BuyerName buyer={buyer}/><small class="muted">{order.terms.reference}</small>
    </span>
    "species" => "{order.species}"
    "cartons" if order.is_cancelled => <del class="muted">{locale.number(order.terms.cartons)}</del>
    "cartons" => "{locale.number(order.terms.cartons)}"
    "shares" => <div>
      if order.is_cancelled {
        <span class="badge">"Cancelled"</span>
      } else {
        <ShareChips order={order}/>
      }
      <CutNotes order={order}/>
    </div>
    "could_add" if not order.is_cancelled => "{locale.number(order.could_add)}"
    "amount" if not order.is_cancelled => <span class="amount">{agreed_text(order.amount)}</span>
    "placed_at" => "{locale.moment_date(order.placed_at, :month_and_day)}, {locale.moment_time(order.placed_at)}"
    "actions" if is_on_sale and not order.is_cancelled => <button
      class="ghost small"
      aria-label="Cut {order.terms.cartons} {order.species} for {buyer.label()}"
      on.click={on.cut()}
    >
      "Cut"
    </button>
    else => ""
  }
}
