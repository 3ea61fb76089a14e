// The part of the report's screen where the office chooses what to cut, if the report is short.
//
// A form's typing only comes back after Back if nothing else in it has changed a var of a view
// (`stet doc WEB.typing`). So this is drawn outside the report's form, and its vars are the file's.
import calls
import editing { Draft }
import fields
import locale
import extra/data_table
import ../../share/refusals { Refusal }
import ../../src/cuts { ChosenCut, Left }
import ../../src/hold { ShownLot }
import ../../src/orders { SeenOrder, ShownOrder }
import ../../src/people
import ../../src/reports { Tally }
import ../../src/shortages { Shortage }
import ./buyers { Buyer, BuyerName, Directory }
import ./wording { cartons_text }

// What's typed for an order, whether or not it reads, and that order as it was then.
data Entry { order: SeenOrder, species: Text, buyer: Buyer, left: Draft<Left> }

// Shortages are only shown once a save has found one, since a half-typed count is usually short.
pub var has_been_short = false
pub var needs_reason = false

// These are by order id, and not in the fields, so they last while their rows aren't drawn.
var cuts = Map<Text, Entry>()

// How many saves were refused because an order had changed.
var changes_told = 0

// What's entered once the report is on its way wouldn't be saved with it.
pub live is_saving = not Server.reports.enter.pending.is_empty()

// The screen stays for a moment after its save, while the hold loads.
var is_saved = false

pub fn note_saved() { @is_saved = true }

pub fn note_refusal(code: Text?) {
  match Refusal.from_name(code else return) else return {
    :leaves_orders_short => @has_been_short = true
    :order_has_changed => @changes_told += 1
  }
}

// Call this as the report's screen goes, so that the next report starts with no cuts.
pub fn forget() {
  @has_been_short = false
  @needs_reason = false
  @is_saved = false
  @cuts.clear()
}

// What's typed for the cuts, on every page.
pub fn entries() -> List<Text> { @cuts.map((_, cut) => Text(cut.left.text())) }

// The cuts to send with the report. It fails unless every entry reads.
pub fn chosen() -> List<ChosenCut> {
  var found = List<ChosenCut>(), problems = List<Text>()
  for _, Entry { order, species, buyer, left } in @cuts {
    if left.value() is some(cartons) {
      found.push(ChosenCut { order, cartons })
    } else {
      problems.push(
        "You've entered “{left.text()}” for the {cartons_text(order.terms.cartons)} of {species} that {buyer.label()} ordered. This isn't valid."
      )
    }
  }

  if not problems.is_empty() {
    fail calls.invalid(
      "{problems.join("\n")}\nEnter the whole number of cartons to leave, or clear it."
    )
  }

  found
}

// `tally` is none while a count doesn't read. While a save `is_in_doubt`, its own cuts may be why a
// species is no longer short. `on.enter` is for that key in a field.
pub view ReportCuts(
  trip_id: Text,
  lots: List<ShownLot>,
  tally: Tally?,
  is_in_doubt: Bool,
  on.enter,
) {
  var counts = Tally { lots: [] }
  var changed = Set<Text>()
  var spared_lot: Text? = none
  live latest = Server.reports.shortages(trip_id, @counts)
  live short = calls.keep_previous(@latest)
  live all_orders = Server.orders.for_office(trip_id)
  live everyone = Server.people.list()
  live directory = Directory(@everyone else [])
  live standing = (@all_orders else []).filter(order => not order.is_cancelled)

  task follow_counts {
    restart on tally

    if tally is some(typed) { @counts = typed }
  }

  // This is a task because a reload loses the counts if a click has changed one of the file's vars.
  task drop_spared {
    run while @spared_lot is some(lot_id)

    @cuts.retain((_, cut) => cut.order.id.lot != lot_id)
    @spared_lot = none
  }

  task ask_for_reason {
    restart on @short.value, @cuts.is_empty()

    @needs_reason = not (@short.value else []).is_empty() or not @cuts.is_empty()
  }

  // A cancelled order has no field in which to mend its entry. One that reads is left for the
  // server to refuse, so that the office is told.
  task drop_unmendable {
    restart on @all_orders

    for order in (@all_orders else []) {
      if order.is_cancelled and @cuts.get(order.id.order) is some(it) and it.left.value() is none {
        _ = @cuts.swap_remove(order.id.order)
      }
    }
  }

  // The office has now been told, so its next save is for the orders as they're shown.
  task look_again {
    restart on @changes_told

    if @all_orders is none { return }
    var kept = Map<Text, Entry>()
    for order in @standing {
      cut = @cuts.get(order.id.order) else continue
      if cut.order.terms != order.terms { @changed.add(order.id.order) }
      kept[order.id.order] = Entry { ..cut, order: seen(order) }
    }

    @cuts = kept
  }

  if (@latest.failure else @all_orders.failure else @everyone.failure) is some(failure) {
    <p class="alert danger">{failure.message}</p>
  }
  if @all_orders is none or @everyone is none { return }

  shortages = @short.value else return

  for lot in lots {
    shortage: read Shortage? = shortages.first_where(it => it.lot_id == lot.id)
    if shortage is none and not @cuts.any((_, cut) => cut.order.id.lot == lot.id) { continue }
    <div class="card shortage" role="group" aria-label={lot.name}>
      if shortage is some(it) {
        <ShortageHeading shortage={it}/>
      } else {
        <div class="row">
          <h3>"{lot.name} is no longer short"</h3>
          <button
            type="button"
            class="end"
            disabled={@is_saving or is_in_doubt}
            on.click={@spared_lot = lot.id}
          >
            "Don't cut {lot.name}"
          </button>
        </div>
      }
      <OrdersToCut
        species={lot.name}
        standing={@standing.filter(order => order.id.lot == lot.id)}
        directory={@directory}
        changed={@changed}
        on.enter={on.enter()}
      />
    </div>
  }
}

fn seen(order: ShownOrder) -> SeenOrder { SeenOrder { id: order.id, terms: order.terms } }

view ShortageHeading(shortage: Shortage) {
  Shortage { species, grades, frozen, missing, .. } = shortage

  <hgroup>
    <h3>"{species} is {cartons_text(missing)} short"</h3>
    <p>
      "Orders that accept only {grades.join(" or ")} need {locale.number(frozen + missing)}, and there would be {locale.number(frozen)}. "
      "Cut those by at least {locale.number(missing)}. An order that you leave blank isn't cut, and 0 cancels it."
    </p>
  </hgroup>
}

data Row { id: Text, buyer: Text, reference: Text, ticks: Text, cartons: Int }

Row is fields.Fields

fn Row.new(order: ShownOrder) -> Row {
  Row {
    id: order.id.order,
    buyer: order.buyer,
    reference: order.terms.reference,
    ticks: order.shares.map(share => share.grade).join(", "),
    cartons: order.terms.cartons,
  }
}

// The oldest comes first.
view OrdersToCut(
  species: Text,
  standing: List<ShownOrder>,
  directory: Directory,
  changed: Set<Text>,
  on.enter,
) {
  live by_id = Map.of(standing, order => (order.id.order, order))
  live columns = [
    data_table.column("buyer", "Buyer", sortable: false, cell_class: "wrap"),
    data_table.column("reference", "Reference", sortable: false, cell_class: "wrap"),
    data_table.column("ticks", "Ticked grades", sortable: false, cell_class: "wrap"),
    data_table.column("cartons", "Cartons", sortable: false),
    data_table.column("left", "Cartons to leave", width: 180, numeric: true, has_data: false),
  ]
  live table = data_table.table(standing.map(order => Row(order)), row => row.id, @columns)

  <data_table.Table table={@table} label="Orders for {species}" empty="No order stands.">
    view cell(row, field) {
      order = @by_id.get(row.id) else return
      buyer = directory.buyer(order.buyer_id, order.buyer)
      match field {
        "buyer" => <BuyerName buyer={buyer}/>
        "cartons" => "{locale.number(row.cartons)}"
        "left" => <LeftField
          key={row.id}
          order={order}
          buyer={buyer}
          has_changed={changed.has(row.id)}
          on.enter={on.enter()}
        />
        else => "{@table.cell_text(row, field)}"
      }
    }
  </data_table.Table>
  if @table.page_count > 1 { <data_table.Footer table={@table}/> }
}

view LeftField(order: ShownOrder, buyer: Buyer, has_changed: Bool, on.enter) {
  var left = @cuts.get(order.id.order)?.left else Draft<Left>.blank()
  live is_blank = @left.text().is_blank()

  fn store() {
    if @is_blank {
      _ = @cuts.swap_remove(order.id.order)
    } else {
      @cuts[order.id.order] = Entry {
        order: seen(order),
        species: order.species,
        buyer,
        left: @left,
      }
    }
  }

  // A field that's outside the form when it goes is quoted as unsaved. So this joins the form for
  // the save, and no sooner, or Back wouldn't bring back the counts.
  <div class="left-field">
    <input
      form={if @is_saving or @is_saved { "report" }}
      aria-label="Cartons to leave of the {order.terms.cartons} {order.species} for {buyer.label()}"
      inputmode="numeric"
      autocomplete="off"
      readonly={@is_saving}
      value={edit @left}
      on.input={store()}
      on.keydown.enter={on.enter()}
    />
    if not @is_blank and @left.value() is none {
      <small class="danger">"Enter a whole number."</small>
    } else if (@left.value() else 0) > order.terms.cartons {
      <small class="danger">"That's more than the order."</small>
    } else if has_changed {
      <small class="warning">"This order has changed."</small>
    }
  </div>
}
