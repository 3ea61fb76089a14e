// The part of the report's screen where the office chooses what to cut, if the report is short.
// What it types is kept in report_progress.stet.
//
// This is drawn outside the report's form, since a form's typing only comes back after Back if
// nothing else in it has changed a var of a view (`stet doc WEB.typing`).
import calls
import fields
import locale
import extra/data_table
import ../../src/hold { ShownLot }
import ../../src/orders { ShownOrder }
import ../../src/people
import ../../src/reports { Tally }
import ../../src/shortages { Shortage }
import ./buyers { Buyer, BuyerName, Directory }
import ./report_progress
import ./wording { cartons_text }

// `tally` is none while a count doesn't read. While a save `is_in_doubt`, its own cuts may be why a
// species is no longer short.
pub view ReportCuts(trip_id: Text, lots: List<ShownLot>, tally: Tally?, is_in_doubt: Bool) {
  live counts = last_that_read(tally)
  live latest = Server.reports.shortages(trip_id, @counts.value)
  live short = calls.keep_previous(@latest)
  live all_orders = Server.orders.for_office(trip_id)
  live everyone = Server.people.list()
  live directory = Directory(@everyone else [])
  live standing = (@all_orders else []).filter(order => not order.is_cancelled)

  task follow_shortages {
    restart on @short.value

    report_progress.set_short(not (@short.value else []).is_empty())
  }

  // The orders that come with a refusal are only drawn after its handler has ended.
  task follow_orders {
    restart on @all_orders, report_progress.is_looking_again

    report_progress.follow_orders(@all_orders)
  }

  if (@latest.failure else @all_orders.failure else @everyone.failure) is some(failure) {
    <p class="alert danger">{failure.message}</p>
  }
  if @all_orders is none or @everyone is none { return }

  shortages = @short.value else return

  for lot in lots {
    shortage: read Shortage? = shortages.first_where(it => it.lot_id == lot.id)
    if shortage is none and not report_progress.has_cuts_in(lot.id) { continue }
    <div class="card shortage" role="group" aria-label={lot.name}>
      if shortage is some(it) {
        <ShortageHeading shortage={it}/>
      } else {
        <NoLongerShort lot={lot} is_in_doubt={is_in_doubt}/>
      }
      <OrdersToCut
        species={lot.name}
        standing={@standing.filter(order => order.id.lot == lot.id)}
        directory={@directory}
      />
    </div>
  }
}

// This keeps the shortages from going while a count is being retyped.
helper last_that_read(tally: Tally?) {
  var last = Tally { lots: [] }
  pub live value = @last

  task follow {
    restart on tally

    if tally is some(typed) { @last = typed }
  }
}

view NoLongerShort(lot: ShownLot, is_in_doubt: Bool) {
  var is_spared = false

  // This is a task because a reload loses the counts if a click has changed a file's var.
  task spare {
    run while @is_spared

    report_progress.drop_cuts_in(lot.id)
    @is_spared = false
  }

  <div class="row">
    <h3>"{lot.name} is no longer short"</h3>
    <button
      type="button"
      class="end"
      disabled={report_progress.is_saving or is_in_doubt}
      on.click={@is_spared = true}
    >
      "Don't cut {lot.name}"
    </button>
  </div>
}

view ShortageHeading(shortage: Shortage) {
  Shortage { species, grades, frozen, missing, .. } = shortage

  <hgroup>
    <h3>"{species} is {cartons_text(missing)} short"</h3>
    <p>
      "Orders that accept only {grades.join(" or ")} need {locale.number(frozen + missing)}, and there would be {locale.number(frozen)}. "
      "Cut those by at least {locale.number(missing)}. An order that you leave blank isn't cut, and 0 cancels it."
    </p>
  </hgroup>
}

data Row { id: Text, buyer: Text, reference: Text, ticks: Text, cartons: Int }

Row is fields.Fields

fn Row.new(order: ShownOrder) -> Row {
  Row {
    id: order.id.order,
    buyer: order.buyer,
    reference: order.terms.reference,
    ticks: order.shares.map(share => share.grade).join(", "),
    cartons: order.terms.cartons,
  }
}

// The oldest comes first.
view OrdersToCut(species: Text, standing: List<ShownOrder>, directory: Directory) {
  live by_id = Map.of(standing, order => (order.id.order, order))
  live columns = [
    data_table.column("buyer", "Buyer", sortable: false, cell_class: "wrap"),
    data_table.column("reference", "Reference", sortable: false, cell_class: "wrap"),
    data_table.column("ticks", "Ticked grades", sortable: false, cell_class: "wrap"),
    data_table.column("cartons", "Cartons", sortable: false),
    data_table.column("left", "Cartons to leave", width: 180, numeric: true, has_data: false),
  ]
  live table = data_table.table(standing.map(order => Row(order)), row => row.id, @columns)

  <data_table.Table table={@table} label="Orders for {species}" empty="No order stands.">
    view cell(row, field) {
      order = @by_id.get(row.id) else return
      buyer = directory.buyer(order.buyer_id, order.buyer)
      match field {
        "buyer" => <BuyerName buyer={buyer}/>
        "cartons" => "{locale.number(row.cartons)}"
        "left" => <LeftField key={row.id} order={order} buyer={buyer}/>
        else => "{@table.cell_text(row, field)}"
      }
    }
  </data_table.Table>
  if @table.page_count > 1 { <data_table.Footer table={@table}/> }
}

view LeftField(order: ShownOrder, buyer: Buyer) {
  var left = report_progress.left_for(order)

  // A field that's outside the form when it goes is quoted as unsaved. So this joins the form for
  // the save, and no sooner, or Back wouldn't bring back the counts.
  <div class="left-field">
    <input
      form={if report_progress.is_saving or report_progress.are_cuts_saved { "report" }}
      aria-label="Cartons to leave of the {order.terms.cartons} {order.species} for {buyer.label()}"
      inputmode="numeric"
      autocomplete="off"
      readonly={report_progress.is_saving}
      value={edit @left}
      on.input={report_progress.set_left(order, buyer, @left)}
      on.keydown.enter={press_save()}
    />
    if not @left.text().is_blank() and @left.value() is none {
      <small class="danger">"Enter a whole number."</small>
    } else if (@left.value() else 0) > order.terms.cartons {
      <small class="danger">"That's more than the order."</small>
    } else if report_progress.has_changed(order) {
      <small class="warning">"This order has changed."</small>
    }
  </div>
}

// Enter only saves a form from one of its own fields, and a cut's isn't one yet. Nor can code
// outside a form submit it, so this presses its button.
fn press_save() { Window.click_match("#report .primary", 0) }
