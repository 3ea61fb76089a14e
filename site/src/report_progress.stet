// The stages that the report's screen passes through, and the cuts that are typed on it.
import calls { CallError }
import editing { Draft }
import ../../share/refusals { Refusal, refusal_in }
import ../../src/cuts { ChosenCut, Left }
import ../../src/orders { SeenOrder, ShownOrder }
import ../../src/reports
import ./buyers { Buyer }
import ./order_parts { as_seen }
import ./wording { cartons_text }

type Stage =
  | counting       // No shortage is shown yet, since a half-typed count is usually short.
  | cutting        // Each short species is shown, with a field for each of its orders.
  | looking_again  // An order has changed under its cut, which now has to catch up with it.
  | cuts_saved     // The screen stays for a moment, while the hold loads.

type Event = refused(Refusal) | caught_up | accepted

table stage_after(stage: Stage, event: Event) -> Stage {
  :counting      | :refused(:leaves_orders_short) => :cutting
  :cutting       | :refused(:order_has_changed)   => :looking_again
  :looking_again | :caught_up                     => :cutting
  :cutting       | :accepted                      => :cuts_saved
  _              | _                              => stage
}

// What's typed for an order, whether or not it reads, and that order as it was then.
data Entry { order: SeenOrder, species: Text, buyer: Buyer, left: Draft<Left> }

// The cuts are by order id, and not in their fields, so they last while their rows aren't drawn.
data Progress {
  stage: Stage = :counting,
  is_short: Bool = false,
  cuts: Map<Text, Entry> = Map(),
  changed_orders: Set<Text> = Set(),
}

// This is the file's, and not the screen's, since a form's typing only comes back after Back if no
// click or key has changed a var of a view round it (`stet doc WEB.typing`).
var progress = Progress {}

// Call this as the screen goes, or the next report would start where this one left off.
pub fn start_over() { @progress = Progress {} }

fn advance(event: Event) { @progress.stage = stage_after(@progress.stage, event) }

pub live shows_cuts = @progress.stage is not :counting
pub live is_looking_again = @progress.stage is :looking_again
pub live are_cuts_saved = @progress.stage is :cuts_saved
pub live needs_reason = @progress.is_short or not @progress.cuts.is_empty()

// What's entered once the report is on its way wouldn't be saved with it.
pub live is_saving = not Server.reports.enter.pending.is_empty()

// ## Saving

// Makes the report's `call`, and moves to the stage that its answer leads to.
pub fn follow_save(call: fn() fails CallError) {
  await call() catch failure {
    if refusal_in(failure) is some(refusal) { advance(:refused(refusal)) }
    fail failure
  }

  advance(:accepted)
}

// What's typed for the cuts, on every page.
pub fn entries() -> List<Text> { @progress.cuts.map((_, cut) => Text(cut.left.text())) }

// The cuts to send with the report. It fails unless every entry reads.
pub fn chosen_cuts() -> List<ChosenCut> {
  var found = List<ChosenCut>(), problems = List<Text>()
  for _, Entry { order, species, buyer, left } in @progress.cuts {
    if left.value() is some(cartons) {
      found.push(ChosenCut { order, cartons })
    } else {
      problems.push(
        "You've entered “{left.text()}” for the {cartons_text(order.terms.cartons)} of {species} that {buyer.label()} ordered. This isn't valid."
      )
    }
  }

  if not problems.is_empty() {
    fail calls.invalid(
      "{problems.join("\n")}\nEnter the whole number of cartons to leave, or clear it."
    )
  }

  found
}

// ## Choosing the cuts

pub fn left_for(order: ShownOrder) -> Draft<Left> {
  @progress.cuts.get(order.id.order)?.left else Draft<Left>.blank()
}

pub fn set_left(order: ShownOrder, buyer: Buyer, left: Draft<Left>) {
  if left.text().is_blank() {
    _ = @progress.cuts.swap_remove(order.id.order)
  } else {
    @progress.cuts[order.id.order] = Entry {
      order: as_seen(order),
      species: order.species,
      buyer,
      left,
    }
  }
}

pub fn has_cuts_in(lot_id: Str) -> Bool {
  @progress.cuts.any((_, cut) => cut.order.id.lot == lot_id)
}

pub fn drop_cuts_in(lot_id: Str) {
  @progress.cuts.retain((_, cut) => cut.order.id.lot != lot_id)
}

// ## Following the server

pub fn set_short(is_short: Bool) { @progress.is_short = is_short }

pub fn has_changed(order: ShownOrder) -> Bool { @progress.changed_orders.has(order.id.order) }

// `all_orders` is none until they've come.
pub fn follow_orders(all_orders: List<ShownOrder>?) {
  if all_orders is some(shown) {
    if @progress.stage is :looking_again { catch_up(shown) } else { drop_unmendable(shown) }
  }

  if @progress.stage is :looking_again { advance(:caught_up) }
}

// The office has now been told, so its next save is for the orders as they're shown.
fn catch_up(shown: [ShownOrder]) {
  var kept = Map<Text, Entry>()
  for order in shown {
    if order.is_cancelled { continue }
    cut = @progress.cuts.get(order.id.order) else continue
    if cut.order.terms != order.terms { @progress.changed_orders.add(order.id.order) }
    kept[order.id.order] = Entry { ..cut, order: as_seen(order) }
  }

  @progress.cuts = kept
}

// A cancelled order has no field in which to mend its entry. One that reads is left for the server
// to refuse, so that the office is told.
fn drop_unmendable(shown: [ShownOrder]) {
  for order in shown {
    if order.is_cancelled
        and @progress.cuts.get(order.id.order) is some(cut)
        and cut.left.value() is none {
      _ = @progress.cuts.swap_remove(order.id.order)
    }
  }
}
