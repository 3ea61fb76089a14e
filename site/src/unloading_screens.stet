// The office's screen of every unloading list, where it fixes the allocation, and a buyer's of
// their own.
import calls
import icons { Icon }
import widgets/dialog
import ../../src/account
import ../../src/landing
import ../../src/people
import ../../src/trips { ShownTrip }
import ../../src/unloading { Plan }
import ./buyers { Buyer, Directory }
import ./layout { Shell }
import ./trip_header { TripHeader }
import ./unloading_sheet { BuyersList, SheetButtons, Total, UnloadingSheet }
import ./wording { cartons_text }

// `buyer` is the id of the only buyer to show, or else is empty.
view UnloadingScreen(id: Text, edit buyer: Text = "") at "/trips/{id}/unloading" in Shell {
  live trip = await Server.trips.one(id)
  live plan = await Server.unloading.plan(id)
  live everyone = await Server.people.list()
  live directory = Directory(@everyone)
  live lists = @plan.lists.map(it => BuyersList {
    id: it.buyer_id,
    buyer: @directory.buyer(it.buyer_id, it.buyer),
    lines: it.lines,
  })

  live has_references = @lists.any(list => list.has_references())
  live has_prices = @lists.any(list => list.has_prices())
  live chosen = @lists.first_where(list => list.id == @buyer)
  live shown = @lists.filter(list => @buyer.is_empty() or list.id == @buyer)

  <TripHeader trip={@trip} section={:unloading} is_office/>
  if @trip.fixed_at is none { <FixPanel plan={@plan}/> }
  if @plan.lists.is_empty() and @buyer.is_empty() {
    <p class="empty">"There's nothing to unload for any buyer."</p>
  } else {
    <div class="row sheet-tools">
      <select aria-label="Buyer" value={edit @buyer}>
        <option value="">"Every buyer"</option>
        for list in @lists { <option value={list.id}>{list.buyer.label()}</option> }
        if @shown.is_empty() { <option value={@buyer}>"A buyer with no list"</option> }
      </select>
      if not @shown.is_empty() {
        <SheetButtons trip={@trip} lists={@shown} only_for={@chosen?.buyer}/>
      }
      if @has_prices {
        <Total label="The trip's total" lines={@lists.flat_map(list => list.lines)}/>
      }
    </div>
    if @shown.is_empty() {
      <p class="empty">"That buyer has nothing to collect from this trip."</p>
    }
  }
  for list in @shown {
    <UnloadingSheet
      trip={@trip}
      buyer={list.buyer}
      lines={list.lines}
      shows_references={@has_references}
      shows_prices={@has_prices}
    />
  }
  if @buyer.is_empty() and not @plan.unsold.is_empty() {
    <UnloadingSheet
      trip={@trip}
      buyer={none}
      lines={@plan.unsold}
      shows_references={@has_references}
      shows_prices={@has_prices}
    />
  }
}

view FixPanel(plan: Plan) {
  live decision = calls.deciding_on(plan.stamp)
  live sold = plan.lists.sum(list => list.lines.sum(line => line.cartons))
  live unsold = plan.unsold.sum(line => line.cartons)
  live summary = "{cartons_text(@sold)} for {plan.lists.size.with_noun("buyer", "buyers")}, and {cartons_text(@unsold)} unsold."

  <div class="card row fix-panel">
    <hgroup>
      <h2>{@summary}</h2>
      <p>
        "These lists are drafts. Once the vessel is in and its last report is entered, fix them."
      </p>
    </hgroup>
    <button
      class="primary end"
      on.click={
        is_sure = await dialog.confirm(
          "Fix the allocation?",
          detail: "{@summary} This ends the sale. No order, grade or report can change afterward, and it can't be undone.",
          accept: "Fix it for good",
          decline: "Not yet",
        )

        if is_sure { await Server.landing.fix(@decision.seen) }
      }
    >
      <Icon name={icons.lock}/>
      "Fix the allocation"
    </button>
  </div>
}

view OwnListScreen(id: Text) at "/trips/{id}/list" in Shell {
  live trip = await Server.trips.one(id)
  live own = await Server.unloading.mine(id)
  live email = await Server.account.my_email()

  <TripHeader trip={@trip} section={:list} is_office={false}/>
  if @own is some(it) {
    list = BuyersList {
      id: it.buyer_id,
      buyer: Buyer { name: it.buyer, email: @email },
      lines: it.lines,
    }
    <div class="row sheet-tools">
      <SheetButtons trip={@trip} lists={[list]} only_for={list.buyer}/>
    </div>
    <UnloadingSheet
      trip={@trip}
      buyer={list.buyer}
      lines={list.lines}
      shows_references={list.has_references()}
      shows_prices={list.has_prices()}
    />
  } else {
    <p class="empty">"You have nothing to collect from this trip."</p>
  }
}
