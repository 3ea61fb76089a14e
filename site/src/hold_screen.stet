// What's in a trip's hold.
import icons { Icon }
import ../../src/account
import ../../src/hold { ShownLot }
import ../../src/trips
import ./layout { Shell }
import ./lot_card { LotCard }
import ./species_form { AddSpeciesDialog }
import ./trip_header { TripHeader }

view HoldScreen(id: Text) at "/trips/{id}" in Shell {
  live trip = await Server.trips.one(id)
  live lots = await Server.hold.lots(id)
  live is_office = await Server.account.is_office()
  live may_manage = @is_office and @trip.fixed_at is none
  var is_adding = false

  <TripHeader trip={@trip} section={:hold} is_office={@is_office}/>
  if @lots.is_empty() {
    <p class="empty">"No species are listed for this trip yet."</p>
  }
  <div class="lots">
    for lot in @lots {
      <LotCard lot={lot}>
        if @may_manage and lot.is_unused { <RemoveButton trip_id={id} lot={lot}/> }
      </LotCard>
    }
  </div>
  if @may_manage {
    <div class="row">
      <button on.click={@is_adding = true}><Icon name={icons.plus}/>"Add a species"</button>
    </div>
  }
  if @is_adding {
    <AddSpeciesDialog trip_id={id} on.close={@is_adding = false}/>
  }
}

view RemoveButton(trip_id: Text, lot: ShownLot) {
  <button
    class="ghost"
    aria-label="Remove {lot.name}"
    on.click={await Server.hold.remove_species(trip_id, lot.id)}
  >
    "Remove"
  </button>
}
