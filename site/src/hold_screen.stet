// What's in a trip's hold. It's where a buyer orders, and where the office lists, prices and
// corrects the species.
import icons { Icon }
import ../../src/account
import ../../src/hold { ShownLot }
import ../../src/orders
import ../../src/trips
import ./layout { Shell }
import ./lot_card { BarKey, LotCard }
import ./order_form { NewOrderDialog }
import ./own_orders { OwnOrders }
import ./price_form { PricesDialog }
import ./species_form { AddSpeciesDialog }
import ./trip_header { TripHeader }
import ./weight_form { WeightDialog }

view HoldScreen(id: Text) at "/trips/{id}" in Shell {
  live trip = await Server.trips.one(id)
  live lots = await Server.hold.lots(id)
  live my_orders = await Server.orders.mine(id)
  live is_office = await Server.account.is_office()
  live is_on_sale = @trip.fixed_at is none
  var is_adding = false

  <TripHeader trip={@trip} section={:hold} is_office={@is_office}/>
  if @lots.is_empty() {
    <p class="empty">"No species are listed for this trip yet."</p>
  } else {
    <BarKey is_on_sale={@is_on_sale}/>
  }
  <div class="lots" class.with-orders={not @is_office}>
    for lot in @lots {
      own = @my_orders.filter(order => order.id.lot == lot.id)
      <LotCard lot={lot} is_on_sale={@is_on_sale}>
        view buttons() {
          if @is_on_sale and not @is_office { <OrderButton trip_id={id} lot={lot}/> }
          if @is_on_sale and @is_office { <PricesButton trip_id={id} lot={lot}/> }
          if @is_office {
            <WeightButton trip_id={id} lot={lot} is_on_sale={@is_on_sale}/>
          }
          if @is_on_sale and @is_office and lot.is_unused { <RemoveButton trip_id={id} lot={lot}/> }
        }
        if not @is_office {
          <OwnOrders lot={lot} own={own} is_on_sale={@is_on_sale}/>
        }
      </LotCard>
    }
  </div>
  if @is_on_sale and @is_office {
    <div class="row">
      <button on.click={@is_adding = true}><Icon name={icons.plus}/>"Add a species"</button>
    </div>
  }
  if @is_adding {
    <AddSpeciesDialog trip_id={id} on.close={@is_adding = false}/>
  }
}

view OrderButton(trip_id: Text, lot: ShownLot) {
  var is_ordering = false

  if lot.grades.any(grade => grade.unsold > 0) {
    <button class="primary" aria-label="Order {lot.name}" on.click={@is_ordering = true}>
      "Order"
    </button>
  } else if lot.grades.any(grade => grade.frozen > 0) {
    <span class="badge warning">"Sold out for now"</span>
  } else {
    <span class="badge">"None frozen yet"</span>
  }
  if @is_ordering {
    <NewOrderDialog trip_id={trip_id} lot={lot} on.close={@is_ordering = false}/>
  }
}

view PricesButton(trip_id: Text, lot: ShownLot) {
  var is_pricing = false

  <button aria-label="Set prices for {lot.name}" on.click={@is_pricing = true}>"Set prices"</button>
  if @is_pricing {
    <PricesDialog trip_id={trip_id} lot={lot} on.close={@is_pricing = false}/>
  }
}

// The form outlasts a colleague's landing, so that it can say why the correction is refused.
view WeightButton(trip_id: Text, lot: ShownLot, is_on_sale: Bool) {
  var is_correcting = false

  if is_on_sale {
    <button aria-label="Correct weight for {lot.name}" on.click={@is_correcting = true}>
      "Correct weight"
    </button>
  }
  if @is_correcting {
    <WeightDialog trip_id={trip_id} lot={lot} on.close={@is_correcting = false}/>
  }
}

view RemoveButton(trip_id: Text, lot: ShownLot) {
  <button
    class="ghost"
    aria-label="Remove {lot.name}"
    on.click={await Server.hold.remove_species(trip_id, lot.id)}
  >
    "Remove"
  </button>
}
