// Plays generated sales through the real server, and compares all that it shows with the slow model
// in model.tests. This covers the code that takes the proved answers to the screens and the quay.
import server/scenarios { kill, start }
import ./main { play }
import ./model { Few, LotAt, Step }
import ./helpers/market { Market, Opening }

test "the server accepts just what the model can fill, shows what it does, and lands that" (
  openings: [Opening; 4],
  steps: [Step; 10],
) with scenarios {
  set_time_limit(5m)
  play(() => {
    market = Market.open()
    var model = market.begin(openings)
    market.check(model)
    for step in steps[..] + [Step.land(0), Step.land(1)] {
      market.play(edit model, step)
      market.check(model)
    }

    kill()
    start([])
    market.check(model)
  })
}

// A sale's ten steps seldom correct one lot twice, so these follow each of its steps with one.
test "it accepts just the corrections that could take no order past its most" (
  opening: Opening,
  levels: [Few; 4],
  steps: [(Step, Few); 5],
) with scenarios {
  set_time_limit(5m)
  play(() => {
    market = Market.open()
    var model = market.begin([copy opening])
    at = LotAt { trip: 0, species: 0 }
    market.play(edit model, :price(at, levels))
    for (step, level) in steps {
      if step is not :land(_) { market.play(edit model, step.on(at)) }
      market.play(edit model, :weigh(at, level))
      market.check_lot(model, at)
      market.check_orders(model, at)
    }

    market.check(model)
  })
}
