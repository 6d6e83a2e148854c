// A slow, plain model of the grid, for tests to compare against. It shares only the map with the
// game, so that one slip can't change both.
import ./island { Place, Span, place_count }
import ./resistance { Demand }

// Light spreads from the generators, a span at a time.
pub fn lit(live: [Span]) -> Set<Place> {
  var reached = Set.of([Place.port, :tarn])
  for _ in Place.all {
    for span in live {
      if reached.has(span.from) or reached.has(span.to) { reached.extend([span.from, span.to]) }
    }
  }

  reached
}

// Each village in turn sets its voltage to draw what it needs, until all settle.
pub fn flows(live: [Span], demand: Demand) -> List<F64> {
  var volts = [0.0; place_count]
  villages = lit(live).keys().filter(place => not place.is_generator)
  for _ in 0..4000 {
    for village in villages {
      var pull = -F64(demand[Int(village)]), weight = 0.0
      for span in live {
        if span.from != village and span.to != village { continue }
        neighbor = if span.from == village { span.to } else { span.from }
        pull += volts[Int(neighbor)] / F64(span.resistance)
        weight += 1.0 / F64(span.resistance)
      }

      volts[Int(village)] = pull / weight
    }
  }

  live.map(span => (volts[Int(span.from)] - volts[Int(span.to)]) / F64(span.resistance))
}
