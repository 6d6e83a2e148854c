// A slow, plain model of the grid, for tests to compare against. It shares only the map with the
// game, so that one slip can't change both.
import ./island { Place, Span, place_count }
import ./resistance { Demand }

// Light spreads from the generators, a span at a time.
pub fn lit(live: [Span]) -> Set<Place> {
  var reached = Set.of([Place.port, :tarn])
  for _ in Place.all {
    for span in live {
      if reached.has(span.from) or reached.has(span.to) { reached.extend([span.from, span.to]) }
    }
  }

  reached
}

// Each village in turn sets its voltage to draw what it needs, until all settle.
pub fn flows(live: [Span], demand: Demand) -> List<F64> {
  var volts = [0.0; place_count]
  villages = lit(live).keys().filter(place => not place.is_generator)
  for _ in 0..4000 {
    for village in villages {
      var pull = -F64(demand[Int(village)]), weight = 0.0
      for span in live {
        if span.from != village and span.to != village { continue }
        neighbor = if span.from == village { span.to } else { span.from }
        pull += volts[Int(neighbor)] / F64(span.resistance)
        weight += 1.0 / F64(span.resistance)
      }

      volts[Int(village)] = pull / weight
    }
  }

  live.map(span => (volts[Int(span.from)] - volts[Int(span.to)]) / F64(span.resistance))
}

// The percentage of the peak that's wanted on each hour, from 14:00.
pub const hourly_demand = [45, 45, 50, 62, 85, 100, 95, 75, 55]

// Draws a straight line from one hour's value to the next, and drops any fraction of the change.
pub fn at_minute(hourly: [Int], minute: Int) -> Int {
  (hour, past) = (minute / 60, minute % 60)
  if past == 0 {
    hourly[hour]
  } else {
    hourly[hour] + (hourly[hour + 1] - hourly[hour]) * past / 60
  }
}

// A village that isn't in `shares` has full power.
pub fn demand_at(minute: Int, shares: Map<Place, Int>) -> Demand {
  var demand: Demand = [0; place_count]
  for at, place in Place.all {
    wanted = place.peak_kw * at_minute(hourly_demand, minute) / 100
    demand[at] = u16(wanted * (shares.get(place) else 100) / 100)
  }

  demand
}

// What each span of the island carries in that minute, to the nearest kW.
pub fn loads_kw(live: [Span], minute: Int, shares: Map<Place, Int>) -> List<Int> {
  var loads = List.filled(Span.all.size, 0)
  for at, exact in flows(live, demand_at(minute, shares)) {
    loads[Int(live[at])] = exact.abs().round().to_int() else panic("the model settles")
  }

  loads
}

pub fn limit_kw(span: Span, wear: Int) -> Int {
  span.rating_kw - (span.rating_kw * wear).ceil_div(200)
}
