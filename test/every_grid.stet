// Checks that load divides by resistance for all 262,144 ways to set the switches, at the evening
// peak. That also shows that none of them makes the solver panic, which would stop the clock.
import /src/day
import /src/island { Place, Span, place_count, span_count }
import /src/power
import /src/resistance { Demand }

// The solver's voltages are only a proposal. A lit grid has just one set of them in which the
// generators agree and every village draws its load, so any that pass these checks are right.
fn check(live: Set<Span>, demand: Demand) {
  flowing = power.solve(live, demand)
  drops = resistance.voltage_drops(live, flowing.lit, demand)
  var drawn = [0.0; place_count]
  for span in live {
    (from, to) = (Int(span.from), Int(span.to))
    exact = (drops[to] - drops[from]) / F64(span.resistance)
    drawn[to] += exact
    drawn[from] -= exact

    // Rounding may send up to half a kW around each of the grid's six loops.
    is_near = (F64(flowing.flows[Int(span)]) - exact).abs() <= 3.0
    if not is_near {
      panic("{span.code()} carries the wrong load, with {live.keys()} on")
    }
  }

  for at, place in Place.all {
    used = if flowing.lit.has(place) { F64(demand[at]) } else { 0.0 }
    error = if place.is_generator { drops[at] } else { drawn[at] - used }
    is_exact = error.abs() < 0.000_001
    if not is_exact {
      panic("{place.title} has the wrong voltage, with {live.keys()} on")
    }
  }
}

fn main() {
  demand = day.demand(day.peak_minute)
  for switches in 0..(1 << span_count) {
    check(Set.of(Span.all.filter(span => ((switches >> Int(span)) & 1) == 1)), demand)
  }
}
