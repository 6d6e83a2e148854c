import ./island { place_count }
import ./model

fn demand_at(place: Place, kw: u16) -> Demand {
  var demand: Demand = [0; place_count]
  demand[Int(place)] = kw
  demand
}

test "two paths share a load by their resistance, and one takes it all when the other is off" {
  // Kelpie is 2 from the Port, and 4 + 4 + 2 from the Tarn.
  demand = demand_at(:kelpie, 600)
  both = solve(Set.of([Span.kp, :kl, :il, :it]), demand)
  expect both.load_kw(:kp) == 500 and both.load_kw(:it) == 100

  one = solve(Set.of([Span.kl, :il, :it]), demand)
  expect one.load_kw(:kp) == 0 and one.load_kw(:it) == 600
}

test "a village that's cut off is dark, and draws nothing" {
  power = solve(Set.of([Span.ab, :ae, :gp]), demand_at(:aldwick, 300))
  expect power.lit == Set.of([Place.port, :tarn, :gannet])
  expect power.flows.all(flow => flow == 0)
}

test "the flows are those of a slow model, within rounding" (off: List<Span>, demand: Demand) {
  live = Span.all.filter(span => not off.has(span))
  power = solve(Set.of(live), demand)
  expect power.lit == model.lit(live)

  // Rounding may send up to half a kW around each of the grid's six loops.
  for at, exact in model.flows(live, demand) {
    expect (F64(power.flows[Int(live[at])]) - exact).abs() <= 3.0
  }
}
