// Works out which villages have light, and what each span carries.
import ./island { Place, Span, span_count }
import ./resistance { Demand }
import ./routes { is_route }

// What each span carries toward its `to` end, in kW. A flow the other way is negative.
pub type Flows = [Int; span_count]

pub data Power { lit: Set<Place>, flows: Flows }

pub fn Power.load_kw(self, span: Span) -> Int { @flows[Int(span)].abs() }

// The power that arrives at a place, less the power that leaves it.
pub spec fn net_arriving(flows: Flows, place: Place) -> Int {
  Span.all.sum(span => if span.to == place { flows[Int(span)] } else { 0 })
    - Span.all.sum(span => if span.from == place { flows[Int(span)] } else { 0 })
}

pub fn solve(live: Set<Span>, demand: Demand) -> Power {
  // A place has light only if there's a path to a generator, and always if there is.
  claim every place in result.lit {
    any path: List<Span> { is_route(live, place, path) }
  }

  claim every place: Place, path: List<Span> {
    if is_route(live, place, path) { result.lit.has(place) }
  }

  // At every village, the power arriving matches the power used and leaving.
  claim every place: Place {
    if not place.is_generator {
      net_arriving(result.flows, place)
        == if result.lit.has(place) { demand[Int(place)] } else { 0 }
    }
  }

  // Nothing flows on a span that's off, or between dark villages.
  claim every span: Span {
    if not live.has(span) or not result.lit.has(span.from) { result.flows[Int(span)] == 0 }
  }

  found = routes.find(live)
  prove every place: Place, path: List<Span> {
    if is_route(live, place, path) { found.has(place) }
  } by {
    routes.misses_no_place(live, found, place, path)
  }

  lit = Set.of(found.keys())
  var flows = rounded_flows(live, lit, demand)

  // Rounding can leave a village a kW or two over or short. A generator makes up the difference.
  for at, place in Place.all {
    invariant is_idle_where_dead(flows, live, lit)
    invariant every done: Place {
      if Int(done) < at and lit.has(done) and not done.is_generator {
        net_arriving(flows, done) == demand[Int(done)]
      }
    }

    route = found.get(place) else continue
    deliver(edit flows, live, lit, place, route, Int(demand[at]) - kept_kw(flows, place))
  }

  prove every place: Place {
    if not lit.has(place) { net_arriving(flows, place) == 0 }
  } by {
    dark_place_gets_nothing(flows, live, lit, place)
  }

  Power { lit, flows }
}

fn rounded_flows(live: Set<Span>, lit: Set<Place>, demand: Demand) -> Flows {
  claim is_idle_where_dead(result, live, lit)

  drops = resistance.voltage_drops(live, lit, demand)
  var flows: Flows = [0; span_count]
  for span in Span.all {
    if live.has(span) and lit.has(span.from) { flows[Int(span)] = resistance.flow_kw(drops, span) }
  }

  flows
}

// Returns what a place takes from the grid, which is negative for a generator.
pub fn kept_kw(flows: Flows, place: Place) -> Int {
  claim result == net_arriving(flows, place)

  Span.all.sum(span => direction(span, place) * flows[Int(span)])
}

// Returns 1 if a positive flow on the span arrives at the place, and -1 if it leaves it.
fn direction(span: Span, place: Place) -> Int {
  if span.to == place { 1 } else if span.from == place { -1 } else { 0 }
}

// Sends more power to a place along its route. The villages on the way pass it all on.
fn deliver(
  edit flows: Flows,
  live: Set<Span>,
  lit: Set<Place>,
  place: Place,
  route: [Span],
  kw: Int,
) {
  proved require is_route(live, place, route), lit.has(place), spreads(live, lit)
  proved require is_idle_where_dead(flows, live, lit)
  claim terminates
  claim is_idle_where_dead(flows, live, lit)
  claim every village: Place {
    if not village.is_generator {
      net_arriving(flows, village)
        == net_arriving(old flows, village) + if village == place { kw } else { 0 }
    }
  }

  first = route.first() else return
  add_flow(edit flows, first, if first.to == place { kw } else { -kw })

  // allow(deep-input): a route visits each of the island's places at most once.
  deliver(edit flows, live, lit, first.other_end(place), route[1..], kw)
}

fn add_flow(edit flows: Flows, span: Span, kw: Int) {
  claim every other: Span {
    if other != span { flows[Int(other)] == (old flows)[Int(other)] }
  }

  claim every place: Place {
    net_arriving(flows, place)
      == net_arriving(old flows, place)
        + (if span.to == place { kw } else { 0 })
        - (if span.from == place { kw } else { 0 })
  }

  flows[Int(span)] += kw
}

// A live span has light at both ends or at neither.
spec fn spreads(live: Set<Span>, lit: Set<Place>) -> Bool {
  every span: Span {
    if live.has(span) { lit.has(span.from) == lit.has(span.to) }
  }
}

spec fn is_idle_where_dead(flows: Flows, live: Set<Span>, lit: Set<Place>) -> Bool {
  every span: Span {
    if not live.has(span) or not lit.has(span.from) { flows[Int(span)] == 0 }
  }
}

proof fn dark_place_gets_nothing(flows: Flows, live: Set<Span>, lit: Set<Place>, place: Place) {
  require spreads(live, lit), is_idle_where_dead(flows, live, lit), not lit.has(place)
  claim net_arriving(flows, place) == 0
}

// So the generators put out just what the villages use.
pub proof fn no_power_is_lost(flows: Flows) {
  claim Place.all.sum(place => net_arriving(flows, place)) == 0
}
