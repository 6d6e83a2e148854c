// Finds which places are connected to a generator.
import ./island { Place, Span }

// Whether `path` leads from `place` to a generator, along spans that are all live.
pub spec fn is_route(live: Set<Span>, place: Place, path: [Span]) -> Bool {
  first = path.first() else return place.is_generator
  live.has(first)
    and ((first.from == place and is_route(live, first.to, path[1..]))
      or (first.to == place and is_route(live, first.from, path[1..])))
}

// Returns a route to a generator for each place that has one.
pub fn find(live: Set<Span>) -> Map<Place, List<Span>> {
  claim every place, route in result { is_route(live, place, route) }
  claim is_complete(live, result)

  var routes = Map<Place, List<Span>>()
  for at, place in Place.all {
    invariant every done in Place.all[..at] {
      if done.is_generator { routes.has(done) }
    }

    if place.is_generator { routes[place] = [] }
  }

  loop {
    invariant every place, route in routes { is_route(live, place, route) }
    invariant every place: Place {
      if place.is_generator { routes.has(place) }
    }

    span = Span.all.first_where(
      each => live.has(each) and routes.has(each.from) != routes.has(each.to)
    ) else return routes
    near = if routes.has(span.from) { span.from } else { span.to }
    onward = routes.get(near) else panic("one end has a route")
    routes[span.other_end(near)] = [span] + onward
  }
}

// Every generator has a route, and no live span leads to a place that has none.
pub spec fn is_complete(live: Set<Span>, routes: Map<Place, List<Span>>) -> Bool {
  (every place: Place {
    if place.is_generator { routes.has(place) }
  })
    and every span: Span {
      if live.has(span) { routes.has(span.from) == routes.has(span.to) }
    }
}

pub proof fn misses_no_place(
  live: Set<Span>,
  routes: Map<Place, List<Span>>,
  place: Place,
  path: [Span],
) {
  require is_complete(live, routes), is_route(live, place, path)
  claim routes.has(place)

  if path.first() is some(first) {
    misses_no_place(live, routes, first.other_end(place), path[1..])
  }
}
