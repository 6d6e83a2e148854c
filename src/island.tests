expect Place.all.count(place => not place.is_generator) == 12
expect Place.all.map(place => place.title).is_sorted()

test "a place is found by its name or its initial" {
  place = each(Place.all)
  expect find_place(place.title.lower_ascii()) == place
  expect find_place(place.name[..1]) == place
}

test "a span is found by its ends, which are neighbors on the map" {
  span = each(Span.all)
  expect find_span("{span.from.name[..1]}{span.to.name[..1]}") == span
  expect find_span("{span.to.name[..1]}{span.from.name[..1]}") == span
  expect (span.from.column - span.to.column).abs() + (span.from.row - span.to.row).abs() == 1
}

expect find_place(each("", "z", "portly")) is none
expect find_span(each("", "a", "al", "abc")) is none
