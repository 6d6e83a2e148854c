const calm = Wind { knots: 0, from: :west }

fn Helicopter.pass_until(edit self, wanted: Event, wind: Wind) -> Int {
  for minutes in 1..200 {
    if @pass_minute(wind).has(wanted) { return minutes }
  }

  panic("{wanted} never happened")
}

// Lantern is 12 km east of the Port.
expect Helicopter().minutes_to(:place(:lantern), calm) == 6
expect Helicopter().minutes_to(:place(:lantern), Wind { knots: 40, from: :west }) == 4
expect Helicopter().minutes_to(:place(:lantern), Wind { knots: 40, from: :east }) == 15

test "a full tank reaches any span in any wind, when it said it would" (span: Span, wind: Wind) {
  var craft = Helicopter()
  craft.fly(:span(span), wind)
  promised = craft.minutes_to(:span(span), wind)
  expect craft.pass_until(:arrived, wind) == promised
  expect craft.status == :hovering(span) and craft.fuel == tank_liters - 5 * promised
  expect craft.fly(:span(span), wind) fails :already_there
}

test "a pilot who turns back at the fuel warning gets home" {
  span = each(Span.all)
  wind = Wind { knots: each(0..=50), from: each(day.Quarter.all) }
  var craft = Helicopter()
  craft.fly(:span(span), wind)
  _ = craft.pass_until(:low_fuel, wind)
  craft.fly(:place(:port), wind)
  _ = craft.pass_until(:refueled, wind)
  expect craft.status == :landed(:port) and craft.fuel == tank_liters
}

test "the warning says whether the fuel will last to the Port, to the liter" {
  var craft = Helicopter {
    status: :landed(:lantern),
    position: point_of(:lantern),
    fuel: each(6..=70),
  }

  craft.fly(:place(:port), calm)
  warnings = craft.pass_minute(calm)
  for _ in 1..6 { _ = craft.pass_minute(calm) }
  expect warnings == if craft.status == :landed(:port) { [:low_fuel] } else { [:too_little_fuel] }
}

// Flies until it's on the ground, in each of these winds by turns. At a warning it makes for the
// Port, unless it's already on its way. Returns all that happened.
fn Helicopter.heed_warnings(edit self, winds: [Wind]) -> List<Event> {
  var heard = List<Event>(), minute = 0
  while @is_airborne() {
    wind = winds[minute % winds.size]
    events = @pass_minute(wind)
    is_warned = events.has(:low_fuel) or events.has(:too_little_fuel)
    if is_warned and @status is not :flying(:place(:port), _) { @fly(:place(:port), wind) }
    heard += events
    minute += 1
  }

  heard
}

test "a fuel warning comes true, on any course and however the wind changes" (
  start: Destination,
  job: Span,
  at_takeoff: Wind,
  later: List<Wind>,
) {
  goal = each(Destination.place(:port), Destination.span(job))
  for fuel in 6..=tank_liters {  // With less, it's down before there's a minute to warn in.
    var craft = Helicopter { status: :in_field, position: start.point(), fuel }
    craft.fly(goal, at_takeoff)
    heard = craft.heed_warnings(later + [at_takeoff])
    is_home = craft.status == :landed(:port)
    expect heard.has(:too_little_fuel) != is_home
    expect is_home or not heard.has(:low_fuel)
  }
}

test "a pilot who ignores the warning is forced down, and waits for the truck" {
  var craft = Helicopter()
  craft.fly(:span(:kp), calm)
  expect craft.pass_until(:arrived, calm) == 2
  expect craft.pass_until(:forced_down, Wind { knots: 20, from: :west }) == 49
  expect craft.fly(:place(:port), calm) fails :no_fuel(40)
  expect craft.pass_until(:refueled, calm) == 40
  expect craft.describe(calm) == "in a field, with 250 L"
  craft.fly(:place(:port), calm)
}

test "waiting in a village neither costs fuel nor adds any" {
  var craft = Helicopter()
  craft.fly(:place(:kelpie), calm)
  for _ in 0..20 { _ = craft.pass_minute(calm) }
  expect craft.describe(calm) == "on the ground at Kelpie, with 485 L"
}

test "rounding along the way doesn't make a flight late" {
  gale = Wind { knots: 49, from: :north }
  var craft = Helicopter()
  craft.fly(:span(:hi), gale)
  expect craft.describe(gale) == "flying to HI, 8 min away, with 500 L"
  expect craft.pass_until(:arrived, gale) == 8
}

test "hovering burns fuel by the wind at that span" {
  (span, liters) = each((Span.bt, 8), (Span.kp, 10), (Span.it, 11))
  var craft = Helicopter { status: :hovering(span) }
  _ = craft.pass_minute(Wind { knots: 20, from: :west })
  expect craft.fuel == tank_liters - liters
}
