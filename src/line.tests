test "a span stays locked out until its last worker has left" {
  var line = Line(:ab, 0, 0)
  expect line.attach("ann", :waiting) fails :span_is_live
  line.switch_off()
  line.attach("ann", :waiting)
  line.attach("bo", :mending)
  expect line.switch_on() fails :locked_out(["ann", "bo"])
  line.detach("ann")
  expect line.work(has_help: false) == [("bo", :mending)]
  expect line.switch_on() fails :locked_out(["bo"])
  line.detach("bo")
  line.switch_on()
  expect line.is_on
}

test "a worn span carries less, and stays cool right up to its limit" {
  var line = Line(:ab, 50, 0)
  expect line.limit_kw() == 600
  expect line.carry(600) is none and line.heat == 0 and line.minutes_to_trip(600) is none
  expect line.carry(601) is none and line.heat == 1
  expect line.carry(0) is none and line.heat == 0
}

test "an overloaded span trips just when it was forecast to" {
  var line = Line(:ab, 0, 0)
  load_kw = each(801, 900, 1250, 9000)
  minutes = line.minutes_to_trip(load_kw) else panic("it's overloaded")
  for _ in 1..minutes { expect line.carry(load_kw) is none }
  expect line.carry(load_kw) == :tripped
  expect not line.is_on and line.wear == 10
}

test "a span snaps once, and can't be switched on until it's half mended" {
  var line = Line(:ab, 95, 0)
  expect line.damage(20) == :snapped
  expect line.damage(20) is none
  for minutes in [24, 1] {
    expect line.switch_on() fails :snapped
    line.attach("ann", :mending)
    for _ in 0..minutes { _ = line.work(has_help: false) }
    line.detach("ann")
  }

  line.switch_on()
}

fn wear_in_an_hour(salt: Percent, knots: Int) -> Int {
  var line = Line(:bt, 0, salt)
  for minute in 0..60 { _ = line.weather(minute, knots) }
  line.wear
}

expect wear_in_an_hour(salt: 0, knots: 25) == 0
expect wear_in_an_hour(salt: 90, knots: 0) == 6
expect wear_in_an_hour(salt: 0, knots: 45) == 10

test "work goes faster with more hands, and with a helicopter overhead" {
  var line = Line(:ab, 50, 25)
  line.switch_off()
  line.attach("ann", :mending)
  line.attach("bo", :mending)
  line.attach("cy", :washing)
  expect line.work(has_help: false).is_empty() and line.wear == 46 and line.salt == 15
  expect line.work(has_help: true) == [("cy", :washing)] and line.wear == 38
}
