import server/scenarios
import ./helpers { give, pass, pass_until, running_game }
import ./scene { receive, send, sign_on, wait_until, with_server }

test "a pilot who takes off with too little fuel isn't told that it's enough" {
  var game = running_game([("pia", :pilot(:kestrel))])
  _ = give(edit game, "pia", :fly(:span(:bc)))
  var heard = News()
  while game.helicopter(:kestrel).fuel > 40 { heard += pass(edit game, 1) }
  expect heard.has("Kestrel is LOW ON FUEL, with just enough to reach the Port.")

  // She lands at Corrie instead, and tries for the Port from there.
  _ = give(edit game, "pia", :fly(:place(:corrie)))
  expect pass(edit game, 2).last()?.starts_with("Kestrel is on the ground at Corrie") == true
  _ = give(edit game, "pia", :fly(:place(:port)))
  expect pass(edit game, 10).filter(line => line.starts_with("Kestrel")) == [
    "Kestrel is LOW ON FUEL, with too little to reach the Port.",
    "Kestrel has RUN DRY, and glides into a field. A truck will take 40 min.",
  ]
}

// Pia sets out in this minute, hovers at AB until she has this much fuel, and lands at Brindle.
// Returns what the radio says of her flight from there to the Port.
fn flight_home(minute: Int, liters: Int) -> News {
  var game = running_game([("pia", :pilot(:kestrel))])
  _ = pass(edit game, minute)
  _ = give(edit game, "pia", :fly(:span(:ab)))
  while game.helicopter(:kestrel).fuel > liters { _ = pass(edit game, 1) }
  _ = give(edit game, "pia", :fly(:place(:brindle)))
  while game.helicopter(:kestrel).is_airborne() { _ = pass(edit game, 1) }

  var heard = give(edit game, "pia", :fly(:place(:port)))
  while game.helicopter(:kestrel).is_airborne() { heard += pass(edit game, 1) }
  heard.filter(line => line.starts_with("Kestrel"))
}

test "a pilot who'll run dry on the way home isn't told that she has enough" {
  expect flight_home(minute: 210, liters: 80) == [
    "Kestrel is flying to Port, 15 min away, with 71 L.",
    "Kestrel is LOW ON FUEL, with too little to reach the Port.",
    "Kestrel has RUN DRY, and glides into a field. A truck will take 40 min.",
  ]
}

test "a pilot who'll get home isn't told that she has too little" {
  expect flight_home(minute: 30, liters: 70) == [
    "Kestrel is flying to Port, 11 min away, with 58 L.",
    "Kestrel is LOW ON FUEL, with just enough to reach the Port.",
    "Kestrel is on the ground at Port, with 3 L.",
  ]
}

test "a helicopter that has run dry waits for the truck, and can then fly home" with scenarios {
  with_server(() => {
    sign_on(["ann", "val"])
    _ = send("ann", "role pilot\nstart\nfly KP\n")
    wait_until("15:04")
    expect receive("ann").contains("[15:04] Kestrel has RUN DRY")
    expect send("ann", "fly Port\n")
      == "[15:04] ann is back.\nNo: the tank is dry, and the fuel truck is 40 min away.\n"
    wait_until("15:44")
    expect receive("ann").ends_with("[15:44] Kestrel is in a field, with 250 L.\n")

    var heard = send("ann", "fly Port\n")
    wait_until("15:50")
    heard += receive("ann")
    expect heard.lines().filter(line => line.contains("Kestrel")) == [
      "[15:44] Kestrel is flying to Port, 2 min away, with 250 L.",
      "[15:46] Kestrel is on the ground at Port, with 240 L.",
      "[15:49] Kestrel is on the ground at Port, with 500 L.",
    ]
  })
}

test "a helicopter that its crew has left goes home" {
  var game = running_game([("pia", :pilot(:osprey))])
  expect give(edit game, "pia", :fly(:span(:kp)))
    == ["Osprey is flying to KP, 2 min away, with 500 L."]
  expect pass(edit game, 2) == ["Osprey is hovering at KP in 14 kt, with 490 L."]
  _ = give(edit game, "pia", :take_post(:watcher))
  expect pass(edit game, 5).last() == "Osprey is on the ground at Port, with 500 L."
}

test "a helicopter that goes home by itself lands when the radio said it would" {
  (span, time, announcement, landing) = each(
    (
      Span.kp,
      "14:02",
      "[14:03] Kestrel is flying to Port, 1 min away, with 485 L.",
      "[14:04] Kestrel is on the ground at Port, with 480 L.",
    ),
    (
      Span.cf,
      "14:10",
      "[14:11] Kestrel is flying to Port, 13 min away, with 445 L.",
      "[14:24] Kestrel is on the ground at Port, with 380 L.",
    ),
  )
  var game = running_game([("ann", :pilot(:kestrel))])
  _ = give(edit game, "ann", :fly(:span(span)))
  _ = pass_until(edit game, time)
  _ = give(edit game, "ann", :take_post(:watcher))
  expect pass_until(edit game, "14:30")[..2] == [announcement, landing]
}

test "a helicopter that goes home by itself is announced before its fuel warning" {
  var game = running_game([("ann", :pilot(:kestrel))])
  _ = pass_until(edit game, "14:21")
  _ = give(edit game, "ann", :fly(:span(:cf)))
  _ = pass_until(edit game, "15:14")
  _ = give(edit game, "ann", :take_post(:watcher))
  expect pass(edit game, 1) == [
    "Kestrel is flying to Port, 13 min away, with 101 L.",
    "Kestrel is LOW ON FUEL, with just enough to reach the Port.",
  ]
}
