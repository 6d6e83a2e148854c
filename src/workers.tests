import server/scenarios { wait }
import ./helpers { give, join_as, pass, running_game }
import ./scene { receive, send, with_server }

test "README.md's first job works, even with 10 seconds before each line" with scenarios {
  with_server(() => {
    pause = each(0s, 5s, 10s)
    for (line, answer) in [
      ("ann", "ann joins the crew."),
      ("role worker", "ann is now a worker aboard Kestrel."),
      ("start", "ann starts day 1."),
      ("fly KP", "Kestrel is hovering at KP"),
      ("whatif KP", "With KP off, at the present wear:"),
      ("off KP", "ann switches KP OFF."),
      ("mend", "ann has finished mending KP."),
      ("detach", "KP is clear of workers, and still off."),
      ("on KP", "ann switches KP ON."),
      ("fly Port", "Kestrel is on the ground at Port"),
    ] {
      wait(pause)
      var heard = send("ann", "{line}\n")
      for _ in 0..40 {
        if not heard.contains(answer) { heard += receive("ann") }
      }

      expect heard.contains(answer) and not heard.contains("TRIPPED")
    }
  })
}

test "a span is mended, and comes back on only when the worker is off it" {
  var game = job_under_way()

  // KP has 60% of wear, and gains one more from its salt. Meanwhile, a worn IL takes its load.
  expect pass(edit game, 16)
    == ["IL is OVERLOADED. At 101% load, it trips in 100 min.", "wen has finished mending KP."]
  expect give(edit game, "di", :switch_on(:kp)) fails :locked_out(["wen"])
  (name, order) = each(("wen", Order.detach), ("pia", Order.hoist))
  expect give(edit game, name, order)[0] == "wen is winched aboard Kestrel."
  expect give(edit game, "wen", :detach) fails :not_attached
  expect give(edit game, "pia", :hoist) fails :nobody_below
  _ = give(edit game, "di", :switch_on(:kp))
  expect game.shift.line(:kp).limit_kw() == Span.kp.rating_kw
}

test "a worker who's left behind works on slowly, until another helicopter comes" {
  var game = job_under_way()
  _ = give(edit game, "pia", :fly(:place(:port)))
  wear = game.shift.line(:kp).wear
  _ = pass(edit game, 5)
  expect game.shift.line(:kp).wear == wear - 10
  expect give(edit game, "wen", :detach) fails :nobody_overhead
  expect give(edit game, "wen", :take_post(:watcher)) fails :still_attached

  join_as(edit game, "oz", :pilot(:osprey))
  _ = give(edit game, "oz", :fly(:span(:kp)))
  _ = pass(edit game, 2)
  _ = give(edit game, "wen", :detach)
  expect game.post("wen") == :worker(:osprey)
  expect give(edit game, "wen", :take_post(:watcher)) fails :not_at_port
  expect give(edit game, "di", :take_post(:worker(:osprey))) fails :in_the_air
}

test "a worker who's left behind can still change jobs" {
  var game = job_under_way()
  _ = give(edit game, "pia", :fly(:place(:port)))
  _ = give(edit game, "wen", :work(:washing))
  expect pass(edit game, 8).has("wen has finished washing KP.")
}

test "a worker who leaves the game climbs down, and the span stays off" {
  var game = job_under_way(), news = News()
  game.leave(edit news, "wen")
  expect news[0] == "wen climbs down from KP." and not game.shift.line(:kp).is_on
  _ = give(edit game, "di", :switch_on(:kp))
}

test "a worker who's on a span at nightfall starts the next day at the Port" {
  var game = job_under_way()
  _ = pass(edit game, day.last_minute)
  expect game.day_number == 2 and game.span_of("wen") is none
  expect game.helicopter(:kestrel).status == :landed(:port)
}

test "the winch works in 30 kt, and lowers nobody in 31" {
  var game = running_game([("wen", :worker(:kestrel))])
  while game.shift.wind().knots < 29 { _ = pass(edit game, 1) }
  _ = give(edit game, "wen", :fly(:span(:kp)))
  _ = give(edit game, "wen", :switch_off(:kp))
  while game.shift.wind().knots < 30 { _ = pass(edit game, 1) }
  _ = give(edit game, "wen", :work(:waiting))
  _ = give(edit game, "wen", :detach)
  while game.shift.wind().knots < 31 { _ = pass(edit game, 1) }
  expect give(edit game, "wen", :work(:waiting)) fails :too_windy(31, 30)
}

test "a storm strands a worker, and the span stays locked out" {
  var game = job_under_way()
  _ = give(edit game, "pia", :fly(:place(:port)))
  while game.shift.wind().knots <= 30 { _ = pass(edit game, 1) }
  _ = give(edit game, "pia", :fly(:span(:kp)))
  _ = pass(edit game, 2)
  expect give(edit game, "wen", :detach) fails :too_windy(31, 30)
  expect give(edit game, "pia", :hoist) fails :too_windy(31, 30)
  expect give(edit game, "di", :switch_on(:kp)) fails :locked_out(["wen"])
}

// Wen and Will are both on KP, and Kestrel and Osprey, which brought them, are overhead.
fn two_on_a_span() -> Game {
  var game = job_under_way()
  join_as(edit game, "will", :worker(:osprey))
  _ = give(edit game, "will", :fly(:span(:kp)))
  _ = pass(edit game, 2)
  _ = give(edit game, "will", :work(:washing))
  game
}

test "a span is called clear only when its last worker has left, each by their own helicopter" {
  var game = two_on_a_span()
  expect give(edit game, "will", :detach) == ["will is winched aboard Osprey."]
  expect give(edit game, "di", :switch_on(:kp)) fails :locked_out(["wen"])
  expect give(edit game, "wen", :detach)
    == ["wen is winched aboard Kestrel.", "KP is clear of workers, and still off."]
}

test "a hoist lifts everyone off the span" {
  var game = two_on_a_span()
  expect give(edit game, "pia", :hoist) == [
    "wen is winched aboard Kestrel.",
    "will is winched aboard Kestrel.",
    "KP is clear of workers, and still off.",
  ]
  expect game.holders(:worker(:kestrel)) == ["wen", "will"]
}
