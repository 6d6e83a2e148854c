import server/scenarios { wait }
import ./helpers { blank_line, give, join_as, pass, running_game }
import ./scene {
  comings_and_goings, receive, reply_to, send, sign_on, start_day, wait_until, with_server,
}

// Lets that many minutes pass, and returns what the radio says of players who are away.
fn away_news(edit game: Game, minutes: Int) -> News {
  pass(edit game, minutes).filter(line => line.contains(" is away"))
}

test "a dispatcher or a pilot is away after 30 quiet minutes, and back at their next line" {
  var game = running_game([("ann", each(Post.dispatcher, :pilot(:petrel)))])
  for _ in 0..2 {
    expect away_news(edit game, 29) == [] and not game.is_away("ann")
    expect away_news(edit game, 1) == ["ann is away, so the crew may cover."]
      and game.is_away("ann")
    expect away_news(edit game, 100) == [] and game.is_away("ann")
    expect blank_line(edit game, "ann") == ["ann is back."] and not game.is_away("ann")
    expect blank_line(edit game, "ann") == []
  }
}

test "workers and watchers are never away, and start afresh in a seat" {
  var game = running_game([("wen", :worker(:kestrel)), ("val", :watcher)])
  name = each("wen", "val")
  expect away_news(edit game, 100) == [] and not game.is_away(name)
  expect give(edit game, name, :take_post(:dispatcher)) == ["{name} is now the dispatcher."]
  expect away_news(edit game, 29) == []
  expect away_news(edit game, 1) == ["{name} is away, so the crew may cover."]
}

test "players who go away in the same minute are each announced" {
  var game = running_game([("di", :dispatcher), ("pia", :pilot(:osprey))])
  expect away_news(edit game, 30)
    == ["di is away, so the crew may cover.", "pia is away, so the crew may cover."]
}

test "a player who's away at nightfall is still away the next day, and it isn't said again" {
  var game = running_game([("wen", :worker(:kestrel)), ("di", :dispatcher)])
  _ = pass(edit game, day.last_minute - 30)
  _ = blank_line(edit game, "di")
  expect away_news(edit game, 30) == ["di is away, so the crew may cover."]
  expect away_news(edit game, 100) == [] and game.day_number == 2 and game.is_away("di")
  _ = give(edit game, "wen", :start)
  expect away_news(edit game, 100) == [] and game.is_away("di")
}

test "the count stops between days, and goes on the next day" with scenarios {
  with_server(() => {
    start_day([("ann", "dispatcher"), ("bo", "worker")])
    for _ in 0..3 { wait(5m) }
    wait_until("21:50")
    _ = send("ann", "\n")
    expect comings_and_goings("bo").last() == "[21:50] ann is back."
    wait_until("waiting to start")
    wait(200s)
    expect send("bo", "start\n").lines().all(line => not line.contains("away"))
    wait_until("14:21")
    expect comings_and_goings("bo") == ["[14:20] ann is away, so the crew may cover."]
  })
}

test "everyone is told once that a player is away, and the views show it" with scenarios {
  with_server(() => {
    (role, title) = each(("dispatcher", "Dispatcher"), ("pilot", "Pilot"))
    start_day([("ann", role), ("bo", "worker")])
    wait_until("14:29")
    expect send("val", "crew\nboard\n").count("{title}: ann.") == 2
    wait_until("14:30")
    expect send("val", "crew\nboard\n").count("{title}: ann (away).") == 2
    wait_until("15:40")
    expect comings_and_goings("bo") == ["[14:30] ann is away, so the crew may cover."]
    expect comings_and_goings("ann")
      == ["[14:30] ann is away, so the crew may cover.", "[15:40] ann is back."]
    expect send("val", "crew\nboard\n").count("{title}: ann.") == 2
  })
}

test "a player's own lines put off being away, and nobody else's do" with scenarios {
  with_server(() => {
    start_day([("ann", "dispatcher"), ("bo", "worker")])
    for (time, line) in [("14:20", ""), ("14:45", "xyzzy"), ("15:10", "on KP")] {
      wait_until(time)
      _ = send("ann", "{line}\n")
    }

    wait_until("15:39")
    expect not send("bo", "say ann?\noff KP\nrole dispatcher\nfly KP\n").contains("ann is away")
    expect not send("other", "ann\n").contains("joins")
    wait_until("15:41")
    expect comings_and_goings("bo") == ["[15:40] ann is away, so the crew may cover."]
  })
}

test "any line brings a player back before it's handled, and starts their count again"
    with scenarios {
  with_server(() => {
    (line, reply) = each(
      ("", ""),
      (" \r", ""),
      ("xyzzy", "Say again? Type help for the commands.\n"),
      ("say a\tb", "Send plain UTF-8 text.\n"),
      ("a".repeat(600), "That line is too long.\n"),
      ("on KP", "No: that span is already on.\n"),
      ("role dispatcher", "No: ann has that seat.\n"),
      ("say hi", "<ann> hi\n"),
      ("off KL", "[14:31] ann switches KL OFF.\n"),
    )
    start_day([("ann", "dispatcher"), ("bo", "worker")])
    wait_until("14:31")
    _ = receive("ann")
    expect send("ann", "{line}\n") == "[14:31] ann is back.\n{reply}"
    wait_until("15:02")
    expect comings_and_goings("bo") == [
      "[14:30] ann is away, so the crew may cover.",
      "[14:31] ann is back.",
      "[15:01] ann is away, so the crew may cover.",
    ]
  })
}

test "a line doesn't count until it ends" with scenarios {
  with_server(() => {
    start_day([("ann", "dispatcher"), ("bo", "worker")])
    wait_until("14:10")
    _ = send("ann", "a".repeat(each(5, 600)))
    wait_until("14:35")
    _ = send("ann", "\n")
    expect comings_and_goings("bo")
      == ["[14:30] ann is away, so the crew may cover.", "[14:35] ann is back."]
  })
}

test "any pilot or worker switches for a dispatcher who's away, and what they did stands" {
  var game =
    running_game([("di", :dispatcher), ("bo", each(Post.pilot(:osprey), :worker(:petrel)))])
  _ = pass(edit game, 29)
  expect give(edit game, "bo", :switch_off(:kl)) fails :not_your_job("di")
  _ = pass(edit game, 1)
  expect give(edit game, "bo", :switch_off(:kl)) == ["bo switches KL OFF."]
  expect give(edit game, "bo", :switch_off(:ab)) == ["bo switches AB OFF."]
  expect give(edit game, "bo", :switch_on(:ab)) == ["bo switches AB ON."]
  expect blank_line(edit game, "di") == ["di is back."] and not game.shift.line(:kl).is_on
  expect give(edit game, "bo", :switch_on(:kl)) fails :not_your_job("di")
}

test "a worker switches for a dispatcher who's away, and a watcher doesn't" with scenarios {
  with_server(() => {
    start_day([("ann", "dispatcher"), ("bo", "worker")])
    wait_until("14:29")
    expect reply_to("bo", "off KP") == "No: that's ann's job, so ask them."
    wait_until("14:30")
    expect send("bo", "off KP\n")
      .starts_with("[14:30] ann is away, so the crew may cover.\n[14:30] bo switches KP OFF.\n")
    expect reply_to("val", "off KL") == "No: you're only watching, so take a role first."
  })
}

test "a lockout holds against whoever covers, and the dispatcher who comes back" with scenarios {
  with_server(() => {
    locked_out = "No: that span is locked out, with bo attached."
    start_day([("ann", "dispatcher"), ("bo", "worker")])
    wait_until("14:25")
    _ = send("bo", "fly KP\n")
    wait_until("14:30")
    _ = send("bo", "off KP\nmend\n")
    wait_until("14:32")
    expect reply_to("bo", "on KP") == locked_out
    wait_until("14:35")
    expect send("ann", "on KP\n").ends_with("[14:35] ann is back.\n{locked_out}\n")
    expect send("bo", "off KL\n")
      .ends_with("[14:35] ann is back.\nNo: that's ann's job, so ask them.\n")
  })
}

test "only a helicopter's own workers fly and hoist for its pilot who's away" {
  var game = job_under_way()
  join_as(edit game, "will", :worker(:osprey))

  // Pia's last line was the one that was refused, just before Wen began.
  _ = pass(edit game, 29)
  expect give(edit game, "wen", :hoist) fails :not_your_job("pia")
  _ = pass(edit game, 1)
  expect give(edit game, "di", :hoist) fails :not_aircrew
  expect give(edit game, "will", :hoist) fails :not_hovering
  expect give(edit game, "will", :fly(:span(:kl)))[0].starts_with("Osprey is flying")
  expect give(edit game, "wen", :hoist)[0] == "wen is winched aboard Kestrel."
  expect give(edit game, "wen", :fly(:span(:kl)))[0].starts_with("Kestrel is flying to KL")

  expect blank_line(edit game, "pia") == ["pia is back."]
  expect game.helicopter(:kestrel).status is :flying(:span(:kl), _)
  expect give(edit game, "wen", :fly(:place(:port))) fails :not_your_job("pia")
}

test "a worker flies home for a pilot who's away, but can't take the seat in the air"
    with scenarios {
  with_server(() => {
    sign_on(["ann", "bo", "val"])
    _ = send("ann", "role pilot\n")
    _ = send("bo", "role worker\n")
    expect reply_to("ann", "start\nfly KP").starts_with("[14:00] Kestrel is flying to KP")
    wait_until("14:29")
    expect reply_to("bo", "fly Port") == "No: that's ann's job, so ask them."
    wait_until("14:30")
    expect reply_to("bo", "role pilot")
      == "No: a worker changes roles only on the ground at the Port."
    expect send("bo", "crew\n").contains("Pilot: ann (away).")
    expect reply_to("bo", "fly Port").starts_with("[14:30] Kestrel is flying to Port")
  })
}

test "a helicopter whose pilot is away hovers on until it runs dry" with scenarios {
  with_server(() => {
    sign_on(["ann"])
    _ = send("ann", "role pilot\nstart\nfly KP\n")
    wait(130s)
    expect receive("ann").lines().filter(line => not line.contains("] Wind ")) == [
      "[14:02] Kestrel is hovering at KP in 14 kt, with 490 L.",
      "[14:30] ann is away, so the crew may cover.",
      "[14:57] Kestrel is LOW ON FUEL, with just enough to reach the Port.",
      "[15:04] Kestrel has RUN DRY, and glides into a field. A truck will take 40 min.",
    ]
  })
}

test "a seat can be taken once its holder is away, and they're then watching" {
  (seat, title) =
    each((Post.dispatcher, "the dispatcher"), (Post.pilot(:osprey), "the pilot of Osprey"))
  post = each(Post.watcher, :pilot(:petrel), :worker(:kestrel))
  var game = running_game([("ann", seat), ("cy", post)])
  _ = pass(edit game, 29)
  expect give(edit game, "cy", :take_post(seat)) fails :seat_taken("ann")
  _ = pass(edit game, 1)
  expect give(edit game, "cy", :take_post(seat))
    == ["ann is now just watching.", "cy is now {title}."]
  expect game.holders(seat) == ["cy"] and game.post("ann") == :watcher
  expect blank_line(edit game, "ann") == []
  expect give(edit game, "ann", :take_post(seat)) fails :seat_taken("cy")
}

test "a pilot who's away is replaced in mid-flight, and the helicopter stays where it is" {
  var game = job_under_way()
  _ = pass(edit game, 30)
  expect give(edit game, "wen", :take_post(:pilot(:kestrel))) fails :still_attached
  expect game.post("pia") == :pilot(:kestrel)
  expect give(edit game, "di", :take_post(:pilot(:kestrel)))
    == ["di is back.", "pia is now just watching.", "di is now the pilot of Kestrel."]
  expect game.helicopter(:kestrel).status == :hovering(:kp) and game.span_of("wen") == :kp
}

test "a player whose seat is taken while they're away stays on as a watcher" with scenarios {
  with_server(() => {
    start_day([("ann", "dispatcher"), ("bo", "worker")])
    sign_on(["cy"])
    wait_until("14:29")
    expect reply_to("cy", "role dispatcher") == "No: ann has that seat."
    wait_until("14:30")
    expect send("cy", "role dispatcher\n").lines() == [
      "[14:30] ann is away, so the crew may cover.",
      "[14:30] ann is now just watching.",
      "[14:30] cy is now the dispatcher.",
    ]
    expect reply_to("ann", "off KP") == "No: you're only watching, so take a role first."
    expect comings_and_goings("bo") == ["[14:30] ann is away, so the crew may cover."]
  })
}
