import ./helpers { blank_line, give, join_as, pass, running_game }

// Lets that many minutes pass, and returns what the radio says of players who are away.
fn away_news(edit game: Game, minutes: Int) -> News {
  pass(edit game, minutes).filter(line => line.contains(" is away"))
}

test "a dispatcher or a pilot is away after 30 quiet minutes, and back at their next line" {
  var game = running_game([("ann", each(Post.dispatcher, :pilot(:petrel)))])
  for _ in 0..2 {
    expect away_news(edit game, 29) == [] and not game.is_away("ann")
    expect away_news(edit game, 1) == ["ann is away, so the crew may cover."]
      and game.is_away("ann")
    expect away_news(edit game, 100) == [] and game.is_away("ann")
    expect blank_line(edit game, "ann") == ["ann is back."] and not game.is_away("ann")
    expect blank_line(edit game, "ann") == []
  }
}

test "workers and watchers are never away, and start afresh in a seat" {
  var game = running_game([("wen", :worker(:kestrel)), ("val", :watcher)])
  name = each("wen", "val")
  expect away_news(edit game, 100) == [] and not game.is_away(name)
  expect give(edit game, name, :take_post(:dispatcher)) == ["{name} is now the dispatcher."]
  expect away_news(edit game, 29) == []
  expect away_news(edit game, 1) == ["{name} is away, so the crew may cover."]
}

test "players who go away in the same minute are each announced" {
  var game = running_game([("di", :dispatcher), ("pia", :pilot(:osprey))])
  expect away_news(edit game, 30)
    == ["di is away, so the crew may cover.", "pia is away, so the crew may cover."]
}

test "a player who's away at nightfall is still away the next day, and it isn't said again" {
  var game = running_game([("wen", :worker(:kestrel)), ("di", :dispatcher)])
  _ = pass(edit game, day.last_minute - 30)
  _ = blank_line(edit game, "di")
  expect away_news(edit game, 30) == ["di is away, so the crew may cover."]
  expect away_news(edit game, 100) == [] and game.day_number == 2 and game.is_away("di")
  _ = give(edit game, "wen", :start)
  expect away_news(edit game, 100) == [] and game.is_away("di")
}

test "any pilot or worker switches for a dispatcher who's away, and what they did stands" {
  var game =
    running_game([("di", :dispatcher), ("bo", each(Post.pilot(:osprey), :worker(:petrel)))])
  _ = pass(edit game, 29)
  expect give(edit game, "bo", :switch_off(:kl)) fails :not_your_job("di")
  _ = pass(edit game, 1)
  expect give(edit game, "bo", :switch_off(:kl)) == ["bo switches KL OFF."]
  expect give(edit game, "bo", :switch_off(:ab)) == ["bo switches AB OFF."]
  expect give(edit game, "bo", :switch_on(:ab)) == ["bo switches AB ON."]
  expect blank_line(edit game, "di") == ["di is back."] and not game.shift.line(:kl).is_on
  expect give(edit game, "bo", :switch_on(:kl)) fails :not_your_job("di")
}

test "only a helicopter's own workers fly and hoist for its pilot who's away" {
  var game = job_under_way()
  join_as(edit game, "will", :worker(:osprey))

  // Pia's last line was the one that was refused, just before Wen began.
  _ = pass(edit game, 29)
  expect give(edit game, "wen", :hoist) fails :not_your_job("pia")
  _ = pass(edit game, 1)
  expect give(edit game, "di", :hoist) fails :not_aircrew
  expect give(edit game, "will", :hoist) fails :not_hovering
  expect give(edit game, "will", :fly(:span(:kl)))[0].starts_with("Osprey is flying")
  expect give(edit game, "wen", :hoist)[0] == "wen is winched aboard Kestrel."
  expect give(edit game, "wen", :fly(:span(:kl)))[0].starts_with("Kestrel is flying to KL")

  expect blank_line(edit game, "pia") == ["pia is back."]
  expect game.helicopter(:kestrel).status is :flying(:span(:kl), _)
  expect give(edit game, "wen", :fly(:place(:port))) fails :not_your_job("pia")
}

test "a seat can be taken once its holder is away, and they're then watching" {
  (seat, title) =
    each((Post.dispatcher, "the dispatcher"), (Post.pilot(:osprey), "the pilot of Osprey"))
  post = each(Post.watcher, :pilot(:petrel), :worker(:kestrel))
  var game = running_game([("ann", seat), ("cy", post)])
  _ = pass(edit game, 29)
  expect give(edit game, "cy", :take_post(seat)) fails :seat_taken("ann")
  _ = pass(edit game, 1)
  expect give(edit game, "cy", :take_post(seat))
    == ["ann is now just watching.", "cy is now {title}."]
  expect game.holders(seat) == ["cy"] and game.post("ann") == :watcher
  expect blank_line(edit game, "ann") == []
  expect give(edit game, "ann", :take_post(seat)) fails :seat_taken("cy")
}

test "a pilot who's away is replaced in mid-flight, and the helicopter stays where it is" {
  var game = job_under_way()
  _ = pass(edit game, 30)
  expect give(edit game, "wen", :take_post(:pilot(:kestrel))) fails :still_attached
  expect game.post("pia") == :pilot(:kestrel)
  expect give(edit game, "di", :take_post(:pilot(:kestrel)))
    == ["di is back.", "pia is now just watching.", "di is now the pilot of Kestrel."]
  expect game.helicopter(:kestrel).status == :hovering(:kp) and game.span_of("wen") == :kp
}
