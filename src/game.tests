fn Game.order(edit self, name: Str, order: Order) -> News {
  var news = News()
  @obey(edit news, name, order)
  news
}

fn Game.pass(edit self, minutes: Int) -> News {
  var news = News()
  for _ in 0..minutes { @pass_minute(edit news) }
  news
}

fn game_with(crew: [(Str, Post)], seed: Int = 1) -> Game {
  var game = Game(seed), news = News()
  for (name, post) in crew {
    game.join(edit news, name)
    game.obey(edit news, name, :take_post(post))
  }

  game
}

fn started_with(crew: [(Str, Post)], seed: Int = 1) -> Game {
  var game = game_with(crew, seed)
  _ = game.order(crew[0].0, :start)
  game
}

test "only the dispatcher switches, and there's only one" {
  var game = started_with([("di", :dispatcher), ("val", :watcher)])
  expect game.order("val", :switch_off(:kp)) fails :only_watching
  expect game.order("val", :take_post(:dispatcher)) fails :seat_taken("di")
  expect game.order("di", :switch_off(:kl)) == ["di switches KL OFF."]
  expect game.order("di", :switch_off(:kp))
    == ["di switches KP OFF.", "The lights go OUT in Kelpie."]
  expect game.order("di", :switch_on(:kp))
    == ["di switches KP ON.", "The lights are back in Kelpie."]
}

test "the clock runs only once it's started, and while somebody is there" {
  var game = game_with([("di", :dispatcher)]), news = game.pass(5)
  expect game.order("di", :switch_off(:kp)) fails :not_started
  _ = game.order("di", :start)
  expect game.order("di", :start) fails :already_started
  _ = game.pass(3)
  game.leave(edit news, "di")
  _ = game.pass(5)
  expect game.shift.minute == 3
}

test "a crew that does nothing loses, and gets another day at that level" {
  var game = started_with([("di", :dispatcher)])
  expect game.pass(day.last_minute + 1).any(line => line.ends_with("you LOSE."))
  expect game.day_number == 2 and game.shift.level == 1 and game.shift.minute == 0
  expect not game.is_running
}

test "a pilot covers the desk only while it's empty" {
  var game = started_with([("di", :dispatcher), ("pia", :pilot(:kestrel))])
  expect game.order("pia", :switch_off(:kl)) fails :not_your_job("di")
  expect game.order("di", :fly(:span(:kl))) fails :not_aircrew
  expect game.order("di", :take_post(:pilot(:kestrel))) fails :seat_taken("pia")
  _ = game.order("di", :take_post(:pilot(:osprey)))
  expect game.order("pia", :switch_off(:kl)) == ["pia switches KL OFF."]
}

test "a helicopter that its crew has left goes home" {
  var game = started_with([("pia", :pilot(:osprey))])
  expect game.order("pia", :fly(:span(:kp))) == ["Osprey is flying to KP, 2 min away, with 500 L."]
  expect game.pass(2) == ["Osprey is hovering at KP in 14 kt, with 490 L."]
  _ = game.order("pia", :take_post(:watcher))
  expect game.pass(5).last() == "Osprey is on the ground at Port, with 500 L."
}
