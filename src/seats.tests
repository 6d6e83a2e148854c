import ./helpers { give, pass, running_game }

test "only the dispatcher switches, and there's only one" {
  var game = running_game([("di", :dispatcher), ("val", :watcher)])
  expect give(edit game, "val", :switch_off(:kp)) fails :only_watching
  expect give(edit game, "val", :take_post(:dispatcher)) fails :seat_taken("di")
  expect give(edit game, "di", :switch_off(:kl)) == ["di switches KL OFF."]
  expect give(edit game, "di", :switch_off(:kp))
    == ["di switches KP OFF.", "The lights go OUT in Kelpie."]
  expect give(edit game, "di", :switch_on(:kp))
    == ["di switches KP ON.", "The lights are back in Kelpie."]
}

test "a pilot covers the desk only while it's empty" {
  var game = running_game([("di", :dispatcher), ("pia", :pilot(:kestrel))])
  expect give(edit game, "pia", :switch_off(:kl)) fails :not_your_job("di")
  expect give(edit game, "di", :fly(:span(:kl))) fails :not_aircrew
  expect give(edit game, "di", :take_post(:pilot(:kestrel))) fails :seat_taken("pia")
  _ = give(edit game, "di", :take_post(:pilot(:osprey)))
  expect give(edit game, "pia", :switch_off(:kl)) == ["pia switches KL OFF."]
}

test "a worker changes roles at the Port, and in no village" {
  var game = running_game([("wen", :worker(:kestrel))])
  _ = give(
    edit game,
    "wen",
    :fly(:place(each(island.Place.all.filter(place => place is not :port)))),
  )
  _ = pass(edit game, 20)
  expect give(edit game, "wen", :take_post(:dispatcher)) fails :not_at_port
  _ = give(edit game, "wen", :fly(:place(:port)))
  _ = pass(edit game, 20)
  expect give(edit game, "wen", :take_post(:dispatcher)) == ["wen is now the dispatcher."]
}

test "taking a role that many can share puts no quiet player out of it" {
  post = each(Post.watcher, :worker(:kestrel))
  var game = running_game([("di", :dispatcher), ("ann", post)])
  _ = pass(edit game, 30)
  _ = give(edit game, "di", :take_post(post))
  expect game.holders(post) == ["di", "ann"]
}
