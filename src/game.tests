// What the tests of the game's parts share.
import ./helpers { give, pass, running_game }

// Wen is mending KP, and Kestrel is overhead.
fn job_under_way() -> Game {
  var game =
    running_game([("di", :dispatcher), ("pia", :pilot(:kestrel)), ("wen", :worker(:kestrel))])
  expect give(edit game, "wen", :fly(:span(:kp))) fails :not_your_job("pia")
  _ = give(edit game, "pia", :fly(:span(:kp)))
  expect give(edit game, "wen", :work(:mending)) fails :not_hovering
  _ = pass(edit game, 2)
  expect give(edit game, "wen", :work(:mending)) fails :span_is_live
  _ = give(edit game, "di", :switch_off(:kp))
  expect give(edit game, "pia", :work(:mending)) fails :not_a_worker
  _ = give(edit game, "wen", :work(:mending))
  game
}
