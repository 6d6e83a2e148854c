import ./helpers { give, pass, running_game, waiting_game }

test "whoever may switch may ration" {
  var game = waiting_game([("di", :dispatcher), ("bo", :worker(:kestrel)), ("val", :watcher)])
  expect give(edit game, "di", :ration(:kelpie, 60)) fails :not_started
  _ = give(edit game, "di", :start)
  expect give(edit game, "val", :ration(:kelpie, 60)) fails :only_watching
  expect give(edit game, "di", :ration(:kelpie, 60)) == ["di rations Kelpie to 60%."]
  expect give(edit game, "di", :ration(:kelpie, 60)) fails :already_at(:kelpie, 60)
  expect give(edit game, "bo", :ration(:kelpie, 60)) fails :not_your_job("di")
  _ = give(edit game, "di", :take_post(:watcher))
  expect give(edit game, "bo", :ration(:kelpie, 100)) == ["bo puts Kelpie back on full power."]
}

test "loads, heat and alarms follow a ration at once" {
  var game = running_game()
  _ = pass(edit game, 60)
  overloaded = give(edit game, "di", :switch_off(:kp)).last()
  expect overloaded == "IL is OVERLOADED. At 103% load, it trips in 100 min."
  _ = pass(edit game, 3)
  expect game.shift.line(:il).heat == 3
  expect give(edit game, "di", :ration(:kelpie, 50))
    == ["di rations Kelpie to 50%.", "IL is cooling."]
  _ = pass(edit game, 1)
  expect game.shift.line(:il).heat == 0
  expect give(edit game, "di", :ration(:kelpie, 100)).last() == overloaded
}

test "a ration that's lifted within its minute costs nothing" {
  var game = running_game()
  _ = give(edit game, "di", :ration(:kelpie, 50))
  _ = give(edit game, "di", :ration(:kelpie, 100))
  _ = pass(edit game, 1)
  expect game.shift.supply(:kelpie).minutes_left() == 60 and game.shift.lost_kw_minutes == 0
}

test "each new day has no rations, and full patience" {
  var game = running_game()
  _ = give(edit game, "di", :ration(:kelpie, 50))
  _ = pass(edit game, day.last_minute)
  expect give(edit game, "di", :ration(:kelpie, 50)) fails :had_enough(:kelpie)
  _ = give(edit game, "di", :ration(:aldwick, 50))
  _ = pass(edit game, 1)
  expect game.shift.supplies.all(each => each.share == 100 and each.minutes_left() == 60)
}

fn Game.village_shares(self) -> List<Int> {
  @shift.supplies.filter(each => not each.place.is_generator).map(each => Int(each.share))
}

test "whoever may switch may ration the island" {
  var game =
    waiting_game([("di", :dispatcher), ("bo", each(Post.pilot(:osprey), :worker(:kestrel)))])
  expect give(edit game, "di", :ration_island(80)) fails :not_started
  _ = give(edit game, "di", :start)
  _ = pass(edit game, 29)
  expect give(edit game, "bo", :ration_island(each(80, 100))) fails :not_your_job("di")
  _ = pass(edit game, 1)
  expect give(edit game, "bo", :ration_island(80)) == ["bo rations the island to 80%."]
}

test "rationing the island leaves out the villages that have had enough" {
  var game = running_game()
  _ = give(edit game, "di", :ration(:kelpie, 50))
  _ = give(edit game, "di", :ration(:corrie, 50))
  _ = pass(edit game, 60)
  expect give(edit game, "di", :ration_island(80))
    == ["di is back.", "di rations the island to 80%. Left out, having had enough: Corrie, Kelpie."]
  expect game.village_shares() == [80, 80, 100, 80, 80, 80, 80, 80, 80, 80, 100, 80]
  expect give(edit game, "di", :ration_island(80)) fails :island_already_at(80, [:corrie, :kelpie])
  expect give(edit game, "di", :ration_island(100)) == ["di puts the island back on full power."]
  expect game.village_shares() == List.filled(12, 100)
}

test "the island can't be rationed once every village has had enough" {
  var game = running_game()
  _ = give(edit game, "di", :ration_island(80))
  _ = pass(edit game, 59)
  _ = give(edit game, "di", :ration_island(70))
  expect pass(edit game, 1).count(line => line.contains("has had enough")) == 12
  expect give(edit game, "di", :ration_island(70)) fails :island_had_enough
  expect give(edit game, "di", :ration_island(100)) fails :island_already_at(100, [])
}
