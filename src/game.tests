import ./helpers { blank_line, give, join_as, pass, pass_until, running_game, waiting_game }
import ./line { Line }

test "only the dispatcher switches, and there's only one" {
  var game = running_game([("di", :dispatcher), ("val", :watcher)])
  expect give(edit game, "val", :switch_off(:kp)) fails :only_watching
  expect give(edit game, "val", :take_post(:dispatcher)) fails :seat_taken("di")
  expect give(edit game, "di", :switch_off(:kl)) == ["di switches KL OFF."]
  expect give(edit game, "di", :switch_off(:kp))
    == ["di switches KP OFF.", "The lights go OUT in Kelpie."]
  expect give(edit game, "di", :switch_on(:kp))
    == ["di switches KP ON.", "The lights are back in Kelpie."]
}

test "the clock runs only once it's started, and while somebody is there" {
  var game = waiting_game(), news = pass(edit game, 5)
  expect give(edit game, "di", :switch_off(:kp)) fails :not_started
  _ = give(edit game, "di", :start)
  expect give(edit game, "di", :start) fails :already_started
  _ = pass(edit game, 3)
  game.leave(edit news, "di")
  _ = pass(edit game, 5)
  expect game.shift.minute == 3
}

test "a crew that does nothing loses, and gets another day at that level" {
  var game = running_game()
  expect pass(edit game, day.last_minute + 1).any(line => line.ends_with("you LOSE."))
  expect game.day_number == 2 and game.shift.level == 1 and game.shift.minute == 0
  expect not game.is_running
}

test "a pilot covers the desk only while it's empty" {
  var game = running_game([("di", :dispatcher), ("pia", :pilot(:kestrel))])
  expect give(edit game, "pia", :switch_off(:kl)) fails :not_your_job("di")
  expect give(edit game, "di", :fly(:span(:kl))) fails :not_aircrew
  expect give(edit game, "di", :take_post(:pilot(:kestrel))) fails :seat_taken("pia")
  _ = give(edit game, "di", :take_post(:pilot(:osprey)))
  expect give(edit game, "pia", :switch_off(:kl)) == ["pia switches KL OFF."]
}

test "a helicopter that its crew has left goes home" {
  var game = running_game([("pia", :pilot(:osprey))])
  expect give(edit game, "pia", :fly(:span(:kp)))
    == ["Osprey is flying to KP, 2 min away, with 500 L."]
  expect pass(edit game, 2) == ["Osprey is hovering at KP in 14 kt, with 490 L."]
  _ = give(edit game, "pia", :take_post(:watcher))
  expect pass(edit game, 5).last() == "Osprey is on the ground at Port, with 500 L."
}

// Wen is mending KP, and Kestrel is overhead.
fn job_under_way() -> Game {
  var game =
    running_game([("di", :dispatcher), ("pia", :pilot(:kestrel)), ("wen", :worker(:kestrel))])
  expect give(edit game, "wen", :fly(:span(:kp))) fails :not_your_job("pia")
  _ = give(edit game, "pia", :fly(:span(:kp)))
  expect give(edit game, "wen", :work(:mending)) fails :not_hovering
  _ = pass(edit game, 2)
  expect give(edit game, "wen", :work(:mending)) fails :span_is_live
  _ = give(edit game, "di", :switch_off(:kp))
  expect give(edit game, "pia", :work(:mending)) fails :not_a_worker
  _ = give(edit game, "wen", :work(:mending))
  game
}

test "a span is mended, and comes back on only when the worker is off it" {
  var game = job_under_way()

  // KP has 60% of wear, and gains one more from its salt. Meanwhile, a worn IL takes its load.
  expect pass(edit game, 16)
    == ["IL is OVERLOADED. At 101% load, it trips in 100 min.", "wen has finished mending KP."]
  expect give(edit game, "di", :switch_on(:kp)) fails :locked_out(["wen"])
  (name, order) = each(("wen", Order.detach), ("pia", Order.hoist))
  expect give(edit game, name, order)[0] == "wen is winched aboard Kestrel."
  expect give(edit game, "wen", :detach) fails :not_attached
  expect give(edit game, "pia", :hoist) fails :nobody_below
  _ = give(edit game, "di", :switch_on(:kp))
  expect game.shift.line(:kp).limit_kw() == Span.kp.rating_kw
}

test "a worker who's left behind works on slowly, until another helicopter comes" {
  var game = job_under_way()
  _ = give(edit game, "pia", :fly(:place(:port)))
  wear = game.shift.line(:kp).wear
  _ = pass(edit game, 5)
  expect game.shift.line(:kp).wear == wear - 10
  expect give(edit game, "wen", :detach) fails :nobody_overhead
  expect give(edit game, "wen", :take_post(:watcher)) fails :still_attached

  join_as(edit game, "oz", :pilot(:osprey))
  _ = give(edit game, "oz", :fly(:span(:kp)))
  _ = pass(edit game, 2)
  _ = give(edit game, "wen", :detach)
  expect game.post("wen") == :worker(:osprey)
  expect give(edit game, "wen", :take_post(:watcher)) fails :not_at_port
  expect give(edit game, "di", :take_post(:worker(:osprey))) fails :in_the_air
}

test "a worker who's left behind can still change jobs" {
  var game = job_under_way()
  _ = give(edit game, "pia", :fly(:place(:port)))
  _ = give(edit game, "wen", :work(:washing))
  expect pass(edit game, 8).has("wen has finished washing KP.")
}

test "a worker changes roles at the Port, and in no village" {
  var game = running_game([("wen", :worker(:kestrel))])
  _ = give(
    edit game,
    "wen",
    :fly(:place(each(island.Place.all.filter(place => place is not :port)))),
  )
  _ = pass(edit game, 20)
  expect give(edit game, "wen", :take_post(:dispatcher)) fails :not_at_port
  _ = give(edit game, "wen", :fly(:place(:port)))
  _ = pass(edit game, 20)
  expect give(edit game, "wen", :take_post(:dispatcher)) == ["wen is now the dispatcher."]
}

test "a storm strands a worker, and the span stays locked out" {
  var game = job_under_way()
  _ = give(edit game, "pia", :fly(:place(:port)))
  while game.shift.wind().knots <= 30 { _ = pass(edit game, 1) }
  _ = give(edit game, "pia", :fly(:span(:kp)))
  _ = pass(edit game, 2)
  expect give(edit game, "wen", :detach) fails :too_windy(31, 30)
  expect give(edit game, "pia", :hoist) fails :too_windy(31, 30)
  expect give(edit game, "di", :switch_on(:kp)) fails :locked_out(["wen"])
}

test "a worker who leaves the game climbs down, and the span stays off" {
  var game = job_under_way(), news = News()
  game.leave(edit news, "wen")
  expect news[0] == "wen climbs down from KP." and not game.shift.line(:kp).is_on
  _ = give(edit game, "di", :switch_on(:kp))
}

test "a worker who's on a span at nightfall starts the next day at the Port" {
  var game = job_under_way()
  _ = pass(edit game, day.last_minute)
  expect game.day_number == 2 and game.span_of("wen") is none
  expect game.helicopter(:kestrel).status == :landed(:port)
}

// Plays a day on a grid that's made as good as new each minute, so that the only demand that's lost
// is that of two villages, each cut off for its first minutes. Returns the day's verdict.
fn play_day(edit game: Game, aldwick_dark: Int = 0, juniper_dark: Int = 0) -> Text {
  _ = give(edit game, "di", :start)
  for minute in 0..day.last_minute {
    for span in Span.all {
      game.shift.line(span) = Line(span, 0, 0)
      is_cut = (span.touches(:aldwick) and minute < aldwick_dark)
        or (span.touches(:juniper) and minute < juniper_dark)
      if is_cut { game.shift.line(span).switch_off() }
    }

    _ = pass(edit game, 1)
  }

  pass(edit game, 1)[0]
}

// The island wants 1,594,888 kW-minutes in a day, and 5% of that is 79,744.4.
test "a day that loses 79,744 kW-minutes is just won" {
  var game = waiting_game()
  expect play_day(edit game, aldwick_dark: 20, juniper_dark: 340)
    == "Day 1 is over, with 95.0% of the demand met. The island thanks you: you WIN."
  expect game.shift.level == 2
}

test "a day that loses 79,745 kW-minutes is just lost, and isn't shown as 95%" {
  var game = waiting_game()
  expect play_day(edit game, aldwick_dark: 279, juniper_dark: 178)
    == "Day 1 is over, with 94.9% of the demand met. Too many suppers went cold: you LOSE."
  expect game.shift.level == 1
}

test "each win brings a more battered grid, up to level 5, where a win or a loss stays" {
  var game = waiting_game()
  for level in [2, 3, 4, 5, 5, 5] {
    expect play_day(edit game)
      .ends_with("100.0% of the demand met. The island thanks you: you WIN.")
    expect game.shift.level == level
    expect game.shift.lines.count(state => state.wear >= 55) == 2 + 2 * level
  }

  expect play_day(edit game, juniper_dark: day.last_minute).ends_with("you LOSE.")
  expect game.shift.level == 5 and game.day_number == 8 and game.post("di") == :dispatcher
}

test "a pilot who takes off with too little fuel isn't told that it's enough" {
  var game = running_game([("pia", :pilot(:kestrel))])
  _ = give(edit game, "pia", :fly(:span(:bc)))
  var heard = News()
  while game.helicopter(:kestrel).fuel > 40 { heard += pass(edit game, 1) }
  expect heard.has("Kestrel is LOW ON FUEL, with just enough to reach the Port.")

  // She lands at Corrie instead, and tries for the Port from there.
  _ = give(edit game, "pia", :fly(:place(:corrie)))
  expect pass(edit game, 2).last()?.starts_with("Kestrel is on the ground at Corrie") == true
  _ = give(edit game, "pia", :fly(:place(:port)))
  expect pass(edit game, 10).filter(line => line.starts_with("Kestrel")) == [
    "Kestrel is LOW ON FUEL, with too little to reach the Port.",
    "Kestrel has RUN DRY, and glides into a field. A truck will take 40 min.",
  ]
}

// Pia sets out in this minute, hovers at AB until she has this much fuel, and lands at Brindle.
// Returns what the radio says of her flight from there to the Port.
fn flight_home(minute: Int, liters: Int) -> News {
  var game = running_game([("pia", :pilot(:kestrel))])
  _ = pass(edit game, minute)
  _ = give(edit game, "pia", :fly(:span(:ab)))
  while game.helicopter(:kestrel).fuel > liters { _ = pass(edit game, 1) }
  _ = give(edit game, "pia", :fly(:place(:brindle)))
  while game.helicopter(:kestrel).is_airborne() { _ = pass(edit game, 1) }

  var heard = give(edit game, "pia", :fly(:place(:port)))
  while game.helicopter(:kestrel).is_airborne() { heard += pass(edit game, 1) }
  heard.filter(line => line.starts_with("Kestrel"))
}

test "a pilot who'll run dry on the way home isn't told that she has enough" {
  expect flight_home(minute: 210, liters: 80) == [
    "Kestrel is flying to Port, 15 min away, with 71 L.",
    "Kestrel is LOW ON FUEL, with too little to reach the Port.",
    "Kestrel has RUN DRY, and glides into a field. A truck will take 40 min.",
  ]
}

test "a pilot who'll get home isn't told that she has too little" {
  expect flight_home(minute: 30, liters: 70) == [
    "Kestrel is flying to Port, 11 min away, with 58 L.",
    "Kestrel is LOW ON FUEL, with just enough to reach the Port.",
    "Kestrel is on the ground at Port, with 3 L.",
  ]
}

test "a watcher can't start the day" {
  var game = waiting_game(), news = News()
  game.join(edit news, "val")
  expect give(edit game, "val", :start) fails :only_watching
}

test "the radio gives a bulletin every hour" {
  var game = running_game()
  for minute in 1..=day.last_minute {
    expect pass(edit game, 1).any(line => line.starts_with("Wind ")) == (minute % 60 == 0)
  }
}

// Wen and Will are both on KP, and Kestrel and Osprey, which brought them, are overhead.
fn two_on_a_span() -> Game {
  var game = job_under_way()
  join_as(edit game, "will", :worker(:osprey))
  _ = give(edit game, "will", :fly(:span(:kp)))
  _ = pass(edit game, 2)
  _ = give(edit game, "will", :work(:washing))
  game
}

test "a span is called clear only when its last worker has left, each by their own helicopter" {
  var game = two_on_a_span()
  expect give(edit game, "will", :detach) == ["will is winched aboard Osprey."]
  expect give(edit game, "di", :switch_on(:kp)) fails :locked_out(["wen"])
  expect give(edit game, "wen", :detach)
    == ["wen is winched aboard Kestrel.", "KP is clear of workers, and still off."]
}

test "a hoist lifts everyone off the span" {
  var game = two_on_a_span()
  expect give(edit game, "pia", :hoist) == [
    "wen is winched aboard Kestrel.",
    "will is winched aboard Kestrel.",
    "KP is clear of workers, and still off.",
  ]
  expect game.holders(:worker(:kestrel)) == ["wen", "will"]
}

test "the winch works in 30 kt, and lowers nobody in 31" {
  var game = running_game([("wen", :worker(:kestrel))])
  while game.shift.wind().knots < 29 { _ = pass(edit game, 1) }
  _ = give(edit game, "wen", :fly(:span(:kp)))
  _ = give(edit game, "wen", :switch_off(:kp))
  while game.shift.wind().knots < 30 { _ = pass(edit game, 1) }
  _ = give(edit game, "wen", :work(:waiting))
  _ = give(edit game, "wen", :detach)
  while game.shift.wind().knots < 31 { _ = pass(edit game, 1) }
  expect give(edit game, "wen", :work(:waiting)) fails :too_windy(31, 30)
}

// Lets that many minutes pass, and returns what the radio says of players who are away.
fn away_news(edit game: Game, minutes: Int) -> News {
  pass(edit game, minutes).filter(line => line.contains(" is away"))
}

test "a dispatcher or a pilot is away after 30 quiet minutes, and back at their next line" {
  var game = running_game([("ann", each(Post.dispatcher, :pilot(:petrel)))])
  for _ in 0..2 {
    expect away_news(edit game, 29) == [] and not game.is_away("ann")
    expect away_news(edit game, 1) == ["ann is away, so the crew may cover."]
      and game.is_away("ann")
    expect away_news(edit game, 100) == [] and game.is_away("ann")
    expect blank_line(edit game, "ann") == ["ann is back."] and not game.is_away("ann")
    expect blank_line(edit game, "ann") == []
  }
}

test "workers and watchers are never away, and start afresh in a seat" {
  var game = running_game([("wen", :worker(:kestrel)), ("val", :watcher)])
  name = each("wen", "val")
  expect away_news(edit game, 100) == [] and not game.is_away(name)
  expect give(edit game, name, :take_post(:dispatcher)) == ["{name} is now the dispatcher."]
  expect away_news(edit game, 29) == []
  expect away_news(edit game, 1) == ["{name} is away, so the crew may cover."]
}

test "players who go away in the same minute are each announced" {
  var game = running_game([("di", :dispatcher), ("pia", :pilot(:osprey))])
  expect away_news(edit game, 30)
    == ["di is away, so the crew may cover.", "pia is away, so the crew may cover."]
}

test "a player who's away at nightfall is still away the next day, and it isn't said again" {
  var game = running_game([("wen", :worker(:kestrel)), ("di", :dispatcher)])
  _ = pass(edit game, day.last_minute - 30)
  _ = blank_line(edit game, "di")
  expect away_news(edit game, 30) == ["di is away, so the crew may cover."]
  expect away_news(edit game, 100) == [] and game.day_number == 2 and game.is_away("di")
  _ = give(edit game, "wen", :start)
  expect away_news(edit game, 100) == [] and game.is_away("di")
}

test "any pilot or worker switches for a dispatcher who's away, and what they did stands" {
  var game =
    running_game([("di", :dispatcher), ("bo", each(Post.pilot(:osprey), :worker(:petrel)))])
  _ = pass(edit game, 29)
  expect give(edit game, "bo", :switch_off(:kl)) fails :not_your_job("di")
  _ = pass(edit game, 1)
  expect give(edit game, "bo", :switch_off(:kl)) == ["bo switches KL OFF."]
  expect give(edit game, "bo", :switch_off(:ab)) == ["bo switches AB OFF."]
  expect give(edit game, "bo", :switch_on(:ab)) == ["bo switches AB ON."]
  expect blank_line(edit game, "di") == ["di is back."] and not game.shift.line(:kl).is_on
  expect give(edit game, "bo", :switch_on(:kl)) fails :not_your_job("di")
}

test "only a helicopter's own workers fly and hoist for its pilot who's away" {
  var game = job_under_way()
  join_as(edit game, "will", :worker(:osprey))

  // Pia's last line was the one that was refused, just before Wen began.
  _ = pass(edit game, 29)
  expect give(edit game, "wen", :hoist) fails :not_your_job("pia")
  _ = pass(edit game, 1)
  expect give(edit game, "di", :hoist) fails :not_aircrew
  expect give(edit game, "will", :hoist) fails :not_hovering
  expect give(edit game, "will", :fly(:span(:kl)))[0].starts_with("Osprey is flying")
  expect give(edit game, "wen", :hoist)[0] == "wen is winched aboard Kestrel."
  expect give(edit game, "wen", :fly(:span(:kl)))[0].starts_with("Kestrel is flying to KL")

  expect blank_line(edit game, "pia") == ["pia is back."]
  expect game.helicopter(:kestrel).status is :flying(:span(:kl), _)
  expect give(edit game, "wen", :fly(:place(:port))) fails :not_your_job("pia")
}

test "a seat can be taken once its holder is away, and they're then watching" {
  (seat, title) =
    each((Post.dispatcher, "the dispatcher"), (Post.pilot(:osprey), "the pilot of Osprey"))
  post = each(Post.watcher, :pilot(:petrel), :worker(:kestrel))
  var game = running_game([("ann", seat), ("cy", post)])
  _ = pass(edit game, 29)
  expect give(edit game, "cy", :take_post(seat)) fails :seat_taken("ann")
  _ = pass(edit game, 1)
  expect give(edit game, "cy", :take_post(seat))
    == ["ann is now just watching.", "cy is now {title}."]
  expect game.holders(seat) == ["cy"] and game.post("ann") == :watcher
  expect blank_line(edit game, "ann") == []
  expect give(edit game, "ann", :take_post(seat)) fails :seat_taken("cy")
}

test "a pilot who's away is replaced in mid-flight, and the helicopter stays where it is" {
  var game = job_under_way()
  _ = pass(edit game, 30)
  expect give(edit game, "wen", :take_post(:pilot(:kestrel))) fails :still_attached
  expect game.post("pia") == :pilot(:kestrel)
  expect give(edit game, "di", :take_post(:pilot(:kestrel)))
    == ["di is back.", "pia is now just watching.", "di is now the pilot of Kestrel."]
  expect game.helicopter(:kestrel).status == :hovering(:kp) and game.span_of("wen") == :kp
}

test "taking a role that many can share puts no quiet player out of it" {
  post = each(Post.watcher, :worker(:kestrel))
  var game = running_game([("di", :dispatcher), ("ann", post)])
  _ = pass(edit game, 30)
  _ = give(edit game, "di", :take_post(post))
  expect game.holders(post) == ["di", "ann"]
}

test "whoever may switch may ration" {
  var game = waiting_game([("di", :dispatcher), ("bo", :worker(:kestrel)), ("val", :watcher)])
  expect give(edit game, "di", :ration(:kelpie, 60)) fails :not_started
  _ = give(edit game, "di", :start)
  expect give(edit game, "val", :ration(:kelpie, 60)) fails :only_watching
  expect give(edit game, "di", :ration(:kelpie, 60)) == ["di rations Kelpie to 60%."]
  expect give(edit game, "di", :ration(:kelpie, 60)) fails :already_at(:kelpie, 60)
  expect give(edit game, "bo", :ration(:kelpie, 60)) fails :not_your_job("di")
  _ = give(edit game, "di", :take_post(:watcher))
  expect give(edit game, "bo", :ration(:kelpie, 100)) == ["bo puts Kelpie back on full power."]
}

test "loads, heat and alarms follow a ration at once" {
  var game = running_game()
  _ = pass(edit game, 60)
  overloaded = give(edit game, "di", :switch_off(:kp)).last()
  expect overloaded == "IL is OVERLOADED. At 103% load, it trips in 100 min."
  _ = pass(edit game, 3)
  expect game.shift.line(:il).heat == 3
  expect give(edit game, "di", :ration(:kelpie, 50))
    == ["di rations Kelpie to 50%.", "IL is cooling."]
  _ = pass(edit game, 1)
  expect game.shift.line(:il).heat == 0
  expect give(edit game, "di", :ration(:kelpie, 100)).last() == overloaded
}

test "a ration that's lifted within its minute costs nothing" {
  var game = running_game()
  _ = give(edit game, "di", :ration(:kelpie, 50))
  _ = give(edit game, "di", :ration(:kelpie, 100))
  _ = pass(edit game, 1)
  expect game.shift.supply(:kelpie).minutes_left() == 60 and game.shift.lost_kw_minutes == 0
}

test "each new day has no rations, and full patience" {
  var game = running_game()
  _ = give(edit game, "di", :ration(:kelpie, 50))
  _ = pass(edit game, day.last_minute)
  expect give(edit game, "di", :ration(:kelpie, 50)) fails :had_enough(:kelpie)
  _ = give(edit game, "di", :ration(:aldwick, 50))
  _ = pass(edit game, 1)
  expect game.shift.supplies.all(each => each.share == 100 and each.minutes_left() == 60)
}

fn Game.village_shares(self) -> List<Int> {
  @shift.supplies.filter(each => not each.place.is_generator).map(each => Int(each.share))
}

test "whoever may switch may ration the island" {
  var game =
    waiting_game([("di", :dispatcher), ("bo", each(Post.pilot(:osprey), :worker(:kestrel)))])
  expect give(edit game, "di", :ration_island(80)) fails :not_started
  _ = give(edit game, "di", :start)
  _ = pass(edit game, 29)
  expect give(edit game, "bo", :ration_island(each(80, 100))) fails :not_your_job("di")
  _ = pass(edit game, 1)
  expect give(edit game, "bo", :ration_island(80)) == ["bo rations the island to 80%."]
}

test "rationing the island leaves out the villages that have had enough" {
  var game = running_game()
  _ = give(edit game, "di", :ration(:kelpie, 50))
  _ = give(edit game, "di", :ration(:corrie, 50))
  _ = pass(edit game, 60)
  expect give(edit game, "di", :ration_island(80))
    == ["di is back.", "di rations the island to 80%. Left out, having had enough: Corrie, Kelpie."]
  expect game.village_shares() == [80, 80, 100, 80, 80, 80, 80, 80, 80, 80, 100, 80]
  expect give(edit game, "di", :ration_island(80)) fails :island_already_at(80, [:corrie, :kelpie])
  expect give(edit game, "di", :ration_island(100)) == ["di puts the island back on full power."]
  expect game.village_shares() == List.filled(12, 100)
}

test "the island can't be rationed once every village has had enough" {
  var game = running_game()
  _ = give(edit game, "di", :ration_island(80))
  _ = pass(edit game, 59)
  _ = give(edit game, "di", :ration_island(70))
  expect pass(edit game, 1).count(line => line.contains("has had enough")) == 12
  expect give(edit game, "di", :ration_island(70)) fails :island_had_enough
  expect give(edit game, "di", :ration_island(100)) fails :island_already_at(100, [])
}

test "the radio warns again when an overload gets much worse" {
  var game = running_game([("ann", :dispatcher)], seed: 68)
  _ = pass_until(edit game, "18:43")
  heard = pass_until(edit game, "18:49")
  expect heard.filter(line => line.contains("CF")) == [
    "[18:44] CF is OVERLOADED. At 101% load, it trips in 100 min.",
    "[18:47] CF is heating FASTER. At 221% load, it trips in 4 min.",
    "[18:48] CF is heating FASTER. At 654% load, it trips in 1 min.",
    "[18:49] CF has overheated and TRIPPED off.",
  ]

  // BC gets much worse too, but just as it starts to glow.
  about_bc = heard.filter(line => line.starts_with("[18:47] BC"))
  expect about_bc.size == 1 and about_bc[0].starts_with("[18:47] BC is GLOWING.")
}

test "an order that makes an overload much worse is warned of at once" {
  var game = running_game([("ann", :dispatcher)])
  _ = give(edit game, "ann", :switch_off(:kp))
  expect give(edit game, "ann", :switch_off(:gp))
    .any(line => line.starts_with("IT is OVERLOADED.") and line.ends_with(" 100 min."))
  expect give(edit game, "ann", :switch_off(:bt)) == [
    "ann switches BT OFF.",
    "HI is OVERLOADED. At 105% load, it trips in 100 min.",
    "IT is heating FASTER. At 129% load, it trips in 17 min.",
  ]

  about_it = pass_until(edit game, "14:17").filter(line => line.contains(" IT "))
  expect about_it[0].starts_with("[14:10] IT is GLOWING.")
  expect about_it[1..] == ["[14:17] IT has overheated and TRIPPED off."]
}

test "rising demand brings a new warning each time that the last has become twice too long" {
  var game = running_game([("ann", :dispatcher)])
  expect pass_until(edit game, "18:18").filter(line => line.contains("FASTER")) == [
    "[17:52] IT is heating FASTER. At 107% load, it trips in 46 min.",
    "[18:04] IT is heating FASTER. At 117% load, it trips in 15 min.",
    "[18:17] KP is heating FASTER. At 106% load, it trips in 43 min.",
    "[18:18] KP is heating FASTER. At 157% load, it trips in 7 min.",
  ]
}

test "a helicopter that goes home by itself lands when the radio said it would" {
  (span, time, announcement, landing) = each(
    (
      Span.kp,
      "14:02",
      "[14:03] Kestrel is flying to Port, 1 min away, with 485 L.",
      "[14:04] Kestrel is on the ground at Port, with 480 L.",
    ),
    (
      Span.cf,
      "14:10",
      "[14:11] Kestrel is flying to Port, 13 min away, with 445 L.",
      "[14:24] Kestrel is on the ground at Port, with 380 L.",
    ),
  )
  var game = running_game([("ann", :pilot(:kestrel))])
  _ = give(edit game, "ann", :fly(:span(span)))
  _ = pass_until(edit game, time)
  _ = give(edit game, "ann", :take_post(:watcher))
  expect pass_until(edit game, "14:30")[..2] == [announcement, landing]
}

test "a helicopter that goes home by itself is announced before its fuel warning" {
  var game = running_game([("ann", :pilot(:kestrel))])
  _ = pass_until(edit game, "14:21")
  _ = give(edit game, "ann", :fly(:span(:cf)))
  _ = pass_until(edit game, "15:14")
  _ = give(edit game, "ann", :take_post(:watcher))
  expect pass(edit game, 1) == [
    "Kestrel is flying to Port, 13 min away, with 101 L.",
    "Kestrel is LOW ON FUEL, with just enough to reach the Port.",
  ]
}
