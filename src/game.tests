import ./line { Line }

fn Game.blank_line(edit self, name: Str) -> News {
  var news = News()
  @hear(edit news, name)
  news
}

fn Game.order(edit self, name: Str, order: Order) -> News {
  var news = @blank_line(name)
  @obey(edit news, name, order)
  news
}

fn Game.pass(edit self, minutes: Int) -> News {
  var news = News()
  for _ in 0..minutes { @pass_minute(edit news) }
  news
}

fn game_with(crew: [(Str, Post)], seed: Int = 1) -> Game {
  var game = Game(seed), news = News()
  for (name, post) in crew {
    game.join(edit news, name)
    game.obey(edit news, name, :take_post(post))
  }

  game
}

fn started_with(crew: [(Str, Post)], seed: Int = 1) -> Game {
  var game = game_with(crew, seed)
  _ = game.order(crew[0].0, :start)
  game
}

test "only the dispatcher switches, and there's only one" {
  var game = started_with([("di", :dispatcher), ("val", :watcher)])
  expect game.order("val", :switch_off(:kp)) fails :only_watching
  expect game.order("val", :take_post(:dispatcher)) fails :seat_taken("di")
  expect game.order("di", :switch_off(:kl)) == ["di switches KL OFF."]
  expect game.order("di", :switch_off(:kp))
    == ["di switches KP OFF.", "The lights go OUT in Kelpie."]
  expect game.order("di", :switch_on(:kp))
    == ["di switches KP ON.", "The lights are back in Kelpie."]
}

test "the clock runs only once it's started, and while somebody is there" {
  var game = game_with([("di", :dispatcher)]), news = game.pass(5)
  expect game.order("di", :switch_off(:kp)) fails :not_started
  _ = game.order("di", :start)
  expect game.order("di", :start) fails :already_started
  _ = game.pass(3)
  game.leave(edit news, "di")
  _ = game.pass(5)
  expect game.shift.minute == 3
}

test "a crew that does nothing loses, and gets another day at that level" {
  var game = started_with([("di", :dispatcher)])
  expect game.pass(day.last_minute + 1).any(line => line.ends_with("you LOSE."))
  expect game.day_number == 2 and game.shift.level == 1 and game.shift.minute == 0
  expect not game.is_running
}

test "a pilot covers the desk only while it's empty" {
  var game = started_with([("di", :dispatcher), ("pia", :pilot(:kestrel))])
  expect game.order("pia", :switch_off(:kl)) fails :not_your_job("di")
  expect game.order("di", :fly(:span(:kl))) fails :not_aircrew
  expect game.order("di", :take_post(:pilot(:kestrel))) fails :seat_taken("pia")
  _ = game.order("di", :take_post(:pilot(:osprey)))
  expect game.order("pia", :switch_off(:kl)) == ["pia switches KL OFF."]
}

test "a helicopter that its crew has left goes home" {
  var game = started_with([("pia", :pilot(:osprey))])
  expect game.order("pia", :fly(:span(:kp))) == ["Osprey is flying to KP, 2 min away, with 500 L."]
  expect game.pass(2) == ["Osprey is hovering at KP in 14 kt, with 490 L."]
  _ = game.order("pia", :take_post(:watcher))
  expect game.pass(5).last() == "Osprey is on the ground at Port, with 500 L."
}

// Wen is mending KP, and Kestrel is overhead.
fn job_under_way() -> Game {
  var game =
    started_with([("di", :dispatcher), ("pia", :pilot(:kestrel)), ("wen", :worker(:kestrel))])
  expect game.order("wen", :fly(:span(:kp))) fails :not_your_job("pia")
  _ = game.order("pia", :fly(:span(:kp)))
  expect game.order("wen", :work(:mending)) fails :not_hovering
  _ = game.pass(2)
  expect game.order("wen", :work(:mending)) fails :span_is_live
  _ = game.order("di", :switch_off(:kp))
  expect game.order("pia", :work(:mending)) fails :not_a_worker
  _ = game.order("wen", :work(:mending))
  game
}

test "a span is mended, and comes back on only when the worker is off it" {
  var game = job_under_way()

  // KP has 60% of wear, and gains one more from its salt. Meanwhile, a worn IL takes its load.
  expect game.pass(16)
    == ["IL is OVERLOADED. At 101% load, it trips in 100 min.", "wen has finished mending KP."]
  expect game.order("di", :switch_on(:kp)) fails :locked_out(["wen"])
  (name, order) = each(("wen", Order.detach), ("pia", Order.hoist))
  expect game.order(name, order)[0] == "wen is winched aboard Kestrel."
  expect game.order("wen", :detach) fails :not_attached
  expect game.order("pia", :hoist) fails :nobody_below
  _ = game.order("di", :switch_on(:kp))
  expect game.shift.line(:kp).limit_kw() == Span.kp.rating_kw
}

test "a worker who's left behind works on slowly, until another helicopter comes" {
  var game = job_under_way(), news = game.order("pia", :fly(:place(:port)))
  wear = game.shift.line(:kp).wear
  _ = game.pass(5)
  expect game.shift.line(:kp).wear == wear - 10
  expect game.order("wen", :detach) fails :nobody_overhead
  expect game.order("wen", :take_post(:watcher)) fails :still_attached

  game.join(edit news, "oz")
  _ = game.order("oz", :take_post(:pilot(:osprey)))
  _ = game.order("oz", :fly(:span(:kp)))
  _ = game.pass(2)
  _ = game.order("wen", :detach)
  expect game.post("wen") == :worker(:osprey)
  expect game.order("wen", :take_post(:watcher)) fails :not_at_port
  expect game.order("di", :take_post(:worker(:osprey))) fails :in_the_air
}

test "a worker who's left behind can still change jobs" {
  var game = job_under_way()
  _ = game.order("pia", :fly(:place(:port)))
  _ = game.order("wen", :work(:washing))
  expect game.pass(8).has("wen has finished washing KP.")
}

test "a worker changes roles at the Port, and in no village" {
  var game = started_with([("wen", :worker(:kestrel))])
  _ = game.order("wen", :fly(:place(each(island.Place.all.filter(place => place is not :port)))))
  _ = game.pass(20)
  expect game.order("wen", :take_post(:dispatcher)) fails :not_at_port
  _ = game.order("wen", :fly(:place(:port)))
  _ = game.pass(20)
  expect game.order("wen", :take_post(:dispatcher)) == ["wen is now the dispatcher."]
}

test "a storm strands a worker, and the span stays locked out" {
  var game = job_under_way()
  _ = game.order("pia", :fly(:place(:port)))
  while game.shift.wind().knots <= 30 { _ = game.pass(1) }
  _ = game.order("pia", :fly(:span(:kp)))
  _ = game.pass(2)
  expect game.order("wen", :detach) fails :too_windy(31, 30)
  expect game.order("pia", :hoist) fails :too_windy(31, 30)
  expect game.order("di", :switch_on(:kp)) fails :locked_out(["wen"])
}

test "a worker who leaves the game climbs down, and the span stays off" {
  var game = job_under_way(), news = News()
  game.leave(edit news, "wen")
  expect news[0] == "wen climbs down from KP." and not game.shift.line(:kp).is_on
  _ = game.order("di", :switch_on(:kp))
}

test "a worker who's on a span at nightfall starts the next day at the Port" {
  var game = job_under_way()
  _ = game.pass(day.last_minute)
  expect game.day_number == 2 and game.span_of("wen") is none
  expect game.helicopter(:kestrel).status == :landed(:port)
}

// Plays a day on a grid that's made as good as new each minute, so that the only demand that's lost
// is that of two villages, each cut off for its first minutes. Returns the day's verdict.
fn Game.play_day(edit self, aldwick_dark: Int = 0, juniper_dark: Int = 0) -> Text {
  _ = @order("di", :start)
  for minute in 0..day.last_minute {
    for span in Span.all {
      @shift.line(span) = Line(span, 0, 0)
      is_cut = (span.touches(:aldwick) and minute < aldwick_dark)
        or (span.touches(:juniper) and minute < juniper_dark)
      if is_cut { @shift.line(span).switch_off() }
    }

    _ = @pass(1)
  }

  @pass(1)[0]
}

// The island wants 1,594,888 kW-minutes in a day, and 5% of that is 79,744.4.
test "a day that loses 79,744 kW-minutes is just won" {
  var game = game_with([("di", :dispatcher)])
  expect game.play_day(aldwick_dark: 20, juniper_dark: 340)
    == "Day 1 is over, with 95.0% of the demand met. The island thanks you: you WIN."
  expect game.shift.level == 2
}

test "a day that loses 79,745 kW-minutes is just lost, and isn't shown as 95%" {
  var game = game_with([("di", :dispatcher)])
  expect game.play_day(aldwick_dark: 279, juniper_dark: 178)
    == "Day 1 is over, with 94.9% of the demand met. Too many suppers went cold: you LOSE."
  expect game.shift.level == 1
}

test "each win brings a more battered grid, up to level 5, where a win or a loss stays" {
  var game = game_with([("di", :dispatcher)])
  for level in [2, 3, 4, 5, 5, 5] {
    expect game.play_day().ends_with("100.0% of the demand met. The island thanks you: you WIN.")
    expect game.shift.level == level
    expect game.shift.lines.count(state => state.wear >= 55) == 2 + 2 * level
  }

  expect game.play_day(juniper_dark: day.last_minute).ends_with("you LOSE.")
  expect game.shift.level == 5 and game.day_number == 8 and game.post("di") == :dispatcher
}

test "a pilot who takes off with too little fuel isn't told that it's enough" {
  var game = started_with([("pia", :pilot(:kestrel))])
  _ = game.order("pia", :fly(:span(:bc)))
  var heard = News()
  while game.helicopter(:kestrel).fuel > 40 { heard += game.pass(1) }
  expect heard.has("Kestrel is LOW ON FUEL, with just enough to reach the Port.")

  // She lands at Corrie instead, and tries for the Port from there.
  _ = game.order("pia", :fly(:place(:corrie)))
  expect game.pass(2).last()?.starts_with("Kestrel is on the ground at Corrie") == true
  _ = game.order("pia", :fly(:place(:port)))
  expect game.pass(10).filter(line => line.starts_with("Kestrel")) == [
    "Kestrel is LOW ON FUEL, with too little to reach the Port.",
    "Kestrel has RUN DRY, and glides into a field. A truck will take 40 min.",
  ]
}

// Pia sets out in this minute, hovers at AB until she has this much fuel, and lands at Brindle.
// Returns what the radio says of her flight from there to the Port.
fn flight_home(minute: Int, liters: Int) -> News {
  var game = started_with([("pia", :pilot(:kestrel))])
  _ = game.pass(minute)
  _ = game.order("pia", :fly(:span(:ab)))
  while game.helicopter(:kestrel).fuel > liters { _ = game.pass(1) }
  _ = game.order("pia", :fly(:place(:brindle)))
  while game.helicopter(:kestrel).is_airborne() { _ = game.pass(1) }

  var heard = game.order("pia", :fly(:place(:port)))
  while game.helicopter(:kestrel).is_airborne() { heard += game.pass(1) }
  heard.filter(line => line.starts_with("Kestrel"))
}

test "a pilot who'll run dry on the way home isn't told that she has enough" {
  expect flight_home(minute: 210, liters: 80) == [
    "Kestrel is flying to Port, 15 min away, with 71 L.",
    "Kestrel is LOW ON FUEL, with too little to reach the Port.",
    "Kestrel has RUN DRY, and glides into a field. A truck will take 40 min.",
  ]
}

test "a pilot who'll get home isn't told that she has too little" {
  expect flight_home(minute: 30, liters: 70) == [
    "Kestrel is flying to Port, 11 min away, with 58 L.",
    "Kestrel is LOW ON FUEL, with just enough to reach the Port.",
    "Kestrel is on the ground at Port, with 3 L.",
  ]
}

test "a watcher can't start the day" {
  var game = game_with([("di", :dispatcher)]), news = News()
  game.join(edit news, "val")
  expect game.order("val", :start) fails :only_watching
}

test "the radio gives a bulletin every hour" {
  var game = started_with([("di", :dispatcher)])
  for minute in 1..=day.last_minute {
    expect game.pass(1).any(line => line.starts_with("Wind ")) == (minute % 60 == 0)
  }
}

// Wen and Will are both on KP, and Kestrel and Osprey, which brought them, are overhead.
fn two_on_a_span() -> Game {
  var game = job_under_way(), news = News()
  game.join(edit news, "will")
  _ = game.order("will", :take_post(:worker(:osprey)))
  _ = game.order("will", :fly(:span(:kp)))
  _ = game.pass(2)
  _ = game.order("will", :work(:washing))
  game
}

test "a span is called clear only when its last worker has left, each by their own helicopter" {
  var game = two_on_a_span()
  expect game.order("will", :detach) == ["will is winched aboard Osprey."]
  expect game.order("di", :switch_on(:kp)) fails :locked_out(["wen"])
  expect game.order("wen", :detach)
    == ["wen is winched aboard Kestrel.", "KP is clear of workers, and still off."]
}

test "a hoist lifts everyone off the span" {
  var game = two_on_a_span()
  expect game.order("pia", :hoist) == [
    "wen is winched aboard Kestrel.",
    "will is winched aboard Kestrel.",
    "KP is clear of workers, and still off.",
  ]
  expect game.holders(:worker(:kestrel)) == ["wen", "will"]
}

test "the winch works in 30 kt, and lowers nobody in 31" {
  var game = started_with([("wen", :worker(:kestrel))])
  while game.shift.wind().knots < 29 { _ = game.pass(1) }
  _ = game.order("wen", :fly(:span(:kp)))
  _ = game.order("wen", :switch_off(:kp))
  while game.shift.wind().knots < 30 { _ = game.pass(1) }
  _ = game.order("wen", :work(:waiting))
  _ = game.order("wen", :detach)
  while game.shift.wind().knots < 31 { _ = game.pass(1) }
  expect game.order("wen", :work(:waiting)) fails :too_windy(31, 30)
}

// Lets that many minutes pass, and returns what the radio says of players who are away.
fn Game.away_news(edit self, minutes: Int) -> News {
  @pass(minutes).filter(line => line.contains(" is away"))
}

test "a dispatcher or a pilot is away after 30 quiet minutes, and back at their next line" {
  var game = started_with([("ann", each(Post.dispatcher, :pilot(:petrel)))])
  for _ in 0..2 {
    expect game.away_news(29) == [] and not game.is_away("ann")
    expect game.away_news(1) == ["ann is away, so the crew may cover."] and game.is_away("ann")
    expect game.away_news(100) == [] and game.is_away("ann")
    expect game.blank_line("ann") == ["ann is back."] and not game.is_away("ann")
    expect game.blank_line("ann") == []
  }
}

test "workers and watchers are never away, and start afresh in a seat" {
  var game = started_with([("wen", :worker(:kestrel)), ("val", :watcher)])
  name = each("wen", "val")
  expect game.away_news(100) == [] and not game.is_away(name)
  expect game.order(name, :take_post(:dispatcher)) == ["{name} is now the dispatcher."]
  expect game.away_news(29) == []
  expect game.away_news(1) == ["{name} is away, so the crew may cover."]
}

test "players who go away in the same minute are each announced" {
  var game = started_with([("di", :dispatcher), ("pia", :pilot(:osprey))])
  expect game.away_news(30)
    == ["di is away, so the crew may cover.", "pia is away, so the crew may cover."]
}

test "a player who's away at nightfall is still away the next day, and it isn't said again" {
  var game = started_with([("wen", :worker(:kestrel)), ("di", :dispatcher)])
  _ = game.pass(day.last_minute - 30)
  _ = game.blank_line("di")
  expect game.away_news(30) == ["di is away, so the crew may cover."]
  expect game.away_news(100) == [] and game.day_number == 2 and game.is_away("di")
  _ = game.order("wen", :start)
  expect game.away_news(100) == [] and game.is_away("di")
}

test "any pilot or worker switches for a dispatcher who's away, and what they did stands" {
  var game =
    started_with([("di", :dispatcher), ("bo", each(Post.pilot(:osprey), :worker(:petrel)))])
  _ = game.pass(29)
  expect game.order("bo", :switch_off(:kl)) fails :not_your_job("di")
  _ = game.pass(1)
  expect game.order("bo", :switch_off(:kl)) == ["bo switches KL OFF."]
  expect game.order("bo", :switch_off(:ab)) == ["bo switches AB OFF."]
  expect game.order("bo", :switch_on(:ab)) == ["bo switches AB ON."]
  expect game.blank_line("di") == ["di is back."] and not game.shift.line(:kl).is_on
  expect game.order("bo", :switch_on(:kl)) fails :not_your_job("di")
}

test "only a helicopter's own workers fly and hoist for its pilot who's away" {
  var game = job_under_way(), news = News()
  game.join(edit news, "will")
  _ = game.order("will", :take_post(:worker(:osprey)))

  // Pia's last line was the one that was refused, just before Wen began.
  _ = game.pass(29)
  expect game.order("wen", :hoist) fails :not_your_job("pia")
  _ = game.pass(1)
  expect game.order("di", :hoist) fails :not_aircrew
  expect game.order("will", :hoist) fails :not_hovering
  expect game.order("will", :fly(:span(:kl)))[0].starts_with("Osprey is flying")
  expect game.order("wen", :hoist)[0] == "wen is winched aboard Kestrel."
  expect game.order("wen", :fly(:span(:kl)))[0].starts_with("Kestrel is flying to KL")

  expect game.blank_line("pia") == ["pia is back."]
  expect game.helicopter(:kestrel).status is :flying(:span(:kl), _)
  expect game.order("wen", :fly(:place(:port))) fails :not_your_job("pia")
}

test "a seat can be taken once its holder is away, and they're then watching" {
  (seat, title) =
    each((Post.dispatcher, "the dispatcher"), (Post.pilot(:osprey), "the pilot of Osprey"))
  post = each(Post.watcher, :pilot(:petrel), :worker(:kestrel))
  var game = started_with([("ann", seat), ("cy", post)])
  _ = game.pass(29)
  expect game.order("cy", :take_post(seat)) fails :seat_taken("ann")
  _ = game.pass(1)
  expect game.order("cy", :take_post(seat)) == ["ann is now just watching.", "cy is now {title}."]
  expect game.holders(seat) == ["cy"] and game.post("ann") == :watcher
  expect game.blank_line("ann") == []
  expect game.order("ann", :take_post(seat)) fails :seat_taken("cy")
}

test "a pilot who's away is replaced in mid-flight, and the helicopter stays where it is" {
  var game = job_under_way()
  _ = game.pass(30)
  expect game.order("wen", :take_post(:pilot(:kestrel))) fails :still_attached
  expect game.post("pia") == :pilot(:kestrel)
  expect game.order("di", :take_post(:pilot(:kestrel)))
    == ["di is back.", "pia is now just watching.", "di is now the pilot of Kestrel."]
  expect game.helicopter(:kestrel).status == :hovering(:kp) and game.span_of("wen") == :kp
}

test "taking a role that many can share puts no quiet player out of it" {
  post = each(Post.watcher, :worker(:kestrel))
  var game = started_with([("di", :dispatcher), ("ann", post)])
  _ = game.pass(30)
  _ = game.order("di", :take_post(post))
  expect game.holders(post) == ["di", "ann"]
}

test "whoever may switch may ration" {
  var game = game_with([("di", :dispatcher), ("bo", :worker(:kestrel)), ("val", :watcher)])
  expect game.order("di", :ration(:kelpie, 60)) fails :not_started
  _ = game.order("di", :start)
  expect game.order("val", :ration(:kelpie, 60)) fails :only_watching
  expect game.order("di", :ration(:kelpie, 60)) == ["di rations Kelpie to 60%."]
  expect game.order("di", :ration(:kelpie, 60)) fails :already_at(:kelpie, 60)
  expect game.order("bo", :ration(:kelpie, 60)) fails :not_your_job("di")
  _ = game.order("di", :take_post(:watcher))
  expect game.order("bo", :ration(:kelpie, 100)) == ["bo puts Kelpie back on full power."]
}

test "loads, heat and alarms follow a ration at once" {
  var game = started_with([("di", :dispatcher)])
  _ = game.pass(60)
  overloaded = game.order("di", :switch_off(:kp)).last()
  expect overloaded == "IL is OVERLOADED. At 103% load, it trips in 100 min."
  _ = game.pass(3)
  expect game.shift.line(:il).heat == 3
  expect game.order("di", :ration(:kelpie, 50)) == ["di rations Kelpie to 50%.", "IL is cooling."]
  _ = game.pass(1)
  expect game.shift.line(:il).heat == 0
  expect game.order("di", :ration(:kelpie, 100)).last() == overloaded
}

test "a ration that's lifted within its minute costs nothing" {
  var game = started_with([("di", :dispatcher)])
  _ = game.order("di", :ration(:kelpie, 50))
  _ = game.order("di", :ration(:kelpie, 100))
  _ = game.pass(1)
  expect game.shift.supply(:kelpie).minutes_left() == 60 and game.shift.lost_kw_minutes == 0
}

test "each new day has no rations, and full patience" {
  var game = started_with([("di", :dispatcher)])
  _ = game.order("di", :ration(:kelpie, 50))
  _ = game.pass(day.last_minute)
  expect game.order("di", :ration(:kelpie, 50)) fails :had_enough(:kelpie)
  _ = game.order("di", :ration(:aldwick, 50))
  _ = game.pass(1)
  expect game.shift.supplies.all(each => each.share == 100 and each.minutes_left() == 60)
}

fn Game.village_shares(self) -> List<Int> {
  @shift.supplies.filter(each => not each.place.is_generator).map(each => Int(each.share))
}

test "whoever may switch may ration the island" {
  var game = game_with([("di", :dispatcher), ("bo", each(Post.pilot(:osprey), :worker(:kestrel)))])
  expect game.order("di", :ration_island(80)) fails :not_started
  _ = game.order("di", :start)
  _ = game.pass(29)
  expect game.order("bo", :ration_island(each(80, 100))) fails :not_your_job("di")
  _ = game.pass(1)
  expect game.order("bo", :ration_island(80)) == ["bo rations the island to 80%."]
}

test "rationing the island leaves out the villages that have had enough" {
  var game = started_with([("di", :dispatcher)])
  _ = game.order("di", :ration(:kelpie, 50))
  _ = game.order("di", :ration(:corrie, 50))
  _ = game.pass(60)
  expect game.order("di", :ration_island(80))
    == ["di is back.", "di rations the island to 80%. Left out, having had enough: Corrie, Kelpie."]
  expect game.village_shares() == [80, 80, 100, 80, 80, 80, 80, 80, 80, 80, 100, 80]
  expect game.order("di", :ration_island(80)) fails :island_already_at(80, [:corrie, :kelpie])
  expect game.order("di", :ration_island(100)) == ["di puts the island back on full power."]
  expect game.village_shares() == List.filled(12, 100)
}

test "the island can't be rationed once every village has had enough" {
  var game = started_with([("di", :dispatcher)])
  _ = game.order("di", :ration_island(80))
  _ = game.pass(59)
  _ = game.order("di", :ration_island(70))
  expect game.pass(1).count(line => line.contains("has had enough")) == 12
  expect game.order("di", :ration_island(70)) fails :island_had_enough
  expect game.order("di", :ration_island(100)) fails :island_already_at(100, [])
}

// Lets the clock run to that time, and returns what the radio says, with the time of each line.
fn Game.pass_until(edit self, time: Str) -> News {
  var heard = News()
  while day.clock(@shift.minute) != time {
    for line in @pass(1) { heard.push("[{day.clock(@shift.minute)}] {line}") }
  }

  heard
}

test "the radio warns again when an overload gets much worse" {
  var game = started_with([("ann", :dispatcher)], seed: 68)
  _ = game.pass_until("18:43")
  heard = game.pass_until("18:49")
  expect heard.filter(line => line.contains("CF")) == [
    "[18:44] CF is OVERLOADED. At 101% load, it trips in 100 min.",
    "[18:47] CF is heating FASTER. At 221% load, it trips in 4 min.",
    "[18:48] CF is heating FASTER. At 654% load, it trips in 1 min.",
    "[18:49] CF has overheated and TRIPPED off.",
  ]

  // BC gets much worse too, but just as it starts to glow.
  about_bc = heard.filter(line => line.starts_with("[18:47] BC"))
  expect about_bc.size == 1 and about_bc[0].starts_with("[18:47] BC is GLOWING.")
}

test "an order that makes an overload much worse is warned of at once" {
  var game = started_with([("ann", :dispatcher)])
  _ = game.order("ann", :switch_off(:kp))
  expect game.order("ann", :switch_off(:gp))
    .any(line => line.starts_with("IT is OVERLOADED.") and line.ends_with(" 100 min."))
  expect game.order("ann", :switch_off(:bt)) == [
    "ann switches BT OFF.",
    "HI is OVERLOADED. At 105% load, it trips in 100 min.",
    "IT is heating FASTER. At 129% load, it trips in 17 min.",
  ]

  about_it = game.pass_until("14:17").filter(line => line.contains(" IT "))
  expect about_it[0].starts_with("[14:10] IT is GLOWING.")
  expect about_it[1..] == ["[14:17] IT has overheated and TRIPPED off."]
}

test "rising demand brings a new warning each time that the last has become twice too long" {
  var game = started_with([("ann", :dispatcher)])
  expect game.pass_until("18:18").filter(line => line.contains("FASTER")) == [
    "[17:52] IT is heating FASTER. At 107% load, it trips in 46 min.",
    "[18:04] IT is heating FASTER. At 117% load, it trips in 15 min.",
    "[18:17] KP is heating FASTER. At 106% load, it trips in 43 min.",
    "[18:18] KP is heating FASTER. At 157% load, it trips in 7 min.",
  ]
}

test "a helicopter that goes home by itself lands when the radio said it would" {
  (span, time, announcement, landing) = each(
    (
      Span.kp,
      "14:02",
      "[14:03] Kestrel is flying to Port, 1 min away, with 485 L.",
      "[14:04] Kestrel is on the ground at Port, with 480 L.",
    ),
    (
      Span.cf,
      "14:10",
      "[14:11] Kestrel is flying to Port, 13 min away, with 445 L.",
      "[14:24] Kestrel is on the ground at Port, with 380 L.",
    ),
  )
  var game = started_with([("ann", :pilot(:kestrel))])
  _ = game.order("ann", :fly(:span(span)))
  _ = game.pass_until(time)
  _ = game.order("ann", :take_post(:watcher))
  expect game.pass_until("14:30")[..2] == [announcement, landing]
}

test "a helicopter that goes home by itself is announced before its fuel warning" {
  var game = started_with([("ann", :pilot(:kestrel))])
  _ = game.pass_until("14:21")
  _ = game.order("ann", :fly(:span(:cf)))
  _ = game.pass_until("15:14")
  _ = game.order("ann", :take_post(:watcher))
  expect game.pass(1) == [
    "Kestrel is flying to Port, 13 min away, with 101 L.",
    "Kestrel is LOW ON FUEL, with just enough to reach the Port.",
  ]
}
