// The crew, what each of them may do, and the run of days. Nothing here uses a port.
part away, workers

import random { Rng }
import ./day
import ./helicopter { Craft, Destination, Helicopter, keeps_course }
import ./island { Place, Span, Village }
import ./line { Job }
import ./refusal { Refusal, left_out_note }
import ./shift { News, Shift }
import ./supply { Share, full_share }

pub const target_percent = 95  // A shift that meets this much of the demand is won.

pub type Post = watcher | dispatcher | pilot(Craft) | worker(Craft)

pub type Order =
  | take_post(Post)
  | start
  | switch_on(Span)
  | switch_off(Span)
  | ration(Village, Share)
  | ration_island(Share)
  | fly(Destination)
  | hoist
  | work(Job)
  | detach

pub type Game {
  pub readonly shift: Shift,
  pub readonly ended_shift: Shift? = none,  // yesterday's, until today's is started
  pub readonly day_number: Int = 1,
  pub readonly is_running: Bool = false,
  pub readonly crew: Map<Text, Post> = Map(),
  pub readonly fleet: List<Helicopter> = parked_fleet(),
  minutes_played: Int = 0,           // in all the days so far
  heard_at: Map<Text, Int> = Map(),  // what minutes_played was at each player's last line
  rng: Rng,
} where fleet.size == Craft.all.size
  // There's only one dispatcher, and one pilot in each helicopter.
  claim every name, post in @crew {
    every other, other_post in @crew {
      if other_post == post and post is :dispatcher | :pilot(_) { other == name }
    }
  }
  // Everyone has a count of quiet minutes, and it's never below 0.
  claim every name, _ in @crew {
    @heard_at.get(name) is some(minute) and minute <= @minutes_played
  }
  // Whoever locks a span out is a worker who's still in the game, and is on no other span.
  claim every state in @shift.lines {
    every name, _ in state.workers { @crew.get(name) is some(:worker(_)) }
  }
  claim every at, state in @shift.lines {
    every other_at, other in @shift.lines {
      every name, _ in state.workers { other_at == at or not other.workers.has(name) }
    }
  }
  // Joining, leaving and whatever is added later touch no switch and no helicopter, and neither
  // start nor stop the day.
  claim every pub method except [obey, pass_minute] {
    has_same_switches(old @shift, @shift)
      and @fleet == old @fleet
      and @is_running == old @is_running
  }
  // Nor do they touch a ration, a village's patience or the report.
  claim every pub method except [obey, pass_minute] {
    @shift.supplies == (old @shift).supplies and identical(@ended_shift, old @ended_shift)
  }
  // The day that ended is kept for just as long as the next is waiting to start.
  claim @day_number >= 1 and (@ended_shift is none) == (@is_running or @day_number == 1)
  // Only the clock changes the time, the score or the level.
  claim every pub method except [pass_minute] {
    @shift.minute == (old @shift).minute
      and @minutes_played == old @minutes_played
      and @shift.level == (old @shift).level
      and @shift.wanted_kw_minutes == (old @shift).wanted_kw_minutes
      and @shift.lost_kw_minutes == (old @shift).lost_kw_minutes
  }
  // Only a player's own line starts their count again. No order does, and nor does the clock.
  claim every pub method except [hear, join, leave] { identical(@heard_at, old @heard_at) }

spec fn has_same_switches(before: Shift, after: Shift) -> Bool {
  every at, state in after.lines { state.is_on == before.lines[at].is_on }
}

pub fn Game.new(seed: Int) -> Game { Game { shift: Shift(seed, 1), rng: random.stream(seed, 1) } }

fn parked_fleet() -> List<Helicopter> { Craft.all.map(_ => Helicopter()) }

// Whether everyone but `name` has the post that they had, and is on the span that they were.
spec fn leaves_others_alone(before: Game, after: Game, name: Str) -> Bool {
  every other: Text {
    if other != name {
      after.crew.get(other) == before.crew.get(other) and every at, state in after.shift.lines {
        state.workers.has(other) == before.shift.lines[at].workers.has(other)
      }
    }
  }
}

pub fn Game.join(edit self, edit news: News, name: Str) {
  require not @crew.has(name)
  claim @crew.get(name) == :watcher and leaves_others_alone(old self, self, name)
  claim @has_just_heard(old self, name)

  @crew[name] = :watcher
  @heard_at[name] = @minutes_played
  news.push("{name} joins the crew.")
}

pub fn Game.leave(edit self, edit news: News, name: Str) {
  claim not @crew.has(name) and leaves_others_alone(old self, self, name)
  claim @keeps_other_counts(old self, name)

  if @span_of(name) is some(span) {
    news.push("{name} climbs down from {span.code()}.")
    @release(edit news, name, span)
  }

  @crew.retain((other, _) => other != name)
  @heard_at.swap_remove(name)
  news.push("{name} leaves the crew.")
}

pub fn Game.post(self, name: Str) -> Post { @crew.get(name) else panic("a player has joined") }

pub fn Game.holders(self, post: Post) -> List<Text> {
  @crew.keys().filter(name => @crew.get(name) == post)
}

fn Game.helicopter(self, craft: Craft) -> edit Helicopter { @fleet[Int(craft)] }

pub fn Game.describe(self, craft: Craft) -> Text {
  "{craft.title} is {@helicopter(craft).describe(@shift.wind())}."
}

spec fn is_held(crew: Map<Text, Post>, seat: Post) -> Bool {
  any _, post in crew { post == seat }
}

// Whether somebody holds the seat who has typed a line in the last 30 minutes.
spec fn is_attended(game: Game, seat: Post) -> Bool {
  any holder, post in game.crew { post == seat and not has_gone_quiet(game, holder) }
}

spec fn is_attended_by_another(game: Game, name: Str, seat: Post) -> Bool {
  game.crew.get(name) != seat and is_attended(game, seat)
}

spec fn may_switch(game: Game, name: Str) -> Bool {
  game.is_running
    and game.crew.get(name) is some(:dispatcher | :pilot(_) | :worker(_))
    and not is_attended_by_another(game, name, :dispatcher)
}

pub fn Game.obey(edit self, edit news: News, name: Str, order: Order) {
  // Whoever gives it, no order leaves a span on if a worker was attached, or is now.
  claim every at, state in @shift.lines {
    if state.is_on {
      state.workers.size == 0 and (old @shift).lines[at].workers.size == 0
    }
  }

  // While there's a dispatcher who isn't away, nobody else switches a span.
  claim if is_attended_by_another(old self, name, :dispatcher) {
    has_same_switches(old @shift, @shift)
  }

  // While a helicopter has a pilot who isn't away, nobody else flies it.
  claim every craft: Craft {
    if is_attended_by_another(old self, name, :pilot(craft)) {
      @fleet[Int(craft)] == (old @fleet)[Int(craft)]
    }
  }

  // A switch is obeyed whenever it's fair, and it's the only kind of order that moves one.
  claim if order is :switch_off(span) {
    succeeds == (may_switch(old self, name) and (old @shift).line(span).is_on)
  }

  claim if order is :switch_on(span) {
    was = (old @shift).line(span)
    succeeds
      == (may_switch(old self, name)
        and not was.is_on
        and not was.is_snapped
        and was.workers.size == 0)
  }

  claim every span: Span {
    @shift.line(span).is_on == match order {
      :switch_on(named) if succeeds and named == span => true
      :switch_off(named) if succeeds and named == span => false
      else => (old @shift).line(span).is_on
    }
  }

  // A ration is obeyed whenever it's fair, and never changes who has light.
  claim if order is :ration(village, share) {
    was = (old @shift).supply(village)
    succeeds == (may_switch(old self, name) and share != was.share and was.rationed_minutes < 60)
  }

  claim if order is :ration_island(share) {
    succeeds == (may_switch(old self, name) and (old @shift).can_ration_island(share))
  }

  claim if order is :ration(_, _) | :ration_island(_) {
    every place: Place {
      @shift.is_connected(place) == (old @shift).is_connected(place)
    }
  }

  // It sets that one share, or for the island, that of every village with patience left. No other
  // order sets any, and none changes patience or the report.
  claim every at, now in @shift.supplies {
    was = (old @shift).supplies[at]
    now.has_counts_of(was)
      and now.share == match order {
        :ration(village, share) if succeeds and Int(village) == at => share
        :ration_island(share) if succeeds and was.is_patient_village() => share
        else => was.share
      }
  }

  claim @is_running or identical(@ended_shift, old @ended_shift)

  // A pilot with fuel can always leave for somewhere else, and goes where they said.
  claim if order is :fly(goal) and (old @crew).get(name) is some(:pilot(craft)) {
    (succeeds == (old @is_running and (old @fleet)[Int(craft)].can_leave_for(goal)))
      and (fails or (@fleet[Int(craft)].status is :flying(bound_for, _) and bound_for == goal))
  }

  // So can its workers, exactly when its seat is empty or its pilot is away.
  claim if order is :fly(goal) and (old @crew).get(name) is some(:worker(craft)) {
    (succeeds
        == (old @is_running
          and not is_attended(old self, :pilot(craft))
          and (old @fleet)[Int(craft)].can_leave_for(goal)))
      and (fails or (@fleet[Int(craft)].status is :flying(bound_for, _) and bound_for == goal))
  }

  // An order that's refused changes nothing.
  claim if fails { identical(self, old self) }

  // Anyone but a worker, who has to be at the Port, can take a seat unless it's attended.
  claim if order is :take_post(seat) and seat is :dispatcher | :pilot(_) {
    if (old @crew).get(name) is some(:watcher | :dispatcher | :pilot(_)) {
      succeeds == not is_attended(old self, seat)
    }
  }

  claim if order is :take_post(post) and succeeds { @crew.get(name) == post }

  // Nobody is put out of a seat unless they're away and it's asked for, and then they're watching.
  claim every other, post in old @crew {
    if other != name and post is not :worker(_) {
      is_replaced = succeeds and order == :take_post(post) and has_gone_quiet(old self, other)
      @crew.get(other) == if is_replaced { Post.watcher } else { post }
    }
  }

  // Otherwise only a hoist changes anybody else's post, or takes them off a span.
  claim order is :hoist | :take_post(_) or leaves_others_alone(old self, self, name)
  claim if order is :take_post(_) {
    every other: Text {
      if other != name and (old @crew).get(other) is none | some(:worker(_)) {
        @crew.get(other) == (old @crew).get(other)
      }
    }
  }

  // Only the winch's orders put anybody on a span, or take them off it.
  claim if order is not (:work(_) | :detach | :hoist) {
    every at, state in @shift.lines { identical(state.workers, (old @shift).lines[at].workers) }
  }

  // No order leaves a span due to trip in under half of what's left of its last warning.
  claim if succeeds { @shift.has_fair_warnings(@shift.power()) }

  before = @shift.alarms()
  match order {
    :take_post(post) => @take_post(edit news, name, post)
    :start => @start(edit news, name)
    :switch_on(span) => {
      @check_may_switch(name)
      @shift.line(span).switch_on()
      news.push("{name} switches {span.code()} ON.")
    }
    :switch_off(span) => {
      @check_may_switch(name)
      @shift.line(span).switch_off()
      news.push("{name} switches {span.code()} OFF.")
    }
    :ration(village, share) => @ration(edit news, name, village, share)
    :ration_island(share) => @ration_island(edit news, name, share)
    :fly(destination) => @fly(edit news, @craft_flown_by(name), destination)
    :hoist => @hoist(edit news, @craft_flown_by(name))
    :work(job) => @begin_job(edit news, name, job)
    :detach => @detach(edit news, name)
  }

  prove order is :ration(_, _) | :ration_island(_) or @shift.supplies == (old @shift).supplies
  @shift.report_changes(edit news, before)
}

fn Game.check_may_take(self, name: Str, post: Post) {
  claim if post.is_seat() and @crew.get(name) is some(:watcher | :dispatcher | :pilot(_)) {
    fails == is_attended(self, post)
  }

  if @span_of(name) is not none { fail Refusal.still_attached }
  if @post(name) is :worker(craft) and @helicopter(craft).status is not :landed(:port) {
    fail Refusal.not_at_port
  }

  match post {
    :watcher => {}
    :dispatcher | :pilot(_) => if @holders(post).first() is some(holder) and not @is_away(holder) {
      fail Refusal.seat_taken(holder)
    }
    :worker(craft) => if @helicopter(craft).is_airborne() { fail Refusal.in_the_air }
  }
}

fn Game.take_post(edit self, edit news: News, name: Str, post: Post) {
  claim if succeeds { @crew.get(name) == post }
  claim every other, held in old @crew {
    if other != name {
      is_replaced = succeeds and held == post and post.is_seat() and has_gone_quiet(old self, other)
      @crew.get(other) == if is_replaced { Post.watcher } else { held }
    }
  }

  @check_may_take(name, post)
  if post.is_seat() and @holders(post).first() is some(absent) {
    @crew[absent] = :watcher
    news.push(new_post_text(absent, :watcher))
  }

  @crew[name] = post
  news.push(new_post_text(name, post))
}

fn new_post_text(name: Str, post: Post) -> Text {
  match post {
    :watcher => "{name} is now just watching."
    :dispatcher => "{name} is now the dispatcher."
    :pilot(craft) => "{name} is now the pilot of {craft.title}."
    :worker(craft) => "{name} is now a worker aboard {craft.title}."
  }
}

fn Game.start(edit self, edit news: News, name: Str) {
  if @post(name) is :watcher { fail Refusal.only_watching }
  if @is_running { fail Refusal.already_started }
  @is_running = true
  @ended_shift = none
  news.push("{name} starts day {@day_number}. Meet {target_percent}% of the demand until 22:00.")
}

fn Game.check_on_duty(self, name: Str) {
  if @post(name) is :watcher { fail Refusal.only_watching }
  if not @is_running { fail Refusal.not_started }
}

fn Game.check_may_switch(self, name: Str) {
  claim succeeds == may_switch(self, name)

  @check_on_duty(name)
  @check_may_act_as(name, :dispatcher)
}

fn Game.ration(edit self, edit news: News, name: Str, village: Village, share: Share) {
  @check_may_switch(name)
  @shift.ration(village, share)
  news.push(
    if share == full_share {
      "{name} puts {village.title} back on full power."
    } else {
      "{name} rations {village.title} to {share}%."
    }
  )
}

fn Game.ration_island(edit self, edit news: News, name: Str, share: Share) {
  @check_may_switch(name)
  @shift.ration_island(share)
  news.push(
    if share == full_share {
      "{name} puts the island back on full power."
    } else {
      "{name} rations the island to {share}%." + left_out_note(" ", @shift.left_out(share))
    }
  )
}

// A seat's work is for whoever holds it. While it's empty or they're away, others may cover.
fn Game.check_may_act_as(self, name: Str, seat: Post) {
  require seat.is_seat()
  claim fails == is_attended_by_another(self, name, seat)

  if @post(name) == seat { return }
  for holder, post in @crew {
    if post == seat and not @is_away(holder) { fail Refusal.not_your_job(holder) }
  }
}

fn Game.craft_flown_by(self, name: Str) -> Craft {
  @check_on_duty(name)
  craft = match @post(name) {
    :pilot(own) | :worker(own) => own
    :watcher | :dispatcher => fail Refusal.not_aircrew
  }

  @check_may_act_as(name, :pilot(craft))
  craft
}

fn Game.fly(edit self, edit news: News, craft: Craft, destination: Destination) {
  wind = @shift.wind()
  @helicopter(craft).fly(destination, wind)
  news.push(@describe(craft))
}

fn Game.is_abandoned(self, craft: Craft) -> Bool {
  claim if result { not is_held(@crew, :pilot(craft)) }

  @helicopter(craft).status is :hovering(_)
    and @holders(:pilot(craft)).is_empty()
    and @holders(:worker(craft)).is_empty()
}

// In a minute, a helicopter that's in the air burns fuel, and one that has a pilot keeps its
// course.
spec fn moves_fairly(before: Game, after: Game, craft: Craft) -> Bool {
  (was, now) = (before.fleet[Int(craft)], after.fleet[Int(craft)])
  (was.status is not (:flying(_, _) | :hovering(_)) or now.fuel < was.fuel)
    and (not is_held(before.crew, :pilot(craft)) or keeps_course(was.status, now.status))
}

fn Game.move_fleet(edit self, edit news: News) {
  claim every craft: Craft { moves_fairly(old self, self, craft) }

  wind = @shift.wind()
  for at, craft in Craft.all {
    invariant every each: Craft {
      if Int(each) < at {
        moves_fairly(old self, self, each)
      } else {
        @fleet[Int(each)] == (old @fleet)[Int(each)]
      }
    }

    is_leaving = @is_abandoned(craft)
    if is_leaving {
      @helicopter(craft).fly(:place(:port), wind) catch _ {
        panic("a hovering helicopter can leave")
      }
    }

    // The radio speaks once the minute is flown, which may have landed it or run it dry.
    reports = @helicopter(craft).pass_minute(wind)
    if is_leaving and @helicopter(craft).is_airborne() { news.push(@describe(craft)) }
    for report in reports {
      news.push(match report {
        :arrived | :refueled => @describe(craft)
        :low_fuel => "{craft.title} is LOW ON FUEL, with just enough to reach the Port."
        :too_little_fuel => "{craft.title} is LOW ON FUEL, with too little to reach the Port."
        :forced_down => "{craft.title} has RUN DRY, and glides into a field. A truck will take {helicopter.truck_minutes} min."
      })
    }
  }
}

// The clock waits for the shift to be started, and stops while nobody is connected.
pub fn Game.pass_minute(edit self, edit news: News) {
  spec is_ticking = old @is_running and (old @crew).size > 0
  spec is_daytime = is_ticking and not (old @shift).is_over()
  claim if not is_ticking { identical(self, old self) }
  claim identical(@crew, old @crew)
  claim if is_daytime { @shift.is_a_minute_after(old @shift) }

  // Every minute of a running day counts toward being away, and no other time does.
  claim @minutes_played == old @minutes_played + if is_daytime { 1 } else { 0 }

  // During the day, the clock switches no span on, and takes nobody off one.
  claim if is_daytime { @shift.keeps_lockouts_of(old @shift) }

  // Nor does it redirect a helicopter that has a pilot, or let one fly for free.
  claim if is_daytime {
    every craft: Craft { moves_fairly(old self, self, craft) }
  }

  // Nor does it leave a span due to trip in under half of what's left of its last warning.
  claim if is_daytime { @shift.has_fair_warnings(@shift.power()) }

  // The next day is scored afresh.
  claim if is_ticking and not is_daytime { @shift.minute == 0 and @shift.wanted_kw_minutes == 0 }

  // It has no rations and full patience, and the report keeps the day that ended.
  claim if is_ticking and not is_daytime {
    (every each in @shift.supplies { each.is_fresh() })
      and @ended_shift is some(ended)
      and identical(ended, old @shift)
  }

  // A day with at most 5% of its demand lost is won, which raises the level as far as 5.
  claim if is_ticking and not is_daytime {
    today = old @shift
    is_won = 100 * today.lost_kw_minutes <= 5 * today.wanted_kw_minutes
    @shift.level == if is_won and today.level < 5 { today.level + 1 } else { today.level }
  }

  // The next day's spans are on, but by then everyone is back at the Port.
  claim if is_ticking and not is_daytime {
    (every state in @shift.lines { state.workers.size == 0 })
      and every each in @fleet { each.status is :landed(:port) }
  }

  if not @is_running or @crew.size == 0 { return }
  if @shift.is_over() { return @end_day(edit news) }

  before = @shift.alarms()
  @shift.pass_minute(edit news)
  @minutes_played += 1
  @move_fleet(edit news)
  @do_jobs(edit news)
  @shift.report_changes(edit news, before)
  @report_newly_away(edit news)
  if @shift.minute % 60 == 0 { news.push(@shift.bulletin()) }
}

fn Game.end_day(edit self, edit news: News) {
  is_won = @shift.score() >= 10 * target_percent
  verdict = if is_won {
    "The island thanks you: you WIN."
  } else {
    "Too many suppers went cold: you LOSE."
  }

  news.push("Day {@day_number} is over, with {@shift.score_text()} of the demand met. {verdict}")

  level = if is_won { min(@shift.level + 1, day.hardest_level) } else { @shift.level }
  @ended_shift = @shift
  @shift = Shift(@rng.below(Int.max_value()), level)
  @fleet = parked_fleet()
  @day_number += 1
  @is_running = false
  news.push(
    "Everyone goes home, and a gale blows all night. Check the board, then start day {@day_number}."
  )
}
