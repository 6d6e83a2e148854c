// The orders that a player can give, and all that is promised of them.
part of game

pub type Order =
  | take_post(Post)
  | start
  | switch_on(Span)
  | switch_off(Span)
  | ration(Village, Share)
  | ration_island(Share)
  | fly(Destination)
  | hoist
  | work(Job)
  | detach

// The terms of these claims are defined in each subject's part.
//
// This is the program's slowest proof, and a small edit to any order can lose it. It leans on the
// claims of take_post, check_may_take, check_may_act_as, check_may_switch, switch_on, switch_off,
// Shift.ration, Shift.ration_island, begin_job, detach, hoist and Warnings.announce_and_record. If
// it fails or slows down, first have that order's own method claim the missing fact.
pub fn Game.obey(edit self, edit news: News, name: Str, order: Order) {
  // An order that's refused changes nothing.
  claim if fails { identical(self, old self) }

  // A seat can be taken unless it's attended, and only then is anybody put out of it.
  claim if order is :take_post(seat) and can_ask_for_seat(old self, name, seat) {
    succeeds == not is_attended(old self, seat)
  }

  claim if order is :take_post(post) and succeeds { gives_post(old self, self, name, post) }
  claim if succeeds { unseats_only_the_absent(old self, self, name, order) }

  // A switch is obeyed whenever it's fair, and it's the only kind of order that moves one.
  claim if order is :switch_on(span) { succeeds == may_switch_on(old self, name, span) }
  claim if order is :switch_off(span) { succeeds == may_switch_off(old self, name, span) }
  claim if succeeds { switches_as_ordered(old @shift, @shift, order) }
  claim respects_the_dispatcher(old self, self, name)

  // So is a ration, which is the only kind that sets a share, and never changes who has light.
  claim if order is :ration(village, share) {
    succeeds == may_ration(old self, name, village, share)
  }

  claim if order is :ration_island(share) { succeeds == may_ration_island(old self, name, share) }
  claim if succeeds { rations_as_ordered(old @shift, @shift, order) }
  claim if order is :ration(_, _) | :ration_island(_) { has_same_light(old @shift, @shift) }

  // Whoever may fly a helicopter with fuel can always leave, and goes where they said.
  claim if order is :fly(goal) and (old @crew).get(name) is some(:pilot(craft) | :worker(craft)) {
    succeeds == may_fly(old self, name, craft, goal) and (fails or is_bound_for(self, craft, goal))
  }

  claim respects_the_pilots(old self, self, name)

  // Whoever gives it, no order leaves a span on if a worker was attached, or is now.
  claim respects_lockouts(old @shift, @shift)

  // Only the winch's orders put anybody on a span or take them off. Only a hoist does that to
  // somebody else, and only that or a change of role touches another's post.
  claim order is :work(_) | :detach | :hoist or has_same_workers(old @shift, @shift)
  claim order is :hoist | :take_post(_) or leaves_others_alone(old self, self, name)

  // No order leaves a span due to trip in under half of what's left of its last warning.
  claim if succeeds { @warnings.are_fair(@shift) }

  // The day that ended is kept until the next is started.
  claim @is_running or identical(@ended_shift, old @ended_shift)

  before = Alarms(@shift)
  match order {
    :take_post(post) => @take_post(edit news, name, post)
    :start => @start(edit news, name)
    :switch_on(span) => @switch_on(edit news, name, span)
    :switch_off(span) => @switch_off(edit news, name, span)
    :ration(village, share) => @ration(edit news, name, village, share)
    :ration_island(share) => @ration_island(edit news, name, share)
    :fly(destination) => @fly(edit news, @craft_flown_by(name), destination)
    :hoist => @hoist(edit news, @craft_flown_by(name))
    :work(job) => @begin_job(edit news, name, job)
    :detach => @detach(edit news, name)
  }

  @warnings.announce_and_record(edit news, before, @shift)
}

fn Game.check_on_duty(self, name: Str) {
  if @post(name) is :watcher { fail Refusal.only_watching }
  if not @is_running { fail Refusal.not_started }
}
