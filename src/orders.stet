// The orders that a player can give, and all that is promised of them.
part of game

pub type Order =
  | take_post(Post)
  | start
  | switch_on(Span)
  | switch_off(Span)
  | ration(Village, Share)
  | ration_island(Share)
  | fly(Destination)
  | hoist
  | work(Job)
  | detach

pub fn Game.obey(edit self, edit news: News, name: Str, order: Order) {
  // Whoever gives it, no order leaves a span on if a worker was attached, or is now.
  claim every at, state in @shift.lines {
    if state.is_on {
      state.workers.size == 0 and (old @shift).lines[at].workers.size == 0
    }
  }

  // While there's a dispatcher who isn't away, nobody else switches a span.
  claim if is_attended_by_another(old self, name, :dispatcher) {
    has_same_switches(old @shift, @shift)
  }

  // While a helicopter has a pilot who isn't away, nobody else flies it.
  claim every craft: Craft {
    if is_attended_by_another(old self, name, :pilot(craft)) {
      @fleet[Int(craft)] == (old @fleet)[Int(craft)]
    }
  }

  // A switch is obeyed whenever it's fair, and it's the only kind of order that moves one.
  claim if order is :switch_off(span) {
    succeeds == (may_switch(old self, name) and (old @shift).line(span).is_on)
  }

  claim if order is :switch_on(span) {
    was = (old @shift).line(span)
    succeeds
      == (may_switch(old self, name)
        and not was.is_on
        and not was.is_snapped
        and was.workers.size == 0)
  }

  claim every span: Span {
    @shift.line(span).is_on == match order {
      :switch_on(named) if succeeds and named == span => true
      :switch_off(named) if succeeds and named == span => false
      else => (old @shift).line(span).is_on
    }
  }

  // A ration is obeyed whenever it's fair, and never changes who has light.
  claim if order is :ration(village, share) {
    was = (old @shift).supply(village)
    succeeds == (may_switch(old self, name) and share != was.share and was.rationed_minutes < 60)
  }

  claim if order is :ration_island(share) {
    succeeds == (may_switch(old self, name) and (old @shift).can_ration_island(share))
  }

  claim if order is :ration(_, _) | :ration_island(_) {
    every place: Place {
      @shift.is_connected(place) == (old @shift).is_connected(place)
    }
  }

  // It sets that one share, or for the island, that of every village with patience left. No other
  // order sets any, and none changes patience or the report.
  claim every at, now in @shift.supplies {
    was = (old @shift).supplies[at]
    now.has_counts_of(was)
      and now.share == match order {
        :ration(village, share) if succeeds and Int(village) == at => share
        :ration_island(share) if succeeds and was.is_patient_village() => share
        else => was.share
      }
  }

  claim @is_running or identical(@ended_shift, old @ended_shift)

  // A pilot with fuel can always leave for somewhere else, and goes where they said.
  claim if order is :fly(goal) and (old @crew).get(name) is some(:pilot(craft)) {
    (succeeds == (old @is_running and (old @fleet)[Int(craft)].can_leave_for(goal)))
      and (fails or (@fleet[Int(craft)].status is :flying(bound_for, _) and bound_for == goal))
  }

  // So can its workers, exactly when its seat is empty or its pilot is away.
  claim if order is :fly(goal) and (old @crew).get(name) is some(:worker(craft)) {
    (succeeds
        == (old @is_running
          and not is_attended(old self, :pilot(craft))
          and (old @fleet)[Int(craft)].can_leave_for(goal)))
      and (fails or (@fleet[Int(craft)].status is :flying(bound_for, _) and bound_for == goal))
  }

  // An order that's refused changes nothing.
  claim if fails { identical(self, old self) }

  // Anyone but a worker, who has to be at the Port, can take a seat unless it's attended.
  claim if order is :take_post(seat) and seat is :dispatcher | :pilot(_) {
    if (old @crew).get(name) is some(:watcher | :dispatcher | :pilot(_)) {
      succeeds == not is_attended(old self, seat)
    }
  }

  claim if order is :take_post(post) and succeeds { @crew.get(name) == post }

  // Nobody is put out of a seat unless they're away and it's asked for, and then they're watching.
  claim every other, post in old @crew {
    if other != name and post is not :worker(_) {
      is_replaced = succeeds and order == :take_post(post) and has_gone_quiet(old self, other)
      @crew.get(other) == if is_replaced { Post.watcher } else { post }
    }
  }

  // Otherwise only a hoist changes anybody else's post, or takes them off a span.
  claim order is :hoist | :take_post(_) or leaves_others_alone(old self, self, name)
  claim if order is :take_post(_) {
    every other: Text {
      if other != name and (old @crew).get(other) is none | some(:worker(_)) {
        @crew.get(other) == (old @crew).get(other)
      }
    }
  }

  // Only the winch's orders put anybody on a span, or take them off it.
  claim if order is not (:work(_) | :detach | :hoist) {
    every at, state in @shift.lines { identical(state.workers, (old @shift).lines[at].workers) }
  }

  // No order leaves a span due to trip in under half of what's left of its last warning.
  claim if succeeds { @shift.has_fair_warnings(@shift.power()) }

  before = @shift.alarms()
  match order {
    :take_post(post) => @take_post(edit news, name, post)
    :start => @start(edit news, name)
    :switch_on(span) => {
      @check_may_switch(name)
      @shift.line(span).switch_on()
      news.push("{name} switches {span.code()} ON.")
    }
    :switch_off(span) => {
      @check_may_switch(name)
      @shift.line(span).switch_off()
      news.push("{name} switches {span.code()} OFF.")
    }
    :ration(village, share) => @ration(edit news, name, village, share)
    :ration_island(share) => @ration_island(edit news, name, share)
    :fly(destination) => @fly(edit news, @craft_flown_by(name), destination)
    :hoist => @hoist(edit news, @craft_flown_by(name))
    :work(job) => @begin_job(edit news, name, job)
    :detach => @detach(edit news, name)
  }

  prove order is :ration(_, _) | :ration_island(_) or @shift.supplies == (old @shift).supplies
  @shift.report_changes(edit news, before)
}

fn Game.check_on_duty(self, name: Str) {
  if @post(name) is :watcher { fail Refusal.only_watching }
  if not @is_running { fail Refusal.not_started }
}
