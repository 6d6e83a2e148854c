// Who may fly the three helicopters, and what the radio says as they move.
part of game

fn parked_fleet() -> List<Helicopter> { Craft.all.map(_ => Helicopter()) }

fn Game.helicopter(self, craft: Craft) -> edit Helicopter { @fleet[Int(craft)] }

pub fn Game.describe(self, craft: Craft) -> Text {
  "{craft.title} is {@helicopter(craft).describe(@shift.wind())}."
}

// Its pilot may, and so may its workers while the seat is empty or the pilot is away.
spec fn may_fly(game: Game, name: Str, craft: Craft, goal: Destination) -> Bool {
  game.is_running
    and not is_attended_by_another(game, name, :pilot(craft))
    and game.fleet[Int(craft)].can_leave_for(goal)
}

spec fn is_bound_for(game: Game, craft: Craft, goal: Destination) -> Bool {
  game.fleet[Int(craft)].status is :flying(destination, _) and destination == goal
}

// While a helicopter has a pilot who isn't away, nobody else flies it.
spec fn respects_the_pilots(before: Game, after: Game, name: Str) -> Bool {
  every craft: Craft {
    if is_attended_by_another(before, name, :pilot(craft)) {
      after.fleet[Int(craft)] == before.fleet[Int(craft)]
    }
  }
}

fn Game.craft_flown_by(self, name: Str) -> Craft {
  @check_on_duty(name)
  craft = match @post(name) {
    :pilot(own) | :worker(own) => own
    :watcher | :dispatcher => fail Refusal.not_aircrew
  }

  @check_may_act_as(name, :pilot(craft))
  craft
}

fn Game.fly(edit self, edit news: News, craft: Craft, destination: Destination) {
  wind = @shift.wind()
  @helicopter(craft).fly(destination, wind)
  news.push(@describe(craft))
}

fn Game.is_abandoned(self, craft: Craft) -> Bool {
  claim if result { not is_held(@crew, :pilot(craft)) }

  @helicopter(craft).status is :hovering(_)
    and @holders(:pilot(craft)).is_empty()
    and @holders(:worker(craft)).is_empty()
}

// In a minute, a helicopter that's in the air burns fuel, and one that has a pilot keeps its
// course.
spec fn moves_fairly(before: Game, after: Game, craft: Craft) -> Bool {
  (was, now) = (before.fleet[Int(craft)], after.fleet[Int(craft)])
  (was.status is not (:flying(_, _) | :hovering(_)) or now.fuel < was.fuel)
    and (not is_held(before.crew, :pilot(craft)) or keeps_course(was.status, now.status))
}

fn Game.move_fleet(edit self, edit news: News) {
  claim every craft: Craft { moves_fairly(old self, self, craft) }

  wind = @shift.wind()
  for at, craft in Craft.all {
    invariant every each: Craft {
      if Int(each) < at {
        moves_fairly(old self, self, each)
      } else {
        @fleet[Int(each)] == (old @fleet)[Int(each)]
      }
    }

    is_leaving = @is_abandoned(craft)
    if is_leaving {
      @helicopter(craft).fly(:place(:port), wind) catch _ {
        panic("a hovering helicopter can leave")
      }
    }

    // The radio speaks once the minute is flown, which may have landed it or run it dry.
    events = @helicopter(craft).pass_minute(wind)
    if is_leaving and @helicopter(craft).is_airborne() { news.push(@describe(craft)) }
    for event in events {
      news.push(match event {
        :arrived | :refueled => @describe(craft)
        :low_fuel => "{craft.title} is LOW ON FUEL, with just enough to reach the Port."
        :too_little_fuel => "{craft.title} is LOW ON FUEL, with too little to reach the Port."
        :forced_down => "{craft.title} has RUN DRY, and glides into a field. A truck will take {helicopter.truck_minutes} min."
      })
    }
  }
}
