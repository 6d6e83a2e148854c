// The state of a game, what always holds of it, and how players join and leave. Its parts have the
// rest of the rules. Nothing here uses a port.
part orders, seats, away, switches, rations, fleet, workers, clock

import random { Rng }
import ./alarms { Alarms, Warnings }
import ./day
import ./helicopter { Craft, Destination, Helicopter, keeps_course }
import ./island { Place, Span, Village }
import ./left_out
import ./line { Job }
import ./refusal { Refusal }
import ./shift { News, Shift }
import ./supply { Share, full_share }

pub type Game {
  pub readonly shift: Shift,
  pub readonly ended_shift: Shift? = none,  // yesterday's, until today's is started
  pub readonly day_number: Int = 1,
  pub readonly is_running: Bool = false,
  pub readonly crew: Map<Text, Post> = Map(),
  pub readonly fleet: List<Helicopter> = parked_fleet(),
  minutes_played: Int = 0,           // in all the days so far
  heard_at: Map<Text, Int> = Map(),  // what minutes_played was at each player's last line
  warnings: Warnings = Warnings(),
  rng: Rng,
} where fleet.size == Craft.all.size
  // There's only one dispatcher, and one pilot in each helicopter.
  claim every name, post in @crew {
    every other, other_post in @crew {
      if other_post == post and post is :dispatcher | :pilot(_) { other == name }
    }
  }
  // Everyone has a count of quiet minutes, and it's never below 0.
  claim every name, _ in @crew {
    @heard_at.get(name) is some(minute) and minute <= @minutes_played
  }
  // Whoever locks a span out is a worker who's still in the game, and is on no other span.
  claim every line in @shift.lines {
    every name, _ in line.workers { @crew.get(name) is some(:worker(_)) }
  }
  claim every at, line in @shift.lines {
    every other_at, other in @shift.lines {
      every name, _ in line.workers { other_at == at or not other.workers.has(name) }
    }
  }
  // Joining, leaving and whatever is added later touch no switch and no helicopter, and neither
  // start nor stop the day.
  claim every pub method except [obey, pass_minute] {
    has_same_switches(old @shift, @shift)
      and @fleet == old @fleet
      and @is_running == old @is_running
  }
  // Nor do they touch a ration, a village's patience or the report.
  claim every pub method except [obey, pass_minute] {
    @shift.supplies == (old @shift).supplies and identical(@ended_shift, old @ended_shift)
  }
  // The day that ended is kept for just as long as the next is waiting to start.
  claim @day_number >= 1 and (@ended_shift is none) == (@is_running or @day_number == 1)
  // Only the clock changes the time, the score or the level.
  claim every pub method except [pass_minute] {
    @shift.minute == (old @shift).minute
      and @minutes_played == old @minutes_played
      and @shift.level == (old @shift).level
      and @shift.wanted_kw_minutes == (old @shift).wanted_kw_minutes
      and @shift.lost_kw_minutes == (old @shift).lost_kw_minutes
  }
  // Only a player's own line starts their count again. No order does, and nor does the clock.
  claim every pub method except [hear, join, leave] { identical(@heard_at, old @heard_at) }

pub fn Game.new(seed: Int) -> Game { Game { shift: Shift(seed, 1), rng: random.stream(seed, 1) } }

// Whether everyone but `name` has the post that they had, and is on the span that they were.
spec fn leaves_others_alone(before: Game, after: Game, name: Str) -> Bool {
  every other: Text {
    if other != name {
      after.crew.get(other) == before.crew.get(other) and every at, line in after.shift.lines {
        line.workers.has(other) == before.shift.lines[at].workers.has(other)
      }
    }
  }
}

pub fn Game.join(edit self, edit news: News, name: Str) {
  require not @crew.has(name)
  claim @crew.get(name) == :watcher and leaves_others_alone(old self, self, name)
  claim @has_just_heard(old self, name)

  @crew[name] = :watcher
  @heard_at[name] = @minutes_played
  news.push("{name} joins the crew.")
}

pub fn Game.leave(edit self, edit news: News, name: Str) {
  claim not @crew.has(name) and leaves_others_alone(old self, self, name)
  claim @keeps_other_counts(old self, name)

  if @span_of(name) is some(span) {
    news.push("{name} climbs down from {span.code()}.")
    @release(edit news, name, span)
  }

  // With this step, it's quick to prove that everyone on a span is still in the game.
  prove every line in @shift.lines {
    every worker, _ in line.workers { worker != name and @crew.get(worker) is some(:worker(_)) }
  }

  @crew.retain((other, _) => other != name)
  @heard_at.swap_remove(name)
  news.push("{name} leaves the crew.")
}
