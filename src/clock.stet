// The run of days: how each is started, passes a minute at a time, and is won or lost.
part of game

pub const target_percent = 95  // A shift that meets this much of the demand is won.

fn Game.start(edit self, edit news: News, name: Str) {
  if @post(name) is :watcher { fail Refusal.only_watching }
  if @is_running { fail Refusal.already_started }
  @is_running = true
  @ended_shift = none
  news.push("{name} starts day {@day_number}. Meet {target_percent}% of the demand until 22:00.")
}

// The clock waits for the shift to be started, and stops while nobody is connected.
pub fn Game.pass_minute(edit self, edit news: News) {
  spec is_ticking = old @is_running and (old @crew).size > 0
  spec is_daytime = is_ticking and not (old @shift).is_over()
  claim if not is_ticking { identical(self, old self) }
  claim identical(@crew, old @crew)
  claim if is_daytime { @shift.is_a_minute_after(old @shift) }

  // Every minute of a running day counts toward being away, and no other time does.
  claim @minutes_played == old @minutes_played + if is_daytime { 1 } else { 0 }

  // During the day, the clock switches no span on, and takes nobody off one.
  claim if is_daytime { @shift.keeps_lockouts_of(old @shift) }

  // Nor does it redirect a helicopter that has a pilot, or let one fly for free.
  claim if is_daytime {
    every craft: Craft { moves_fairly(old self, self, craft) }
  }

  // Nor does it leave a span due to trip in under half of what's left of its last warning.
  claim if is_daytime { @warnings.are_fair(@shift) }

  // The next day is scored afresh.
  claim if is_ticking and not is_daytime { @shift.minute == 0 and @shift.wanted_kw_minutes == 0 }

  // It has no rations and full patience, and the report keeps the day that ended.
  claim if is_ticking and not is_daytime {
    (every each in @shift.supplies { each.is_fresh() })
      and @ended_shift is some(ended)
      and identical(ended, old @shift)
  }

  // A day with at most 5% of its demand lost is won, which raises the level as far as 5.
  claim if is_ticking and not is_daytime {
    today = old @shift
    is_won = 100 * today.lost_kw_minutes <= 5 * today.wanted_kw_minutes
    @shift.level == if is_won and today.level < 5 { today.level + 1 } else { today.level }
  }

  // The next day's spans are on, but by then everyone is back at the Port.
  claim if is_ticking and not is_daytime {
    (every line in @shift.lines { line.workers.size == 0 })
      and every each in @fleet { each.status is :landed(:port) }
  }

  if not @is_running or @crew.size == 0 { return }
  if @shift.is_over() { return @end_day(edit news) }

  before = Alarms(@shift)
  @shift.pass_minute(edit news)
  @minutes_played += 1
  @move_fleet(edit news)
  @do_jobs(edit news)
  @warnings.announce_and_record(edit news, before, @shift)
  @announce_newly_away(edit news)
  if @shift.minute % 60 == 0 { news.push(@shift.bulletin()) }
}

fn Game.end_day(edit self, edit news: News) {
  is_won = @shift.score() >= 10 * target_percent
  verdict = if is_won {
    "The island thanks you: you WIN."
  } else {
    "Too many suppers went cold: you LOSE."
  }

  news.push("Day {@day_number} is over, with {@shift.score_text()} of the demand met. {verdict}")

  level = if is_won { min(@shift.level + 1, day.hardest_level) } else { @shift.level }
  @ended_shift = @shift
  @shift = Shift(@rng.below(Int.max_value()), level)
  @warnings = Warnings()
  @fleet = parked_fleet()
  @day_number += 1
  @is_running = false
  news.push(
    "Everyone goes home, and a gale blows all night. Check the board, then start day {@day_number}."
  )
}
