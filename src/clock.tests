import ./helpers { give, pass, running_game, waiting_game }
import ./line { Line }

test "a watcher can't start the day" {
  var game = waiting_game(), news = News()
  game.join(edit news, "val")
  expect give(edit game, "val", :start) fails :only_watching
}

test "the clock runs only once it's started, and while somebody is there" {
  var game = waiting_game(), news = pass(edit game, 5)
  expect give(edit game, "di", :switch_off(:kp)) fails :not_started
  _ = give(edit game, "di", :start)
  expect give(edit game, "di", :start) fails :already_started
  _ = pass(edit game, 3)
  game.leave(edit news, "di")
  _ = pass(edit game, 5)
  expect game.shift.minute == 3
}

test "the radio gives a bulletin every hour" {
  var game = running_game()
  for minute in 1..=day.last_minute {
    expect pass(edit game, 1).any(line => line.starts_with("Wind ")) == (minute % 60 == 0)
  }
}

test "a crew that does nothing loses, and gets another day at that level" {
  var game = running_game()
  expect pass(edit game, day.last_minute + 1).any(line => line.ends_with("you LOSE."))
  expect game.day_number == 2 and game.shift.level == 1 and game.shift.minute == 0
  expect not game.is_running
}

// Plays a day on a grid that's made as good as new each minute, so that the only demand that's lost
// is that of two villages, each cut off for its first minutes. Returns the day's verdict.
fn play_day(edit game: Game, aldwick_dark: Int = 0, juniper_dark: Int = 0) -> Text {
  _ = give(edit game, "di", :start)
  for minute in 0..day.last_minute {
    for span in Span.all {
      game.shift.line(span) = Line(span, 0, 0)
      is_cut = (span.touches(:aldwick) and minute < aldwick_dark)
        or (span.touches(:juniper) and minute < juniper_dark)
      if is_cut { game.shift.line(span).switch_off() }
    }

    _ = pass(edit game, 1)
  }

  pass(edit game, 1)[0]
}

// The island wants 1,594,888 kW-minutes in a day, and 5% of that is 79,744.4.
test "a day that loses 79,744 kW-minutes is just won" {
  var game = waiting_game()
  expect play_day(edit game, aldwick_dark: 20, juniper_dark: 340)
    == "Day 1 is over, with 95.0% of the demand met. The island thanks you: you WIN."
  expect game.shift.level == 2
}

test "a day that loses 79,745 kW-minutes is just lost, and isn't shown as 95%" {
  var game = waiting_game()
  expect play_day(edit game, aldwick_dark: 279, juniper_dark: 178)
    == "Day 1 is over, with 94.9% of the demand met. Too many suppers went cold: you LOSE."
  expect game.shift.level == 1
}

test "each win brings a more battered grid, up to level 5, where a win or a loss stays" {
  var game = waiting_game()
  for level in [2, 3, 4, 5, 5, 5] {
    expect play_day(edit game)
      .ends_with("100.0% of the demand met. The island thanks you: you WIN.")
    expect game.shift.level == level
    expect game.shift.lines.count(line => line.wear >= 55) == 2 + 2 * level
  }

  expect play_day(edit game, juniper_dark: day.last_minute).ends_with("you LOSE.")
  expect game.shift.level == 5 and game.day_number == 8 and game.post("di") == :dispatcher
}
