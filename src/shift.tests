fn sound_shift(minute: Minute) -> Shift {
  Shift {
    ..Shift(0, 1),
    minute,
    forecast: Forecast { knots: [0; day.hours + 1], from: :west },
    lines: Span.all.map(span => Line(span, 0, 0)),
  }
}

expect sound_shift(day.peak_minute).alarms() == Alarms { dark: [], overloaded: [], glowing: [] }

test "in the afternoon, a sound grid can spare any one span" {
  var shift = sound_shift(0)
  shift.line(each(Span.all)).switch_off()
  expect shift.alarms() == Alarms { dark: [], overloaded: [], glowing: [] }
}

test "in the evening, a job overheats a span two valleys away" {
  var shift = sound_shift(day.peak_minute), news = News()
  before = shift.alarms()
  shift.line(:kp).switch_off()
  shift.report_changes(edit news, before)
  expect news == [
    "IL is OVERLOADED. At 154% load, it trips in 10 min.",
    "IT is OVERLOADED. At 108% load, it trips in 50 min.",
  ]

  for _ in 0..10 { shift.pass_minute(edit news) }
  expect news[2..] == ["IL has overheated and TRIPPED off."]
  expect shift.alarms().dark == [:kelpie, :lantern]
}

test "the score is the share of demand that was met" {
  var shift = sound_shift(day.peak_minute), news = News()
  shift.line(:kp).switch_off()
  shift.line(:kl).switch_off()
  shift.pass_minute(edit news)
  expect shift.score_text() == "91.5%"  // Kelpie wants 400 kW of the island's 4,740.
}

test "a score is rounded down, so it reaches 95% only when it's earned" {
  (lost_kw_minutes, text) =
    each((0, "100.0%"), (1, "99.9%"), (5000, "95.0%"), (5001, "94.9%"), (100_000, "0.0%"))
  expect Shift { ..sound_shift(0), wanted_kw_minutes: 100_000, lost_kw_minutes }.score_text()
    == text
}

test "every shift starts with no alarm" (seed: u32, level: Level) {
  expect Shift(seed, level).alarms() == Alarms { dark: [], overloaded: [], glowing: [] }
}

test "an overloaded span gets a second warning before it trips" {
  var shift = sound_shift(day.peak_minute), news = News()
  shift.line(:kp).switch_off()
  for _ in 0..9 {
    before = shift.alarms()
    shift.pass_minute(edit news)
    shift.report_changes(edit news, before)
  }

  expect news == ["IL is GLOWING. At 154% load, it trips in 4 min."]
}
