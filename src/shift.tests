pub fn sound_shift(minute: Minute) -> Shift {
  Shift {
    ..Shift(0, 1),
    minute,
    forecast: Forecast { knots: [0; day.hours + 1], from: :west },
    lines: Span.all.map(span => Line(span, 0, 0)),
  }
}

test "the score is the share of demand that was met" {
  var shift = sound_shift(day.peak_minute), news = News()
  shift.line(:kp).switch_off()
  shift.line(:kl).switch_off()
  shift.pass_minute(edit news)
  expect shift.score_text() == "91.5%"  // Kelpie wants 400 kW of the island's 4,740.
}

test "a score is rounded down, so it reaches 95% only when it's earned" {
  (lost_kw_minutes, text) =
    each((0, "100.0%"), (1, "99.9%"), (5000, "95.0%"), (5001, "94.9%"), (100_000, "0.0%"))
  expect Shift { ..sound_shift(0), wanted_kw_minutes: 100_000, lost_kw_minutes }.score_text()
    == text
}

data Hit { span: Span, wear: Int }

// Stands the grid in a steady wind all day, and resets it to `wear` each minute. Returns the extra
// wear that spans took, and checks that the radio told of that and of nothing else.
fn hits_in_a_day(seed: Int, knots: Int, wear: Int = 0) -> List<Hit> {
  forecast = Forecast { knots: [knots; day.hours + 1], from: :west }
  var shift = Shift { ..Shift(seed, 1), forecast }, hits = List<Hit>()
  for minute in 0..day.last_minute {
    var news = News(), expected = News()
    shift.lines = Span.all.map(span => Line(span, wear, 0))
    shift.pass_minute(edit news)
    for line in shift.lines {
      var unhit = Line(line.span, wear, 0)
      _ = unhit.weather(minute, knots * line.span.terrain.wind_percent / 100)
      expect line.is_on == (line.wear < 100)
      if line.wear == unhit.wear { continue }
      hits.push(Hit { span: line.span, wear: line.wear - unhit.wear })
      expected.push("Flying debris hits {line.span.code()}. It's now {line.wear}% worn.")
      if line.wear == 100 { expected.push("{line.span.code()} has SNAPPED.") }
    }

    expect news == expected
  }

  hits
}

fn hits_in_ten_days(knots: Int) -> List<Hit> {
  List.filled_by(10, seed => hits_in_a_day(seed, knots)).flat_map(hits => hits)
}

test "flying debris adds 15% to 34% of wear, most often on a ridge" {
  hits = hits_in_ten_days(50)
  expect hits.map(hit => hit.wear).min() == 15 and hits.map(hit => hit.wear).max() == 34

  // Each knot over 35 is one chance in 3,000 a minute. So on average the 5 ridges, in 65 kt, take
  // 240 hits, and the 8 coasts take 192. These bounds are three standard deviations from that.
  expect 194 <= hits.count(hit => hit.span.terrain is :ridge) <= 286
  expect 151 <= hits.count(hit => hit.span.terrain is :coast) <= 233
  expect not hits.any(hit => hit.span.terrain is :valley)
}

test "debris flies only where the wind is over 35 kt" {
  expect not hits_in_ten_days(35).any(hit => hit.span.terrain is :coast)
  expect hits_in_ten_days(36).any(hit => hit.span.terrain is :coast)
}

test "flying debris snaps a span that's badly worn" {
  hits = hits_in_a_day(1, 50, wear: 85)
  expect hits.size > 0 and hits.all(hit => hit.wear >= 14 and hit.wear <= 15)
}

test "debris isn't reported on a span that has already snapped" {
  var shift = Shift {
    ..sound_shift(0),
    forecast: Forecast { knots: [50; day.hours + 1], from: :west },
  }

  for edit line in shift.lines { _ = line.damage(100) }
  var news = News()
  while not shift.is_over() { shift.pass_minute(edit news) }
  expect news.is_empty()
}

test "the radio tells of a span that salt snaps" {
  var shift = sound_shift(0), news = News()
  shift.line(:de) = Line(:de, 99, 90)
  for _ in 0..10 { shift.pass_minute(edit news) }
  expect news == ["DE has SNAPPED."]
}

test "a ration is rounded down to a kW, and the rest is lost, or all of it in the dark" {
  var shift = sound_shift(0), news = News()
  shift.ration(:lantern, 75)  // Lantern wants 234 kW, and 75% of that is 175.5.
  expect power.kept_kw(shift.power().flows, :lantern) == 175
  shift.pass_minute(edit news)
  expect shift.lost_kw_minutes == 59

  for span in [Span.il, :kl] { shift.line(span).switch_off() }
  shift.pass_minute(edit news)
  expect shift.lost_kw_minutes == 59 + 234
}
