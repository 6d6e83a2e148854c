import server/scenarios
import ./day { Level }
import ./helpers { give, pass_until, running_game }
import ./scene { receive, send, start_day, wait_until, with_server }
import ./shift { sound_shift }

fn has_no_alarm(shift: Shift) -> Bool {
  alarms = Alarms(shift)
  alarms.dark.is_empty()
    and alarms.overloads.all(overload => overload is none)
    and shift.lines.all(line => line.heat < glowing_heat)
}

expect has_no_alarm(sound_shift(day.peak_minute))

test "every shift starts with no alarm" (seed: u32, level: Level) {
  expect has_no_alarm(Shift(seed, level))
}

test "in the afternoon, a sound grid can spare any one span" {
  var shift = sound_shift(0)
  shift.line(each(Span.all)).switch_off()
  expect has_no_alarm(shift)
}

test "in the evening, a job overheats a span two valleys away" {
  var shift = sound_shift(day.peak_minute), warnings = Warnings(), news = News()
  before = Alarms(shift)
  shift.line(:kp).switch_off()
  warnings.announce_and_record(edit news, before, shift)
  expect news == [
    "IL is OVERLOADED. At 154% load, it trips in 10 min.",
    "IT is OVERLOADED. At 108% load, it trips in 50 min.",
  ]

  for _ in 0..10 { shift.pass_minute(edit news) }
  expect news[2..] == ["IL has overheated and TRIPPED off."]
  expect Alarms(shift).dark == [:kelpie, :lantern]
}

test "an overloaded span gets a second warning before it trips" {
  var shift = sound_shift(day.peak_minute), warnings = Warnings(), news = News()
  shift.line(:kp).switch_off()
  for _ in 0..9 {
    before = Alarms(shift)
    shift.pass_minute(edit news)
    warnings.announce_and_record(edit news, before, shift)
  }

  expect news == ["IL is GLOWING. At 154% load, it trips in 4 min."]
}

test "an overloaded span is said to be cooling only if it's still on" {
  var shift = sound_shift(day.peak_minute), warnings = Warnings(), news = News()
  shift.line(:kp).switch_off()
  before = Alarms(shift)
  shift.line(:il).switch_off()
  warnings.announce_and_record(edit news, before, shift)
  expect news == ["The lights go OUT in Kelpie, Lantern.", "IT is cooling."]
}

test "exactly half of what's left of a warning isn't enough for another" {
  var shift = sound_shift(day.peak_minute), warnings = Warnings(), news = News()
  shift.line(:kl).switch_off()  // IL then carries just Lantern's 520 kW.
  for wear in [30, 40, 45] {
    before = Alarms(shift)
    shift.line(:il) = Line(:il, wear, 0)
    warnings.announce_and_record(edit news, before, shift)
  }

  // At 40% of wear, it had 50 minutes.
  expect news == [
    "IL is OVERLOADED. At 102% load, it trips in 100 min.",
    "IL is heating FASTER. At 112% load, it trips in 34 min.",
  ]
}

test "the radio warns again when an overload gets much worse" {
  var game = running_game([("ann", :dispatcher)], seed: 68)
  _ = pass_until(edit game, "18:43")
  heard = pass_until(edit game, "18:49")
  expect heard.filter(line => line.contains("CF")) == [
    "[18:44] CF is OVERLOADED. At 101% load, it trips in 100 min.",
    "[18:47] CF is heating FASTER. At 221% load, it trips in 4 min.",
    "[18:48] CF is heating FASTER. At 654% load, it trips in 1 min.",
    "[18:49] CF has overheated and TRIPPED off.",
  ]

  // BC gets much worse too, but just as it starts to glow.
  about_bc = heard.filter(line => line.starts_with("[18:47] BC"))
  expect about_bc.size == 1 and about_bc[0].starts_with("[18:47] BC is GLOWING.")
}

test "an order that makes an overload much worse is warned of at once" {
  var game = running_game([("ann", :dispatcher)])
  _ = give(edit game, "ann", :switch_off(:kp))
  expect give(edit game, "ann", :switch_off(:gp))
    .any(line => line.starts_with("IT is OVERLOADED.") and line.ends_with(" 100 min."))
  expect give(edit game, "ann", :switch_off(:bt)) == [
    "ann switches BT OFF.",
    "HI is OVERLOADED. At 105% load, it trips in 100 min.",
    "IT is heating FASTER. At 129% load, it trips in 17 min.",
  ]

  about_it = pass_until(edit game, "14:17").filter(line => line.contains(" IT "))
  expect about_it[0].starts_with("[14:10] IT is GLOWING.")
  expect about_it[1..] == ["[14:17] IT has overheated and TRIPPED off."]
}

test "rising demand brings a new warning each time that the last has become twice too long" {
  var game = running_game([("ann", :dispatcher)])
  expect pass_until(edit game, "18:18").filter(line => line.contains("FASTER")) == [
    "[17:52] IT is heating FASTER. At 107% load, it trips in 46 min.",
    "[18:04] IT is heating FASTER. At 117% load, it trips in 15 min.",
    "[18:17] KP is heating FASTER. At 106% load, it trips in 43 min.",
    "[18:18] KP is heating FASTER. At 157% load, it trips in 7 min.",
  ]
}

test "a span that's switched straight back on trips again, until it snaps" with scenarios {
  with_server(() => {
    start_day([("ann", "dispatcher")])
    _ = send("ann", "off KP\noff GP\noff BT\n")
    wait_until("14:16")
    _ = receive("ann")
    var heard = ""
    for time in ["14:17", "14:18", "14:19", "14:20"] {
      wait_until(time)
      heard += send("ann", "on IT\n")
    }

    expect heard.lines().filter(line => line.contains(" IT ") and not line.contains("switches"))
      == [
        "[14:17] IT has overheated and TRIPPED off.",
        "[14:17] IT is OVERLOADED. At 140% load, it trips in 1 min.",
        "[14:18] IT has overheated and TRIPPED off.",
        "[14:18] IT is OVERLOADED. At 153% load, it trips in 1 min.",
        "[14:19] IT has overheated and TRIPPED off.",
        "[14:19] IT is OVERLOADED. At 168% load, it trips in 1 min.",
        "[14:20] IT has SNAPPED.",
      ]
    expect heard.ends_with("\nNo: that span has snapped, and has to be mended first.\n")
  })
}
