import server/scenarios
import ./alarms { Alarms }
import ./board { show }
import ./grids {
  Ration, branching_grid, give_rations, is_near, live_in, peak_shares_of, percent_of, shares_of,
}
import ./helpers { give, pass, running_game }
import ./line { Line }
import ./model
import ./scene { reply_to, report_for, send, sign_on, start_day, with_server }
import ./spans_table { percent_in, span_row }

test "whatif foretells what a switch then does" {
  span = each(Span.all)
  foretold =
    show(running_game(), :what_if(Plan { spans: [span, span] })).lines().map(row => "{row}")
  alarms = Alarms(running_game(off: [span]).shift)
  overloaded = Span.all.filter(other => alarms.overloads[Int(other)] is not none)
  expect foretold[0].starts_with("With {span.code()} off, at")
  expect foretold[1].contains("OVERLOADED") != overloaded.is_empty()
  expect overloaded.all(hot => foretold[1].contains("{hot.code()} "))
}

expect show(running_game(off: [:kl]), :what_if(Plan { spans: [:kp] })).contains("DARK: Kelpie")
expect not show(running_game(off: [:kl, :kp]), :what_if(Plan { spans: [:kp] })).contains("DARK")

test "whatif gives the percentages that are worked out by hand" {
  // KP takes Lantern over from IL, so at the peak it carries 920 kW, against a limit of 726.
  expect show(branching_grid(), :what_if(Plan { spans: [:kl, :il] })) == """
    With KL on, IL off, at the present wear:
      15:30  no overload, busiest GH 72%
      19:00  OVERLOADED GH 152%, KP 127%, GP 115%
    """
}

// Checks one row of a whatif, which has to list every overloaded span, or else the busiest.
fn expect_outlook(row: Str, game: Game, live: [Span], minute: Minute, shares: Map<Place, Int>) {
  (outlook, dark) = row.cut_text("; DARK: ")
  unlit = Place.all.filter(place => not model.lit(live).has(place))
  expect (dark else "") == unlit.map(place => place.title).join(", ")

  loads = model.loads_kw(live, minute, shares)
  words = outlook.words().map(word => word.trim_suffix(","))
  expect words[0] == day.clock(minute)
  is_overloaded = words[1] == "OVERLOADED"
  listed =
    words[if is_overloaded { 2 } else { 4 }..].chunks(2).map(pair => (pair[0], percent_in(pair[1])))
  expect listed.all(((_, percent)) => (percent > 100) == is_overloaded)
  expect listed.map(((_, percent)) => -percent).is_sorted()

  for at, each in game.shift.lines {
    if listed.first_where(((code, _)) => code == each.span.code()) is some((_, percent)) {
      expect is_near(percent, loads[at], each)
    } else {
      expect percent_of(loads[at] - 3, each) <= min(listed[0].1, 100)
    }
  }
}

fn island_rations(island_share: Share?) -> List<Ration> {
  share = island_share else return []
  Place.all.filter_map(place => Village.of(place)).map(village => Ration { village, share })
}

test "whatif agrees with the model all day" (
  seed: u8,
  minute: Minute,
  off: List<Span>,
  first: Span,
  others: List<Span>,
  rations: List<Ration>,
  island_share: Share?,
  planned: List<Ration>,
) {
  var game = running_game(seed: seed, off: off)
  _ = pass(edit game, minute)
  give_rations(edit game, rations)
  tried = [first] + others
  live = Span.all.filter(span => live_in(game).has(span) != tried.has(span))
  text = show(game, :what_if(Plan {
    spans: tried,
    island_share,
    shares: Map.of(planned, each => (each.village, each.share)),
  }))

  rows = text.lines()
  expect rows.size == if minute < 300 { 3 } else { 2 }
  in_force = rations + island_rations(island_share) + planned
  expect_outlook(rows[1], game, live, minute, shares_of(in_force))
  if minute < 300 {
    expect_outlook(rows[2], game, live, 300, peak_shares_of(in_force, minute))
  }
}

test "whatif gives the very percentage that spans shows after the switch" {
  span = each(Span.all)
  foretold = show(running_game(), :what_if(Plan { spans: [span] }))
  ["14:00", .., code, percent] = foretold.lines()[1].words().list() else panic("it names a span")
  expect span_row(show(running_game(off: [span]), :spans), code).load == percent_in(percent)
}

test "whatif gives the very percentage that spans shows once the island is rationed" (
  minute: Minute,
  off: List<Span>,
  rations: List<Ration>,
  share: Share,
) {
  var game = running_game(off: off)
  give_rations(edit game, rations)
  _ = pass(edit game, minute)
  foretold = show(game, :what_if(Plan { island_share: share }))
  _ = give(edit game, "di", :ration_island(share)) catch _ { return }
  (loads, _) = foretold.lines()[1].cut(';')
  [.., code, percent] = loads.words().list() else panic("it names a span")
  expect span_row(show(game, :spans), code).load == percent_in(percent)
}

test "in whatif, a village can keep its present share while the island's changes" {
  // KP carries just Kelpie's 180 kW.
  var today = copy running_game(off: [:kl]).shift
  for span in Span.all.filter(span => span is not :kl | :kp) { today.line(span) = Line(span, 0, 0) }
  expect answer(today, Plan { island_share: 50, shares: Map.of_pairs([(:kelpie, 100)]) })
      .lines()[..2]
    == [
      "With the island at 50%, Kelpie at 100%, at the present wear:",
      "  14:00  no overload, busiest KP 24%",
    ]
}

test "whatif leaves a village that has had enough out of the island's share" {
  var game = running_game()
  _ = give(edit game, "di", :ration(:kelpie, 50))
  _ = pass(edit game, 60)

  // IL would carry Kelpie's full 180 kW and Lantern's 117.
  foretold = show(game, :what_if(Plan { spans: [:kp], island_share: 50 }))
  expect foretold.contains("busiest IL {percent_of(297, game.shift.line(:il))}%\n")
  expect show(game, :what_if(Plan { island_share: 50, shares: Map.of_pairs([(:kelpie, 50)]) }))
    == "No: Kelpie has had enough for today."

  _ = give(edit game, "di", :ration_island(50))
  expect show(game, :what_if(Plan { spans: [:kp], island_share: 50 })) == foretold
}

test "whatif tries only full power on an island that has had enough" {
  var game = running_game()
  give_rations(edit game, island_rations(80))
  _ = pass(edit game, 60)
  expect show(game, :what_if(Plan { island_share: 80 }))
    == "No: the island has had enough for today."
  expect show(game, :what_if(Plan { island_share: 100 }))
    .starts_with("With the island at 100%, at the")
}

test "a watcher tries shares before the day starts, and changes nothing" with scenarios {
  with_server(() => {
    sign_on(["ann"])
    expect report_for("ann") == "Day 1: 100.0% of the demand met.\nNo village has gone short."
    before = send("ann", "board\nspans\n")
    expect send("ann", "whatif lantern=80 KP kelpie=90 kelpie=50\n").lines() == [
      "With KP off, Kelpie at 50%, Lantern at 80%, at the present wear:",
      "  14:00  no overload, busiest IL 67%",
      "  19:00  OVERLOADED IL 223%, IT 163%",
    ]
    expect send("ann", "board\nspans\n") == before
    expect reply_to("ann", "role dispatcher\nration kelpie 50")
      == "No: the shift hasn't begun, so type start when the crew is ready."
  })
}

test "a watcher tries a share for the island, and a named village keeps its own" with scenarios {
  with_server(() => {
    sign_on(["ann"])
    before = send("ann", "board\nspans\n")
    expect send("ann", "whatif kelpie=50 all=90 KP all=80\n").lines() == [
      "With KP off, the island at 80%, Kelpie at 50%, at the present wear:",
      "  14:00  no overload, busiest IL 67%",
      "  19:00  OVERLOADED IL 223%, IT 163%",
    ]
    expect send("ann", "board\nspans\n") == before
  })
}

test "whatif accepts the shares that the island and a village already have" with scenarios {
  with_server(() => {
    start_day([("ann", "dispatcher")])
    _ = send("ann", "ration all 80\n")
    expect send("ann", "ration kelpie 80\n") == "No: Kelpie is already at 80%.\n"
    expect send("ann", "whatif all=80 kelpie=80\n").lines() == [
      "With the island at 80%, Kelpie at 80%, at the present wear:",
      "  14:00  no overload, busiest IT 40%",
      "  19:00  OVERLOADED IT 109%",
    ]
  })
}
