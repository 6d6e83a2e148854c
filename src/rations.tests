import server/scenarios { wait }
import ./helpers { give, pass, running_game, waiting_game }
import ./scene { receive, reply_to, report_for, send, sign_on, start_day, wait_until, with_server }
import ./spans_table { span_row }

const kelpie_had_enough = "Kelpie has had enough, and is back on full power."

// Ann types each line in its minute.
fn give_orders(orders: [(Str, Str)]) {
  for (time, line) in orders {
    wait_until(time)
    _ = send("ann", "{line}\n")
  }
}

// What these spans carry together, by ann's `spans`.
fn load_kw(codes: [Str]) -> Int {
  spans = send("ann", "spans\n")
  codes.sum(code => span_row(spans, code).kw)
}

fn Game.village_shares(self) -> List<Int> { @shift.supplies.map(each => Int(each.share)) }

// One village

test "whoever may switch may ration" {
  var game = waiting_game([("di", :dispatcher), ("bo", :worker(:kestrel)), ("val", :watcher)])
  expect give(edit game, "di", :ration(:kelpie, 60)) fails :not_started
  _ = give(edit game, "di", :start)
  expect give(edit game, "val", :ration(:kelpie, 60)) fails :only_watching
  expect give(edit game, "di", :ration(:kelpie, 60)) == ["di rations Kelpie to 60%."]
  expect give(edit game, "di", :ration(:kelpie, 60)) fails :already_at(:kelpie, 60)
  expect give(edit game, "bo", :ration(:kelpie, 60)) fails :not_your_job("di")
  _ = give(edit game, "di", :take_post(:watcher))
  expect give(edit game, "bo", :ration(:kelpie, 100)) == ["bo puts Kelpie back on full power."]
}

test "a worker rations for a dispatcher who's away, and it lasts after he leaves" with scenarios {
  with_server(() => {
    start_day([("ann", "dispatcher")])
    _ = send("ann", "ration kelpie 60\n")
    sign_on(["bo"])
    expect reply_to("bo", "ration kelpie 80") == "No: you're only watching, so take a role first."
    _ = send("bo", "role worker\n")
    wait_until("14:29")
    expect reply_to("bo", "ration kelpie 80") == "No: that's ann's job, so ask them."
    wait_until("14:30")
    expect reply_to("bo", "ration kelpie 80") == "[14:30] bo rations Kelpie to 80%."
    expect receive("ann").ends_with("[14:30] bo rations Kelpie to 80%.\n")
    wait_until("14:40")
    _ = send("bo", "quit\n")
    wait_until("15:00")
    expect receive("ann").starts_with("[14:40] bo leaves the crew.\n[15:00] {kelpie_had_enough}\n")
  })
}

test "a ration needs a village, and a new share from 50 to 100" with scenarios {
  with_server(() => {
    start_day([("ann", "dispatcher")])
    expect send("ann", "ration hi 60\n") == "[14:00] ann rations Highcairn to 60%.\n"
    expect send("ann", "ration hi 60\n") == "No: Highcairn is already at 60%.\n"
    for line in ["ration port 60", "ration zz 10", "whatif tarn=60"] {
      expect send("ann", "{line}\n") == "No such village.\n"
    }

    for share in ["49", "101", "60.5", "99999999999999999999"] {
      expect send("ann", "ration kelpie {share}\n") == "A ration is 50 to 100 percent.\n"
    }

    expect send("ann", "whatif KP kelpie=\n") == "A ration is 50 to 100 percent.\n"
    expect send("ann", "ration kelpie\n") == "Say again? Type help for the commands.\n"
  })
}

test "loads, heat and alarms follow a ration at once" {
  var game = running_game()
  _ = pass(edit game, 60)
  overloaded = give(edit game, "di", :switch_off(:kp)).last()
  expect overloaded == "IL is OVERLOADED. At 103% load, it trips in 100 min."
  _ = pass(edit game, 3)
  expect game.shift.line(:il).heat == 3
  expect give(edit game, "di", :ration(:kelpie, 50))
    == ["di rations Kelpie to 50%.", "IL is cooling."]
  _ = pass(edit game, 1)
  expect game.shift.line(:il).heat == 0
  expect give(edit game, "di", :ration(:kelpie, 100)).last() == overloaded
}

test "a ration that's lifted within its minute costs nothing" {
  var game = running_game()
  _ = give(edit game, "di", :ration(:kelpie, 50))
  _ = give(edit game, "di", :ration(:kelpie, 100))
  _ = pass(edit game, 1)
  expect game.shift.supply(:kelpie).minutes_left() == 60 and game.shift.lost_kw_minutes == 0
}

test "two rations spare a span for an hour, and end before its alarm" with scenarios {
  with_server(() => {
    start_day([("ann", "dispatcher")])
    _ = send("ann", "off KP\nration kelpie 50\nration L 75%\n")
    expect load_kw(["KL"]) == 90 and load_kw(["IL"]) == 265
    board = send("ann", "board\n")
    expect board.contains("~Kelpie~") and board.contains("~Lantern~")
    expect board.contains("""
      Every village has light.
      Rationed: Kelpie 50% (60 min left), Lantern 75% (60 min left).
      Most worn:
      """)

    wait_until("15:00")
    expect receive("ann").lines().filter(line => line.starts_with("[15:00]"))[..3] == [
      "[15:00] {kelpie_had_enough}",
      "[15:00] Lantern has had enough, and is back on full power.",
      "[15:00] IL is OVERLOADED. At 103% load, it trips in 100 min.",
    ]
    expect reply_to("ann", "ration kelpie 90") == "No: Kelpie has had enough for today."
    expect reply_to("ann", "ration kelpie 100") == "No: Kelpie is already at 100%."
    expect send("ann", "whatif kelpie=90\n") == "No: Kelpie has had enough for today.\n"
    expect send("ann", "whatif l=90 k=90\n") == "No: Kelpie has had enough for today.\n"
    expect send("ann", "whatif k=90 k=100\n")
      .starts_with("With Kelpie at 100%, at the present wear:")
    expect report_for("ann") == """
      Day 1: 93.0% of the demand met.
      Kelpie: dark 0 min, rationed 60 min, 90 kWh short.
      Lantern: dark 0 min, rationed 60 min, 59 kWh short.
      """
  })
}

test "a village's 60 minutes add up over its rations" with scenarios {
  with_server(() => {
    start_day([("ann", "dispatcher")])
    give_orders([
      ("14:00", "ration kelpie 50"),
      ("14:20", "ration kelpie 100"),
      ("14:30", "ration kelpie 80"),
      ("14:40", "ration kelpie 60"),
    ])
    expect send("ann", "board\n").contains("\nRationed: Kelpie 60% (30 min left).\n")
    wait_until("15:10")
    expect receive("ann").contains("[15:10] {kelpie_had_enough}\n")
    expect report_for("ann") == """
      Day 1: 97.1% of the demand met.
      Kelpie: dark 0 min, rationed 60 min, 72 kWh short.
      """
  })
}

test "a ration outlasts a blackout, which uses no patience" with scenarios {
  with_server(() => {
    start_day([("ann", "dispatcher")])
    give_orders([
      ("14:00", "ration kelpie 50"),
      ("14:10", "off KL\noff KP"),
      ("14:25", "ration kelpie 70"),
    ])
    wait_until("14:40")
    board = send("ann", "board\n")
    expect board.contains("(kelpie)")
      and board.contains("\nDARK: Kelpie.\nRationed: Kelpie 70% (50 min left).\n")
    expect report_for("ann") == """
      Day 1: 92.6% of the demand met.
      Kelpie: dark 30 min, rationed 10 min, 105 kWh short.
      """
    _ = send("ann", "on KP\n")
    expect load_kw(["KP"]) == 126
    wait_until("15:30")
    expect receive("ann").contains("[15:30] {kelpie_had_enough}\n")
  })
}

test "a new ration counts at the peak from 18:01" with scenarios {
  with_server(() => {
    start_day([("ann", "dispatcher")])
    wait(470s)
    wait_until("18:00")
    expect reply_to("ann", "whatif ironwell=60").starts_with("  19:00  OVERLOADED IT 135%")
    wait_until("18:01")
    expect reply_to("ann", "whatif ironwell=60").starts_with("  19:00  OVERLOADED IT 116%")
    expect span_row(send("ann", "ration ironwell 60\nspans\n"), "IT").peak == 116
  })
}

test "each new day has no rations, and full patience" {
  var game = running_game()
  _ = give(edit game, "di", :ration(:kelpie, 50))
  _ = pass(edit game, day.last_minute)
  expect give(edit game, "di", :ration(:kelpie, 50)) fails :had_enough(:kelpie)
  _ = give(edit game, "di", :ration(:aldwick, 50))
  _ = pass(edit game, 1)
  expect game.shift.supplies.all(each => each.share == 100 and each.minutes_left() == 60)
}

test "the report shows the day that ended, even to a newcomer, until the next is started"
    with scenarios {
  with_server(() => {
    start_day([("ann", "dispatcher")])
    for _ in 0..2 { wait(445s) }
    give_orders([("21:30", "ration aldwick 50")])
    wait_until("waiting to start")
    expect receive("ann").contains("67.3% of the demand met. Too many suppers went cold: you LOSE.")
    board = send("bo", "bo\n")
    expect board.contains("*Aldwick*") and not board.contains("Rationed:")
    expect reply_to("bo", "start") == "No: you're only watching, so take a role first."
    expect report_for("bo") == """
      Day 1: 67.3% of the demand met.
      Ironwell: dark 207 min, rationed 0 min, 1753 kWh short.
      Lantern: dark 211 min, rationed 0 min, 1550 kWh short.
      Eskby: dark 203 min, rationed 0 min, 1371 kWh short.
      Kelpie: dark 211 min, rationed 0 min, 1193 kWh short.
      Dunlin: dark 203 min, rationed 0 min, 1028 kWh short.
      Juniper: dark 207 min, rationed 0 min, 992 kWh short.
      Highcairn: dark 203 min, rationed 0 min, 742 kWh short.
      Aldwick: dark 0 min, rationed 30 min, 45 kWh short.
      """
    expect send("ann", "start\nreport\n")
      .ends_with("\nDay 2: 100.0% of the demand met.\nNo village has gone short.\n")
    expect send("ann", "ration aldwick 50\nboard\n").contains("Aldwick 50% (60 min left).")
  })
}

// The whole island

test "whoever may switch may ration the island" {
  var game =
    waiting_game([("di", :dispatcher), ("bo", each(Post.pilot(:osprey), :worker(:kestrel)))])
  expect give(edit game, "di", :ration_island(80)) fails :not_started
  _ = give(edit game, "di", :start)
  _ = pass(edit game, 29)
  expect give(edit game, "bo", :ration_island(each(80, 100))) fails :not_your_job("di")
  _ = pass(edit game, 1)
  expect give(edit game, "bo", :ration_island(80)) == ["bo rations the island to 80%."]
}

test "rationing the island needs a share from 50 to 100, and someone who may switch"
    with scenarios {
  with_server(() => {
    start_day([("ann", "dispatcher")])
    expect send("ann", "ration all 49\n") == "A ration is 50 to 100 percent.\n"
    expect send("ann", "whatif all=101\n") == "A ration is 50 to 100 percent.\n"
    expect send("ann", "ration all\n") == "Say again? Type help for the commands.\n"
    sign_on(["bo"])
    expect reply_to("bo", "ration all 80") == "No: you're only watching, so take a role first."
    expect reply_to("bo", "role worker\nration all 80") == "No: that's ann's job, so ask them."
  })
}

test "one order rations the whole island, and another lifts it" with scenarios {
  with_server(() => {
    start_day([("ann", "dispatcher")])
    expect send("ann", "ration all 80%\n") == "[14:00] ann rations the island to 80%.\n"
    expect load_kw(["KP"]) == 268 and load_kw(["BT", "FT", "GP", "IT", "KP"]) == 1702
    board = send("ann", "board\n")
    expect Place.all.count(place => board.contains("~{place.title}~")) == 12
    expect board.contains("""
      Every village has light.
      Rationed: Aldwick 80% (60 min left), Brindle 80% (60 min left),
        Corrie 80% (60 min left), Dunlin 80% (60 min left), Eskby 80% (60 min left),
        Fellside 80% (60 min left), Gannet 80% (60 min left),
        Highcairn 80% (60 min left), Ironwell 80% (60 min left),
        Juniper 80% (60 min left), Kelpie 80% (60 min left),
        Lantern 80% (60 min left).
      Most worn:
      """)
    expect send("ann", "ration ALL 80\n") == "No: the island is already at 80%.\n"

    wait_until("14:10")
    expect send("ann", "ration all 100\n") == "[14:10] ann puts the island back on full power.\n"
    expect send("ann", "ration all 100\n") == "No: the island is already at 100%.\n"

    wait_until("14:20")
    report = report_for("ann")
    rows = report.lines()
    expect rows.size == 13 and rows[0] == "Day 1: 89.8% of the demand met."
    expect rows[1] == "Ironwell: dark 0 min, rationed 10 min, 9 kWh short."
    expect rows[12] == "Corrie: dark 0 min, rationed 10 min, 3 kWh short."
  })
}

test "the island's share replaces each village's, which can then be changed by itself"
    with scenarios {
  with_server(() => {
    start_day([("ann", "dispatcher")])
    _ = send("ann", "ration kelpie 50\nration lantern 80\n")
    expect reply_to("ann", "ration all 80") == "[14:00] ann rations the island to 80%."
    expect send("ann", "board\n").count(" 80% (60 min left)") == 12

    board = send("ann", "ration al 60\nration kelpie 100\nboard\n")
    expect board.contains("Aldwick 60% (60 min left)") and board.contains("*Kelpie*")
    expect board.count(" 80% (60 min left)") == 10
    expect reply_to("ann", "ration all 100") == "[14:00] ann puts the island back on full power."
    expect not send("ann", "board\n").contains("Rationed:")
  })
}

test "a dark village is rationed with the island, and stays dark" with scenarios {
  with_server(() => {
    start_day([("ann", "dispatcher")])
    board = send("ann", "off KL\noff KP\nration all 70\nboard\n")
    expect board.contains("(kelpie)") and board.contains("\nDARK: Kelpie.\n")
    expect board.count(" 70% (60 min left)") == 12
    wait_until("14:10")
    expect report_for("ann").lines()[..2]
      == ["Day 1: 63.8% of the demand met.", "Kelpie: dark 10 min, rationed 0 min, 30 kWh short."]
    _ = send("ann", "on KP\n")
    expect load_kw(["KP"]) == 126
  })
}

test "rationing the island saves the grid when a span snaps in the storm" with scenarios {
  with_server(() => {
    start_day([("ann", "dispatcher")])
    wait(500s)
    wait_until("18:18")
    expect receive("ann").contains("[18:18] IT has SNAPPED.\n")
    expect send("ann", "ration all 60\n").lines() == [
      "[18:18] ann is back.",
      "[18:18] ann rations the island to 60%.",
      "[18:18] FJ is cooling.",
      "[18:18] GP is cooling.",
      "[18:18] KL is cooling.",
      "[18:18] KP is cooling.",
    ]
    wait_until("18:59")
    heard = receive("ann")
    expect not heard.contains("TRIPPED") and not heard.contains("SNAPPED")
  })
}

// Villages that are left out

test "rationing the island leaves out the villages that have had enough" {
  var game = running_game()
  _ = give(edit game, "di", :ration(:kelpie, 50))
  _ = give(edit game, "di", :ration(:corrie, 50))
  _ = pass(edit game, 60)
  expect give(edit game, "di", :ration_island(80))
    == ["di is back.", "di rations the island to 80%. Left out, having had enough: Corrie, Kelpie."]
  expect game.village_shares() == [80, 80, 100, 80, 80, 80, 80, 80, 80, 80, 100, 80]
  expect give(edit game, "di", :ration_island(80)) fails :island_already_at(80, [:corrie, :kelpie])
  expect give(edit game, "di", :ration_island(100)) == ["di puts the island back on full power."]
  expect game.village_shares() == List.filled(12, 100)
}

test "rationing the island names the villages that it leaves out" with scenarios {
  with_server(() => {
    left_out = "Left out, having had enough: Kelpie, Lantern."
    start_day([("ann", "dispatcher")])
    _ = send("ann", "ration kelpie 90\nration lantern 90\n")
    wait(500s)
    wait_until("18:18")
    _ = receive("ann")
    expect send("ann", "whatif all=60\n").lines() == [
      "[18:18] ann is back.",
      "With the island at 60%, at the present wear:",
      "  18:18  OVERLOADED KP 132%",
      "  19:00  OVERLOADED KP 148%",
      "  {left_out}",
    ]
    expect send("ann", "ration all 60\n")
      .starts_with("[18:18] ann rations the island to 60%. {left_out}\n")
    expect send("ann", "ration all 60\n") == "No: the island is already at 60%. {left_out}\n"
    expect send("ann", "ration kelpie 60\nwhatif all=60 kelpie=60\n")
      == "No: Kelpie has had enough for today.\n".repeat(2)
    expect reply_to("ann", "whatif all=60 kelpie=100") == "  {left_out}"
    expect reply_to("ann", "whatif all=100").starts_with("  19:00  ")
    expect send("ann", "ration all 100\n")
      .starts_with("[18:18] ann puts the island back on full power.\n")
  })
}

test "eleven villages that are left out are named on one line, and twelve aren't named"
    with scenarios {
  with_server(() => {
    start_day([("ann", "dispatcher")])
    _ = send("ann", "ration all 99\nration corrie 100\n")
    wait_until("15:00")
    _ = receive("ann")
    expect send("ann", "ration all 60\n")
      == "[15:00] ann is back.\n"
        + "[15:00] ann rations the island to 60%. Left out, having had enough: Aldwick, Brindle, "
        + "Dunlin, Eskby, Fellside, Gannet, Highcairn, Ironwell, Juniper, Kelpie, Lantern.\n"
    wait_until("16:00")
    _ = receive("ann")
    expect send("ann", "ration all 60\n")
      == "[16:00] ann is back.\nNo: the island has had enough for today.\n"
  })
}

test "the island can't be rationed once every village has had enough" {
  var game = running_game()
  _ = give(edit game, "di", :ration_island(80))
  _ = pass(edit game, 59)
  _ = give(edit game, "di", :ration_island(70))
  expect pass(edit game, 1).count(line => line.contains("has had enough")) == 12
  expect give(edit game, "di", :ration_island(70)) fails :island_had_enough
  expect give(edit game, "di", :ration_island(100)) fails :island_already_at(100, [])
}
