// These tests run the real main on a simulated network and clock.
import net
import tasks
import server/scenarios { checkpoint, close, send_sigterm, wait, write_bytes }
import ./island { Place }
import ./scene {
  comings_and_goings, receive, reply_to, send, sign_on, start_day, wait_until, with_server,
}
import ./spans_table { span_row }

test "players hear each other, and hear who leaves" with scenarios {
  with_server(() => {
    sign_on(["ann", "bo"])
    expect send("ann", "say Ready?\r\n") == "<ann> Ready?\n"
    expect receive("bo") == "<ann> Ready?\n"

    reply = write_bytes("bo", "quit\n", 1s)
    expect reply.bytes() == "Safe home.\n" and reply.is_closed()
    expect receive("ann").contains("bo leaves the crew.")
  })
}

test "a name is free again once its connection drops" with scenarios {
  with_server(() => {
    sign_on(["ann"])
    expect send("other", "ANN\n").ends_with("That name is taken. Try another.\n")
    close("ann")
    wait(1s)
    expect send("other", "ann\n").contains("ann joins the crew.")
  })
}

test "a player can't be called nobody" with scenarios {
  with_server(() => {
    expect send("ann", "Nobody\n").lines().last() == "That name is taken. Try another."
    expect send("ann", "ann\n").contains("ann joins the crew.")
  })
}

test "a seat never looks empty, whichever of the roster's words its holder is called"
    with scenarios {
  with_server(() => {
    sign_on(["ann"])
    vacant = send("ann", "crew\n")
    for name in Set.of(vacant.words().map(word => word.trim_chars(ascii_set(".,:")))) {
      if send("other", "{name}\n").contains("joins the crew.") {
        for role in ["dispatcher", "pilot"] {
          expect send("other", "role {role}\n").contains("is now the {role}")
          expect send("other", "crew\n") != vacant
        }
      }

      close("other")
    }
  })
}

test "only one of the players who ask for a name at once gets it" with scenarios {
  with_server(() => {
    replies = simulate(only: [], () => tasks.map_index(3, i => send("client-{i}", "ann\n")))
    expect replies.count(reply => reply.contains("ann joins")) == 1
    expect replies.count(reply => reply.contains("taken")) == 2
  })
}

test "a bad name ends the connection, but a player's slip doesn't" with scenarios {
  with_server(() => {
    expect write_bytes("stranger", "EHLO there\n", 1s).is_closed()

    sign_on(["ann"])
    expect send("ann", "\ndance\n") == "Say again? Type help for the commands.\n"
    expect send("ann", "say {"a".repeat(600)}\nsay hi\n") == "That line is too long.\n<ann> hi\n"
  })
}

test "a player's line may have 512 bytes, and no more" with scenarios {
  with_server(() => {
    sign_on(["ann"])
    message = "x".repeat(508)
    expect send("ann", "say {message}\n") == "<ann> {message}\n"
    expect send("ann", "say {message}x\n") == "That line is too long.\n"
    expect send("ann", "say hi\n") == "<ann> hi\n"
  })
}

test "a name may have 16 letters, and a longer one ends the connection" with scenarios {
  with_server(() => {
    sign_on(["ann"])
    expect reply_to("other", "ann") == "That name is taken. Try another."
    long_name = write_bytes("other", "{"a".repeat(17)}\n", 1s)
    expect long_name.bytes() == "A name is 1 to 16 letters or digits. Call again.\n"
    expect long_name.is_closed()

    _ = receive("stranger")
    long_line = write_bytes("stranger", "{"a".repeat(513)}\n", 1s)
    expect long_line.bytes() == "That line is too long.\n" and long_line.is_closed()

    expect send("loud", "ABCDEFGHIJKLMNOP\n").contains("] abcdefghijklmnop joins the crew.\n")
  })
}

test "replies, refusals and the radio come in the order of the lines" with scenarios {
  with_server(() => {
    sign_on(["ann"])
    expect send("ann", "start\nrole pilot\ndance\n{"a".repeat(600)}\nsay hi\nhoist\n").lines() == [
      "No: you're only watching, so take a role first.",
      "[--:--] ann is now the pilot of Kestrel.",
      "Say again? Type help for the commands.",
      "That line is too long.",
      "<ann> hi",
      "No: the shift hasn't begun, so type start when the crew is ready.",
    ]
  })
}

test "a flood of lines is slowed, and none is lost" with scenarios {
  with_server(() => {
    sign_on(["ann"])
    since = checkpoint()
    var heard = send("ann", "say hi\n".repeat(70))
    while heard.count("\n") < 70 { heard += receive("ann") }
    expect heard == "<ann> hi\n".repeat(70)
    expect checkpoint().at - since.at >= 3000
  })
}

test "a shutdown says goodbye, and doesn't wait for an idle player" with scenarios {
  with_server(() => {
    sign_on(["ann"])
    since = checkpoint()
    send_sigterm()
    expect since.exit_codes() == [0]
    expect checkpoint().at - since.at < 1000
    expect receive("ann") == "The server is shutting down.\n"
  })
}

test "only one of the players who go for the desk at once gets it" with scenarios {
  with_server(() => {
    names = ["ann", "bo", "cy"]
    sign_on(names)
    replies = simulate(only: [], () => tasks.map(names, name => send(name, "role dispatcher\n")))
    expect replies.count(reply => reply.contains("has that seat")) == 2
    expect replies.all(reply => reply.count("is now the dispatcher") == 1)
  })
}

test "the clock runs by itself, and everyone hears the news" with scenarios {
  with_server(() => {
    sign_on(["di", "val"])
    _ = send("di", "role dispatcher\nstart\noff kl\noff kp\n")
    expect receive("val").contains("] The lights go OUT in Kelpie.\n")
    expect send("val", "on kp\n") == "No: you're only watching, so take a role first.\n"
    wait(2m)
    expect receive("val").starts_with("[14:30] di is away, so the crew may cover.\n[15:00] Wind ")
  })
}

fn hover_at_dead_span() {
  sign_on(["di", "wen"])
  _ = send("di", "role dispatcher\nstart\noff kp\n")
  _ = send("wen", "role worker\nfly kp\n")
  wait(5s)
  for name in ["di", "wen"] { expect receive(name).contains("Kestrel is hovering at KP") }
}

test "when a worker attaches just as the dispatcher switches on, one is refused" with scenarios {
  with_server(() => {
    hover_at_dead_span()
    moves = each([("wen", "attach\n"), ("di", "on kp\n")], [("di", "on kp\n"), ("wen", "attach\n")])
    heard = simulate(only: [], () => tasks.map(moves, ((name, text)) => send(name, text))).join("")
    is_attached = heard.contains("wen is attached to KP")
    expect heard.contains("locked out, with wen attached") == is_attached
    expect heard.contains("di switches KP ON") != is_attached
    expect heard.contains("that span is live") != is_attached
  })
}

test "a dropped connection leaves no lockout behind" with scenarios {
  with_server(() => {
    hover_at_dead_span()
    expect send("wen", "wash\ncrew\n").contains(": wen is washing.\n")
    expect send("di", "on kp\n").contains("locked out")
    close("wen")
    wait(1s)
    expect send("di", "on kp\n").contains("di switches KP ON.")
  })
}

test "a player who stops reading is dropped, and holds nobody up" with scenarios {
  with_server(() => {
    sign_on(["ann", "bo"])
    message = "x".repeat(500)
    for _ in 0..15 {
      expect send("ann", "say {message}\n".repeat(20)) == "<ann> {message}\n".repeat(20)
      wait(2s)
    }

    wait(2m)
    expect receive("ann").contains("bo leaves the crew.")
  })
}

// Val says about 200 KB. Each time he redials he gets a fresh burst of lines, so he isn't slowed.
fn flood_the_radio() {
  lines = "say {"x".repeat(500)}\n".repeat(39)
  for _ in 0..10 {
    expect send("val", "val\n{lines}quit\n").ends_with("Safe home.\n")
    close("val")
  }
}

test "a watcher's chatter doesn't unseat a dispatcher whose line is slow" with scenarios {
  with_server(() => {
    sign_on(["di"])
    _ = send("di", "role dispatcher\n")
    since = checkpoint()
    flood_the_radio()
    expect checkpoint().at - since.at < 5000

    _ = receive("di")
    expect send("val", "val\nrole dispatcher\n").lines().last() == "No: di has that seat."
  })
}

test "a worker who falls behind is told so, hears the latest, and is still attached"
    with scenarios {
  with_server(() => {
    hover_at_dead_span()
    _ = send("wen", "attach\n")
    flood_the_radio()

    // The network holds 64 KB, a send is waiting for it, and the outbox holds 64 KB more.
    heard = receive("wen")
    expect heard.size <= 130 << 10
    expect heard.count("\nYou fell behind, and missed some of the radio.") == 1
    expect heard.lines().last_where(line => line.contains("val"))?.ends_with("leaves the crew.")
      == true
    expect send("di", "on kp\n").contains("No: that span is locked out, with wen attached.\n")
  })
}

test "a seat is its holder's until their connection drops" with scenarios {
  with_server(() => {
    sign_on(["di", "pia", "wen"])
    _ = send("di", "role dispatcher\nstart\n")
    _ = send("pia", "role pilot\n")
    _ = send("wen", "role worker\n")
    expect send("wen", "off kp\nfly kp\n")
      == "No: that's di's job, so ask them.\nNo: that's pia's job, so ask them.\n"

    // Calling in under the same name doesn't unseat anybody.
    expect send("other", "di\npia\n").count("That name is taken.") == 2
    expect send("wen", "off kp\n") == "No: that's di's job, so ask them.\n"

    for name in ["di", "pia"] { close(name) }
    wait(1s)
    heard = send("wen", "off kp\nfly kp\n")
    expect heard.contains("wen switches KP OFF.") and heard.contains("Kestrel is flying to KP")
  })
}

test "the 101st caller is turned away, until somebody leaves" with scenarios {
  with_server(() => {
    for i in 0..100 {
      expect send("player{i}", "player{i}\n").contains("player{i} joins the crew.")
    }

    refused = write_bytes("late", "", 1s)
    expect refused.bytes() == "The crew is full. Call again later.\n" and refused.is_closed()
    close("player0")
    wait(1s)
    expect send("later", "late\n").contains("late joins the crew.")
  })
}

test "a player who's silent for an hour loses their seat, however much they hear" with scenarios {
  with_server(() => {
    sign_on(["ann", "di"])
    _ = send("di", "role dispatcher\n")
    for _ in 0..5 {
      wait(11m)
      expect not send("ann", "say Hello?\n").contains("di leaves")
      expect receive("di") == "<ann> Hello?\n"
    }

    wait(6m)
    expect receive("di") == "You've been quiet too long. Call again.\n"
    expect send("ann", "role dispatcher\n").contains("ann is now the dispatcher.")
  })
}

test "everyone is told once that a player is away, and the views show it" with scenarios {
  with_server(() => {
    (role, title) = each(("dispatcher", "Dispatcher"), ("pilot", "Pilot"))
    start_day([("ann", role), ("bo", "worker")])
    wait_until("14:29")
    expect send("val", "crew\nboard\n").count("{title}: ann.") == 2
    wait_until("14:30")
    expect send("val", "crew\nboard\n").count("{title}: ann (away).") == 2
    wait_until("15:40")
    expect comings_and_goings("bo") == ["[14:30] ann is away, so the crew may cover."]
    expect comings_and_goings("ann")
      == ["[14:30] ann is away, so the crew may cover.", "[15:40] ann is back."]
    expect send("val", "crew\nboard\n").count("{title}: ann.") == 2
  })
}

test "a player's own lines put off being away, and nobody else's do" with scenarios {
  with_server(() => {
    start_day([("ann", "dispatcher"), ("bo", "worker")])
    for (time, line) in [("14:20", ""), ("14:45", "xyzzy"), ("15:10", "on KP")] {
      wait_until(time)
      _ = send("ann", "{line}\n")
    }

    wait_until("15:39")
    expect not send("bo", "say ann?\noff KP\nrole dispatcher\nfly KP\n").contains("ann is away")
    expect not send("other", "ann\n").contains("joins")
    wait_until("15:41")
    expect comings_and_goings("bo") == ["[15:40] ann is away, so the crew may cover."]
  })
}

test "any line brings a player back before it's handled, and starts their count again"
    with scenarios {
  with_server(() => {
    (line, reply) = each(
      ("", ""),
      (" \r", ""),
      ("xyzzy", "Say again? Type help for the commands.\n"),
      ("say a\tb", "Send plain UTF-8 text.\n"),
      ("a".repeat(600), "That line is too long.\n"),
      ("on KP", "No: that span is already on.\n"),
      ("role dispatcher", "No: ann has that seat.\n"),
      ("say hi", "<ann> hi\n"),
      ("off KL", "[14:31] ann switches KL OFF.\n"),
    )
    start_day([("ann", "dispatcher"), ("bo", "worker")])
    wait_until("14:31")
    _ = receive("ann")
    expect send("ann", "{line}\n") == "[14:31] ann is back.\n{reply}"
    wait_until("15:02")
    expect comings_and_goings("bo") == [
      "[14:30] ann is away, so the crew may cover.",
      "[14:31] ann is back.",
      "[15:01] ann is away, so the crew may cover.",
    ]
  })
}

test "a line doesn't count until it ends" with scenarios {
  with_server(() => {
    start_day([("ann", "dispatcher"), ("bo", "worker")])
    wait_until("14:10")
    _ = send("ann", "a".repeat(each(5, 600)))
    wait_until("14:35")
    _ = send("ann", "\n")
    expect comings_and_goings("bo")
      == ["[14:30] ann is away, so the crew may cover.", "[14:35] ann is back."]
  })
}

test "the count stops between days, and goes on the next day" with scenarios {
  with_server(() => {
    start_day([("ann", "dispatcher"), ("bo", "worker")])
    for _ in 0..3 { wait(5m) }
    wait_until("21:50")
    _ = send("ann", "\n")
    expect comings_and_goings("bo").last() == "[21:50] ann is back."
    wait_until("waiting to start")
    wait(200s)
    expect send("bo", "start\n").lines().all(line => not line.contains("away"))
    wait_until("14:21")
    expect comings_and_goings("bo") == ["[14:20] ann is away, so the crew may cover."]
  })
}

test "a helicopter whose pilot is away hovers on until it runs dry" with scenarios {
  with_server(() => {
    sign_on(["ann"])
    _ = send("ann", "role pilot\nstart\nfly KP\n")
    wait(130s)
    expect receive("ann").lines().filter(line => not line.contains("] Wind ")) == [
      "[14:02] Kestrel is hovering at KP in 14 kt, with 490 L.",
      "[14:30] ann is away, so the crew may cover.",
      "[14:57] Kestrel is LOW ON FUEL, with just enough to reach the Port.",
      "[15:04] Kestrel has RUN DRY, and glides into a field. A truck will take 40 min.",
    ]
  })
}

test "a worker switches for a dispatcher who's away, and a watcher doesn't" with scenarios {
  with_server(() => {
    start_day([("ann", "dispatcher"), ("bo", "worker")])
    wait_until("14:29")
    expect reply_to("bo", "off KP") == "No: that's ann's job, so ask them."
    wait_until("14:30")
    expect send("bo", "off KP\n")
      .starts_with("[14:30] ann is away, so the crew may cover.\n[14:30] bo switches KP OFF.\n")
    expect reply_to("val", "off KL") == "No: you're only watching, so take a role first."
  })
}

test "a lockout holds against whoever covers, and the dispatcher who comes back" with scenarios {
  with_server(() => {
    locked_out = "No: that span is locked out, with bo attached."
    start_day([("ann", "dispatcher"), ("bo", "worker")])
    wait_until("14:25")
    _ = send("bo", "fly KP\n")
    wait_until("14:30")
    _ = send("bo", "off KP\nmend\n")
    wait_until("14:32")
    expect reply_to("bo", "on KP") == locked_out
    wait_until("14:35")
    expect send("ann", "on KP\n").ends_with("[14:35] ann is back.\n{locked_out}\n")
    expect send("bo", "off KL\n")
      .ends_with("[14:35] ann is back.\nNo: that's ann's job, so ask them.\n")
  })
}

test "a worker flies home for a pilot who's away, but can't take the seat in the air"
    with scenarios {
  with_server(() => {
    sign_on(["ann", "bo", "val"])
    _ = send("ann", "role pilot\n")
    _ = send("bo", "role worker\n")
    expect reply_to("ann", "start\nfly KP").starts_with("[14:00] Kestrel is flying to KP")
    wait_until("14:29")
    expect reply_to("bo", "fly Port") == "No: that's ann's job, so ask them."
    wait_until("14:30")
    expect reply_to("bo", "role pilot")
      == "No: a worker changes roles only on the ground at the Port."
    expect send("bo", "crew\n").contains("Pilot: ann (away).")
    expect reply_to("bo", "fly Port").starts_with("[14:30] Kestrel is flying to Port")
  })
}

test "a player whose seat is taken while they're away stays on as a watcher" with scenarios {
  with_server(() => {
    start_day([("ann", "dispatcher"), ("bo", "worker")])
    sign_on(["cy"])
    wait_until("14:29")
    expect reply_to("cy", "role dispatcher") == "No: ann has that seat."
    wait_until("14:30")
    expect send("cy", "role dispatcher\n").lines() == [
      "[14:30] ann is away, so the crew may cover.",
      "[14:30] ann is now just watching.",
      "[14:30] cy is now the dispatcher.",
    ]
    expect reply_to("ann", "off KP") == "No: you're only watching, so take a role first."
    expect comings_and_goings("bo") == ["[14:30] ann is away, so the crew may cover."]
  })
}

test "when a player comes back just as two others go for the seat, one of them has it"
    with scenarios {
  with_server(() => {
    start_day([("ann", "dispatcher"), ("bo", "worker")])
    wait(61s)
    moves = each(
      [("ann", "\n"), ("bo", "role dispatcher\n"), ("val", "role dispatcher\n")],
      [("val", "role dispatcher\n"), ("bo", "role dispatcher\n"), ("ann", "\n")],
    )
    heard = simulate(only: [], () => tasks.map(moves, ((name, text)) => send(name, text))).join("")
    holders = ["bo", "val"].filter(name => heard.contains("{name} is now the dispatcher."))
    is_back = heard.contains("ann is back.")
    expect holders.size == if is_back { 0 } else { 1 }
    expect heard.contains("ann is now just watching.") != is_back
    holder = holders.first() else "ann"
    expect heard.count("No: {holder} has that seat.") == 2 - holders.size
    expect send("bo", "crew\n").contains("Dispatcher: {holder}.")
  })
}

// Returns the connection of ann, the dispatcher since 14:00. She reads nothing, and it's full.
fn flood_ann() -> net.Conn {
  sign_on(["bo"])
  ann = net.connect("127.0.0.1", 8090)
  ann.add("ann\nrole dispatcher\nstart\n".bytes)
  _ = send("bo", "role worker\n")
  wait(20s)
  flood_the_radio()
  _ = receive("bo")
  ann
}

fn read_to_end(client: net.Conn) -> Text {
  var heard = List<u8>()
  while client.next() is some(piece) { heard += piece }
  heard.utf8_lossy()
}

test "a flood doesn't make a player away who's behind with the radio, but still typing"
    with scenarios {
  with_server(() => {
    ann = flood_ann()
    sign_on(["val"])
    wait_until("14:20")
    ann.add("{each("", "say Still here.", "a".repeat(600))}\n".bytes)
    wait_until("14:35")
    expect comings_and_goings("bo") == []
    expect reply_to("bo", "off KP") == "No: that's ann's job, so ask them."
    expect reply_to("val", "role dispatcher") == "No: ann has that seat."
  })
}

test "a player who's behind gets their replies in order, and nothing is handled after quit"
    with scenarios {
  with_server(() => {
    ann = flood_ann()
    ann.add("say one\nxyzzy\nquit\nsay two\n".bytes)
    expect receive("bo") == "<ann> one\n"
    expect read_to_end(ann)
      .ends_with("<ann> one\nSay again? Type help for the commands.\nSafe home.\n")
    expect not receive("bo").contains("two")
  })
}

test "a player who's behind, and closes their half of the connection, still gets their replies"
    with scenarios {
  with_server(() => {
    ann = flood_ann()
    ann.add("say one\n".bytes)
    _ = Net.shutdown(ann)
    wait(1s)
    expect read_to_end(ann).ends_with("<ann> one\n")
    expect receive("bo").ends_with("ann leaves the crew.\n")
  })
}

test "typing doesn't keep a player connected who reads nothing for a minute" with scenarios {
  with_server(() => {
    ann = flood_ann()
    for _ in 0..5 {
      wait(10s)
      ann.add("say hi\n".bytes)
      expect receive("bo") == "<ann> hi\n"
    }

    wait(15s)
    expect receive("bo").ends_with("ann leaves the crew.\n")
  })
}

test "a ration needs a village, and a new share from 50 to 100" with scenarios {
  with_server(() => {
    start_day([("ann", "dispatcher")])
    expect send("ann", "ration hi 60\n") == "[14:00] ann rations Highcairn to 60%.\n"
    expect send("ann", "ration hi 60\n") == "No: Highcairn is already at 60%.\n"
    for line in ["ration port 60", "ration zz 10", "whatif tarn=60"] {
      expect send("ann", "{line}\n") == "No such village.\n"
    }

    for share in ["49", "101", "60.5", "99999999999999999999"] {
      expect send("ann", "ration kelpie {share}\n") == "A ration is 50 to 100 percent.\n"
    }

    expect send("ann", "whatif KP kelpie=\n") == "A ration is 50 to 100 percent.\n"
    expect send("ann", "ration kelpie\n") == "Say again? Type help for the commands.\n"
  })
}

// Ann types each line in its minute.
fn give_orders(orders: [(Str, Str)]) {
  for (time, line) in orders {
    wait_until(time)
    _ = send("ann", "{line}\n")
  }
}

fn report_for(name: Str) -> Text {
  send(name, "report\n").lines().filter(line => not line.starts_with("[")).join("\n")
}

// What these spans carry together, by ann's `spans`.
fn load_kw(codes: [Str]) -> Int {
  spans = send("ann", "spans\n")
  codes.sum(code => span_row(spans, code).kw)
}

const kelpie_had_enough = "Kelpie has had enough, and is back on full power."

test "two rations spare a span for an hour, and end before its alarm" with scenarios {
  with_server(() => {
    start_day([("ann", "dispatcher")])
    _ = send("ann", "off KP\nration kelpie 50\nration L 75%\n")
    expect load_kw(["KL"]) == 90 and load_kw(["IL"]) == 265
    board = send("ann", "board\n")
    expect board.contains("~Kelpie~") and board.contains("~Lantern~")
    expect board.contains("""
      Every village has light.
      Rationed: Kelpie 50% (60 min left), Lantern 75% (60 min left).
      Most worn:
      """)

    wait_until("15:00")
    expect receive("ann").lines().filter(line => line.starts_with("[15:00]"))[..3] == [
      "[15:00] {kelpie_had_enough}",
      "[15:00] Lantern has had enough, and is back on full power.",
      "[15:00] IL is OVERLOADED. At 103% load, it trips in 100 min.",
    ]
    expect reply_to("ann", "ration kelpie 90") == "No: Kelpie has had enough for today."
    expect reply_to("ann", "ration kelpie 100") == "No: Kelpie is already at 100%."
    expect send("ann", "whatif kelpie=90\n") == "No: Kelpie has had enough for today.\n"
    expect send("ann", "whatif l=90 k=90\n") == "No: Kelpie has had enough for today.\n"
    expect send("ann", "whatif k=90 k=100\n")
      .starts_with("With Kelpie at 100%, at the present wear:")
    expect report_for("ann") == """
      Day 1: 93.0% of the demand met.
      Kelpie: dark 0 min, rationed 60 min, 90 kWh short.
      Lantern: dark 0 min, rationed 60 min, 59 kWh short.
      """
  })
}

test "a village's 60 minutes add up over its rations" with scenarios {
  with_server(() => {
    start_day([("ann", "dispatcher")])
    give_orders([
      ("14:00", "ration kelpie 50"),
      ("14:20", "ration kelpie 100"),
      ("14:30", "ration kelpie 80"),
      ("14:40", "ration kelpie 60"),
    ])
    expect send("ann", "board\n").contains("\nRationed: Kelpie 60% (30 min left).\n")
    wait_until("15:10")
    expect receive("ann").contains("[15:10] {kelpie_had_enough}\n")
    expect report_for("ann") == """
      Day 1: 97.1% of the demand met.
      Kelpie: dark 0 min, rationed 60 min, 72 kWh short.
      """
  })
}

test "a ration outlasts a blackout, which uses no patience" with scenarios {
  with_server(() => {
    start_day([("ann", "dispatcher")])
    give_orders([
      ("14:00", "ration kelpie 50"),
      ("14:10", "off KL\noff KP"),
      ("14:25", "ration kelpie 70"),
    ])
    wait_until("14:40")
    board = send("ann", "board\n")
    expect board.contains("(kelpie)")
      and board.contains("\nDARK: Kelpie.\nRationed: Kelpie 70% (50 min left).\n")
    expect report_for("ann") == """
      Day 1: 92.6% of the demand met.
      Kelpie: dark 30 min, rationed 10 min, 105 kWh short.
      """
    _ = send("ann", "on KP\n")
    expect load_kw(["KP"]) == 126
    wait_until("15:30")
    expect receive("ann").contains("[15:30] {kelpie_had_enough}\n")
  })
}

test "a worker rations for a dispatcher who's away, and it lasts after he leaves" with scenarios {
  with_server(() => {
    start_day([("ann", "dispatcher")])
    _ = send("ann", "ration kelpie 60\n")
    sign_on(["bo"])
    expect reply_to("bo", "ration kelpie 80") == "No: you're only watching, so take a role first."
    _ = send("bo", "role worker\n")
    wait_until("14:29")
    expect reply_to("bo", "ration kelpie 80") == "No: that's ann's job, so ask them."
    wait_until("14:30")
    expect reply_to("bo", "ration kelpie 80") == "[14:30] bo rations Kelpie to 80%."
    expect receive("ann").ends_with("[14:30] bo rations Kelpie to 80%.\n")
    wait_until("14:40")
    _ = send("bo", "quit\n")
    wait_until("15:00")
    expect receive("ann").starts_with("[14:40] bo leaves the crew.\n[15:00] {kelpie_had_enough}\n")
  })
}

test "only one of the players who give the same ration at once is obeyed" with scenarios {
  with_server(() => {
    start_day([("ann", "pilot"), ("bo", "worker")])
    replies =
      simulate(only: [], () => tasks.map(["ann", "bo"], name => send(name, "ration k 60\n")))
    expect replies.count(reply => reply.contains("No: Kelpie is already at 60%.")) == 1
    expect receive("val").count("rations Kelpie to 60%.") == 1
  })
}

test "a watcher tries shares before the day starts, and changes nothing" with scenarios {
  with_server(() => {
    sign_on(["ann"])
    expect report_for("ann") == "Day 1: 100.0% of the demand met.\nNo village has gone short."
    before = send("ann", "board\nspans\n")
    expect send("ann", "whatif lantern=80 KP kelpie=90 kelpie=50\n").lines() == [
      "With KP off, Kelpie at 50%, Lantern at 80%, at the present wear:",
      "  14:00  no overload, busiest IL 67%",
      "  19:00  OVERLOADED IL 223%, IT 163%",
    ]
    expect send("ann", "board\nspans\n") == before
    expect reply_to("ann", "role dispatcher\nration kelpie 50")
      == "No: the shift hasn't begun, so type start when the crew is ready."
  })
}

test "a new ration counts at the peak from 18:01" with scenarios {
  with_server(() => {
    start_day([("ann", "dispatcher")])
    wait(470s)
    wait_until("18:00")
    expect reply_to("ann", "whatif ironwell=60").starts_with("  19:00  OVERLOADED IT 135%")
    wait_until("18:01")
    expect reply_to("ann", "whatif ironwell=60").starts_with("  19:00  OVERLOADED IT 116%")
    expect span_row(send("ann", "ration ironwell 60\nspans\n"), "IT").peak == 116
  })
}

test "the report shows the day that ended, even to a newcomer, until the next is started"
    with scenarios {
  with_server(() => {
    start_day([("ann", "dispatcher")])
    for _ in 0..2 { wait(445s) }
    give_orders([("21:30", "ration aldwick 50")])
    wait_until("waiting to start")
    expect receive("ann").contains("67.3% of the demand met. Too many suppers went cold: you LOSE.")
    board = send("bo", "bo\n")
    expect board.contains("*Aldwick*") and not board.contains("Rationed:")
    expect reply_to("bo", "start") == "No: you're only watching, so take a role first."
    expect report_for("bo") == """
      Day 1: 67.3% of the demand met.
      Ironwell: dark 207 min, rationed 0 min, 1753 kWh short.
      Lantern: dark 211 min, rationed 0 min, 1550 kWh short.
      Eskby: dark 203 min, rationed 0 min, 1371 kWh short.
      Kelpie: dark 211 min, rationed 0 min, 1193 kWh short.
      Dunlin: dark 203 min, rationed 0 min, 1028 kWh short.
      Juniper: dark 207 min, rationed 0 min, 992 kWh short.
      Highcairn: dark 203 min, rationed 0 min, 742 kWh short.
      Aldwick: dark 0 min, rationed 30 min, 45 kWh short.
      """
    expect send("ann", "start\nreport\n")
      .ends_with("\nDay 2: 100.0% of the demand met.\nNo village has gone short.\n")
    expect send("ann", "ration aldwick 50\nboard\n").contains("Aldwick 50% (60 min left).")
  })
}

test "one order rations the whole island, and another lifts it" with scenarios {
  with_server(() => {
    start_day([("ann", "dispatcher")])
    expect send("ann", "ration all 80%\n") == "[14:00] ann rations the island to 80%.\n"
    expect load_kw(["KP"]) == 268 and load_kw(["BT", "FT", "GP", "IT", "KP"]) == 1702
    board = send("ann", "board\n")
    expect Place.all.count(place => board.contains("~{place.title}~")) == 12
    expect board.contains("""
      Every village has light.
      Rationed: Aldwick 80% (60 min left), Brindle 80% (60 min left),
        Corrie 80% (60 min left), Dunlin 80% (60 min left), Eskby 80% (60 min left),
        Fellside 80% (60 min left), Gannet 80% (60 min left),
        Highcairn 80% (60 min left), Ironwell 80% (60 min left),
        Juniper 80% (60 min left), Kelpie 80% (60 min left),
        Lantern 80% (60 min left).
      Most worn:
      """)
    expect send("ann", "ration ALL 80\n") == "No: the island is already at 80%.\n"

    wait_until("14:10")
    expect send("ann", "ration all 100\n") == "[14:10] ann puts the island back on full power.\n"
    expect send("ann", "ration all 100\n") == "No: the island is already at 100%.\n"

    wait_until("14:20")
    report = report_for("ann")
    rows = report.lines()
    expect rows.size == 13 and rows[0] == "Day 1: 89.8% of the demand met."
    expect rows[1] == "Ironwell: dark 0 min, rationed 10 min, 9 kWh short."
    expect rows[12] == "Corrie: dark 0 min, rationed 10 min, 3 kWh short."
  })
}

test "the island's share replaces each village's, which can then be changed by itself"
    with scenarios {
  with_server(() => {
    start_day([("ann", "dispatcher")])
    _ = send("ann", "ration kelpie 50\nration lantern 80\n")
    expect reply_to("ann", "ration all 80") == "[14:00] ann rations the island to 80%."
    expect send("ann", "board\n").count(" 80% (60 min left)") == 12

    board = send("ann", "ration al 60\nration kelpie 100\nboard\n")
    expect board.contains("Aldwick 60% (60 min left)") and board.contains("*Kelpie*")
    expect board.count(" 80% (60 min left)") == 10
    expect reply_to("ann", "ration all 100") == "[14:00] ann puts the island back on full power."
    expect not send("ann", "board\n").contains("Rationed:")
  })
}

test "a dark village is rationed with the island, and stays dark" with scenarios {
  with_server(() => {
    start_day([("ann", "dispatcher")])
    board = send("ann", "off KL\noff KP\nration all 70\nboard\n")
    expect board.contains("(kelpie)") and board.contains("\nDARK: Kelpie.\n")
    expect board.count(" 70% (60 min left)") == 12
    wait_until("14:10")
    expect report_for("ann").lines()[..2]
      == ["Day 1: 63.8% of the demand met.", "Kelpie: dark 10 min, rationed 0 min, 30 kWh short."]
    _ = send("ann", "on KP\n")
    expect load_kw(["KP"]) == 126
  })
}

test "rationing the island saves the grid when a span snaps in the storm" with scenarios {
  with_server(() => {
    start_day([("ann", "dispatcher")])
    wait(500s)
    wait_until("18:18")
    expect receive("ann").contains("[18:18] IT has SNAPPED.\n")
    expect send("ann", "ration all 60\n").lines() == [
      "[18:18] ann is back.",
      "[18:18] ann rations the island to 60%.",
      "[18:18] FJ is cooling.",
      "[18:18] GP is cooling.",
      "[18:18] KL is cooling.",
      "[18:18] KP is cooling.",
    ]
    wait_until("18:59")
    heard = receive("ann")
    expect not heard.contains("TRIPPED") and not heard.contains("SNAPPED")
  })
}

test "rationing the island needs a share from 50 to 100, and someone who may switch"
    with scenarios {
  with_server(() => {
    start_day([("ann", "dispatcher")])
    expect send("ann", "ration all 49\n") == "A ration is 50 to 100 percent.\n"
    expect send("ann", "whatif all=101\n") == "A ration is 50 to 100 percent.\n"
    expect send("ann", "ration all\n") == "Say again? Type help for the commands.\n"
    sign_on(["bo"])
    expect reply_to("bo", "ration all 80") == "No: you're only watching, so take a role first."
    expect reply_to("bo", "role worker\nration all 80") == "No: that's ann's job, so ask them."
  })
}

test "only one of the players who ration the island at once is obeyed" with scenarios {
  with_server(() => {
    start_day([("ann", "pilot"), ("bo", "worker")])
    replies =
      simulate(only: [], () => tasks.map(["ann", "bo"], name => send(name, "ration all 60\n")))
    expect replies.count(reply => reply.contains("No: the island is already at 60%.")) == 1
    expect receive("val").count("rations the island to 60%.") == 1
  })
}

test "a watcher tries a share for the island, and a named village keeps its own" with scenarios {
  with_server(() => {
    sign_on(["ann"])
    before = send("ann", "board\nspans\n")
    expect send("ann", "whatif kelpie=50 all=90 KP all=80\n").lines() == [
      "With KP off, the island at 80%, Kelpie at 50%, at the present wear:",
      "  14:00  no overload, busiest IL 67%",
      "  19:00  OVERLOADED IL 223%, IT 163%",
    ]
    expect send("ann", "board\nspans\n") == before
  })
}

test "rationing the island names the villages that it leaves out" with scenarios {
  with_server(() => {
    left_out = "Left out, having had enough: Kelpie, Lantern."
    start_day([("ann", "dispatcher")])
    _ = send("ann", "ration kelpie 90\nration lantern 90\n")
    wait(500s)
    wait_until("18:18")
    _ = receive("ann")
    expect send("ann", "whatif all=60\n").lines() == [
      "[18:18] ann is back.",
      "With the island at 60%, at the present wear:",
      "  18:18  OVERLOADED KP 132%",
      "  19:00  OVERLOADED KP 148%",
      "  {left_out}",
    ]
    expect send("ann", "ration all 60\n")
      .starts_with("[18:18] ann rations the island to 60%. {left_out}\n")
    expect send("ann", "ration all 60\n") == "No: the island is already at 60%. {left_out}\n"
    expect send("ann", "ration kelpie 60\nwhatif all=60 kelpie=60\n")
      == "No: Kelpie has had enough for today.\n".repeat(2)
    expect reply_to("ann", "whatif all=60 kelpie=100") == "  {left_out}"
    expect reply_to("ann", "whatif all=100").starts_with("  19:00  ")
    expect send("ann", "ration all 100\n")
      .starts_with("[18:18] ann puts the island back on full power.\n")
  })
}

test "eleven villages that are left out are named on one line, and twelve aren't named"
    with scenarios {
  with_server(() => {
    start_day([("ann", "dispatcher")])
    _ = send("ann", "ration all 99\nration corrie 100\n")
    wait_until("15:00")
    _ = receive("ann")
    expect send("ann", "ration all 60\n")
      == "[15:00] ann is back.\n"
        + "[15:00] ann rations the island to 60%. Left out, having had enough: Aldwick, Brindle, "
        + "Dunlin, Eskby, Fellside, Gannet, Highcairn, Ironwell, Juniper, Kelpie, Lantern.\n"
    wait_until("16:00")
    _ = receive("ann")
    expect send("ann", "ration all 60\n")
      == "[16:00] ann is back.\nNo: the island has had enough for today.\n"
  })
}

test "a caller gets three tries at a name, and three more if they redial" with scenarios {
  with_server(() => {
    sign_on(["ann"])
    for name in ["ann", "nobody"] {
      expect reply_to("other", name) == "That name is taken. Try another."
    }

    last = write_bytes("other", each("ANN\n", "ANN\nbo\n"), 1s)
    expect last.bytes().utf8_lossy() == "That name is taken. Call again.\n"
    expect last.is_closed()
    expect send("ann", "crew\n").starts_with("Dispatcher: nobody. Watching: ann.\n")

    close("other")
    expect send("other", "ann\nann\nbo\n").contains("bo joins the crew.")
  })
}

// What a caller can send without joining. A space draws a line out, and spoils no name.
table Stall | text: Str {
  taken     | "player0\n"
  reserved  | "Nobody\r\n"
  space     | " "
  silence   | ""
}

type Pause = Int where 20 <= it <= 55  // in seconds

// Each of three tries may take a minute to begin, and another to arrive.
test "a caller who never joins soon makes way for a newcomer, however they stall" (
  first: (Stall, Pause),
  others: List<(Stall, Pause)>,
) with scenarios {
  with_server(() => {
    var players = List<net.Conn>()
    for i in 0..99 {
      players.push(net.connect("127.0.0.1", 8090))
      players[i].add("player{i}\n".bytes)
    }

    moves = [first] + others
    since = checkpoint()
    var is_connected = receive("caller").ends_with("What's your name?\n"), turn = 0
    expect is_connected
    while not send("newcomer", "bo\n").contains("bo joins the crew.") {
      expect checkpoint().at - since.at < 6 * 60_000
      close("newcomer")
      (stall, seconds) = moves[turn % moves.size]
      if is_connected {
        is_connected = not write_bytes("caller", stall.text, 1s).is_closed()
      }

      wait(Duration.from_seconds(seconds))
      turn += 1
    }

    expect send("newcomer", "crew\n").count("player") == players.size
  })
}

test "a dispatcher is told why an order can't be carried out" with scenarios {
  with_server(() => {
    start_day([("ann", "dispatcher")])
    _ = send("ann", "off KL\n")
    for (line, reply) in [
      ("start", "No: the shift has already begun."),
      ("off KL", "No: that span is already off."),
      ("fly KP", "No: you have no helicopter."),
      ("mend", "No: only a worker can do that."),
      ("detach", "No: you aren't attached to a span."),
      ("fly zz", "Fly to a span, such as KP, or to a place, such as Port."),
      ("role pilot dodo", "The helicopters are Kestrel, Osprey and Petrel."),
    ] {
      expect send("ann", "{line}\n") == "{reply}\n"
    }
  })
}

test "a worker is told why she can't fly or hoist" with scenarios {
  with_server(() => {
    start_day([("ann", "worker")])
    expect send("ann", "fly Port\n") == "No: you're already there.\n"
    expect send("ann", "hoist\n") == "No: your helicopter isn't hovering at a span.\n"
    _ = send("ann", "fly KP\n")
    wait_until("14:02")
    expect reply_to("ann", "hoist") == "No: nobody is attached to this span."
  })
}

test "the crew is told what it can't do while two workers are on a span" with scenarios {
  with_server(() => {
    sign_on(["ann", "bo", "cy", "val"])
    _ = send("bo", "role worker\n")
    _ = send("ann", "role worker\nstart\nfly KP\n")
    wait_until("14:02")
    _ = send("ann", "off KP\nattach\n")
    _ = send("bo", "attach\n")
    expect reply_to("ann", "on KP") == "No: that span is locked out, with ann and bo attached."
    expect reply_to("ann", "role watcher") == "No: you're still attached to a span."
    expect reply_to("cy", "role worker")
      == "No: that helicopter is in the air, so wait for it to land or name another."
    expect reply_to("ann", "fly Port")
      == "[14:02] Kestrel is flying to Port, 2 min away, with 490 L."
    expect reply_to("ann", "detach") == "No: no helicopter is hovering here to pick you up."
  })
}

test "a helicopter that has run dry waits for the truck, and can then fly home" with scenarios {
  with_server(() => {
    sign_on(["ann", "val"])
    _ = send("ann", "role pilot\nstart\nfly KP\n")
    wait_until("15:04")
    expect receive("ann").contains("[15:04] Kestrel has RUN DRY")
    expect send("ann", "fly Port\n")
      == "[15:04] ann is back.\nNo: the tank is dry, and the fuel truck is 40 min away.\n"
    wait_until("15:44")
    expect receive("ann").ends_with("[15:44] Kestrel is in a field, with 250 L.\n")

    var heard = send("ann", "fly Port\n")
    wait_until("15:50")
    heard += receive("ann")
    expect heard.lines().filter(line => line.contains("Kestrel")) == [
      "[15:44] Kestrel is flying to Port, 2 min away, with 250 L.",
      "[15:46] Kestrel is on the ground at Port, with 240 L.",
      "[15:49] Kestrel is on the ground at Port, with 500 L.",
    ]
  })
}

test "a span that's switched straight back on trips again, until it snaps" with scenarios {
  with_server(() => {
    start_day([("ann", "dispatcher")])
    _ = send("ann", "off KP\noff GP\noff BT\n")
    wait_until("14:16")
    _ = receive("ann")
    var heard = ""
    for time in ["14:17", "14:18", "14:19", "14:20"] {
      wait_until(time)
      heard += send("ann", "on IT\n")
    }

    expect heard.lines().filter(line => line.contains(" IT ") and not line.contains("switches"))
      == [
        "[14:17] IT has overheated and TRIPPED off.",
        "[14:17] IT is OVERLOADED. At 140% load, it trips in 1 min.",
        "[14:18] IT has overheated and TRIPPED off.",
        "[14:18] IT is OVERLOADED. At 153% load, it trips in 1 min.",
        "[14:19] IT has overheated and TRIPPED off.",
        "[14:19] IT is OVERLOADED. At 168% load, it trips in 1 min.",
        "[14:20] IT has SNAPPED.",
      ]
    expect heard.ends_with("\nNo: that span has snapped, and has to be mended first.\n")
  })
}

test "whatif accepts the shares that the island and a village already have" with scenarios {
  with_server(() => {
    start_day([("ann", "dispatcher")])
    _ = send("ann", "ration all 80\n")
    expect send("ann", "ration kelpie 80\n") == "No: Kelpie is already at 80%.\n"
    expect send("ann", "whatif all=80 kelpie=80\n").lines() == [
      "With the island at 80%, Kelpie at 80%, at the present wear:",
      "  14:00  no overload, busiest IT 40%",
      "  19:00  OVERLOADED IT 109%",
    ]
  })
}
