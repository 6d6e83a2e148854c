// Scenes about connections, and about players who act at the same time.
import net
import tasks
import server/scenarios { checkpoint, close, send_sigterm, wait, write_bytes }
import ./scene {
  comings_and_goings, receive, reply_to, send, sign_on, start_day, wait_until, with_server,
}

fn hover_at_dead_span() {
  sign_on(["di", "wen"])
  _ = send("di", "role dispatcher\nstart\noff kp\n")
  _ = send("wen", "role worker\nfly kp\n")
  wait(5s)
  for name in ["di", "wen"] { expect receive(name).contains("Kestrel is hovering at KP") }
}

// Val says about 200 KB. Each time he redials he gets a fresh burst of lines, so he isn't slowed.
fn flood_the_radio() {
  lines = "say {"x".repeat(500)}\n".repeat(39)
  for _ in 0..10 {
    expect send("val", "val\n{lines}quit\n").ends_with("Safe home.\n")
    close("val")
  }
}

// Returns the connection of ann, the dispatcher since 14:00. She reads nothing, and it's full.
fn flood_ann() -> net.Conn {
  sign_on(["bo"])
  ann = net.connect("127.0.0.1", 8090)
  ann.add("ann\nrole dispatcher\nstart\n".bytes)
  _ = send("bo", "role worker\n")
  wait(20s)
  flood_the_radio()
  _ = receive("bo")
  ann
}

fn read_to_end(client: net.Conn) -> Text {
  var heard = List<u8>()
  while client.next() is some(piece) { heard += piece }
  heard.utf8_lossy()
}

// What a caller can send without joining. A space draws a line out, and spoils no name.
table Stall | text: Str {
  taken     | "player0\n"
  reserved  | "Nobody\r\n"
  space     | " "
  silence   | ""
}

type Pause = Int where 20 <= it <= 55  // in seconds

// Names

test "a name is free again once its connection drops" with scenarios {
  with_server(() => {
    sign_on(["ann"])
    expect send("other", "ANN\n").ends_with("That name is taken. Try another.\n")
    close("ann")
    wait(1s)
    expect send("other", "ann\n").contains("ann joins the crew.")
  })
}

test "a player can't be called nobody" with scenarios {
  with_server(() => {
    expect send("ann", "Nobody\n").lines().last() == "That name is taken. Try another."
    expect send("ann", "ann\n").contains("ann joins the crew.")
  })
}

test "a seat never looks empty, whichever of the roster's words its holder is called"
    with scenarios {
  with_server(() => {
    sign_on(["ann"])
    vacant = send("ann", "crew\n")
    for name in Set.of(vacant.words().map(word => word.trim_chars(ascii_set(".,:")))) {
      if send("other", "{name}\n").contains("joins the crew.") {
        for role in ["dispatcher", "pilot"] {
          expect send("other", "role {role}\n").contains("is now the {role}")
          expect send("other", "crew\n") != vacant
        }
      }

      close("other")
    }
  })
}

test "a bad name ends the connection, but a player's slip doesn't" with scenarios {
  with_server(() => {
    expect write_bytes("stranger", "EHLO there\n", 1s).is_closed()

    sign_on(["ann"])
    expect send("ann", "\ndance\n") == "Say again? Type help for the commands.\n"
    expect send("ann", "say {"a".repeat(600)}\nsay hi\n") == "That line is too long.\n<ann> hi\n"
  })
}

test "a name may have 16 letters, and a longer one ends the connection" with scenarios {
  with_server(() => {
    sign_on(["ann"])
    expect reply_to("other", "ann") == "That name is taken. Try another."
    long_name = write_bytes("other", "{"a".repeat(17)}\n", 1s)
    expect long_name.bytes() == "A name is 1 to 16 letters or digits. Call again.\n"
    expect long_name.is_closed()

    _ = receive("stranger")
    long_line = write_bytes("stranger", "{"a".repeat(513)}\n", 1s)
    expect long_line.bytes() == "That line is too long.\n" and long_line.is_closed()

    expect send("loud", "ABCDEFGHIJKLMNOP\n").contains("] abcdefghijklmnop joins the crew.\n")
  })
}

test "a caller gets three tries at a name, and three more if they redial" with scenarios {
  with_server(() => {
    sign_on(["ann"])
    for name in ["ann", "nobody"] {
      expect reply_to("other", name) == "That name is taken. Try another."
    }

    last = write_bytes("other", each("ANN\n", "ANN\nbo\n"), 1s)
    expect last.bytes().utf8_lossy() == "That name is taken. Call again.\n"
    expect last.is_closed()
    expect send("ann", "crew\n").starts_with("Dispatcher: nobody. Watching: ann.\n")

    close("other")
    expect send("other", "ann\nann\nbo\n").contains("bo joins the crew.")
  })
}

// A full server

test "the 101st caller is turned away, until somebody leaves" with scenarios {
  with_server(() => {
    for i in 0..100 {
      expect send("player{i}", "player{i}\n").contains("player{i} joins the crew.")
    }

    refused = write_bytes("late", "", 1s)
    expect refused.bytes() == "The crew is full. Call again later.\n" and refused.is_closed()
    close("player0")
    wait(1s)
    expect send("later", "late\n").contains("late joins the crew.")
  })
}

// Each of three tries may take a minute to begin, and another to arrive.
test "a caller who never joins soon makes way for a newcomer, however they stall" (
  first: (Stall, Pause),
  others: List<(Stall, Pause)>,
) with scenarios {
  with_server(() => {
    var players = List<net.Conn>()
    for i in 0..99 {
      players.push(net.connect("127.0.0.1", 8090))
      players[i].add("player{i}\n".bytes)
    }

    moves = [first] + others
    since = checkpoint()
    var is_connected = receive("caller").ends_with("What's your name?\n"), turn = 0
    expect is_connected
    while not send("newcomer", "bo\n").contains("bo joins the crew.") {
      expect checkpoint().at - since.at < 6 * 60_000
      close("newcomer")
      (stall, seconds) = moves[turn % moves.size]
      if is_connected {
        is_connected = not write_bytes("caller", stall.text, 1s).is_closed()
      }

      wait(Duration.from_seconds(seconds))
      turn += 1
    }

    expect send("newcomer", "crew\n").count("player") == players.size
  })
}

// Lines and the radio

test "players hear each other, and hear who leaves" with scenarios {
  with_server(() => {
    sign_on(["ann", "bo"])
    expect send("ann", "say Ready?\r\n") == "<ann> Ready?\n"
    expect receive("bo") == "<ann> Ready?\n"

    reply = write_bytes("bo", "quit\n", 1s)
    expect reply.bytes() == "Safe home.\n" and reply.is_closed()
    expect receive("ann").contains("bo leaves the crew.")
  })
}

test "the clock runs by itself, and everyone hears the news" with scenarios {
  with_server(() => {
    sign_on(["di", "val"])
    _ = send("di", "role dispatcher\nstart\noff kl\noff kp\n")
    expect receive("val").contains("] The lights go OUT in Kelpie.\n")
    expect send("val", "on kp\n") == "No: you're only watching, so take a role first.\n"
    wait(2m)
    expect receive("val").starts_with("[14:30] di is away, so the crew may cover.\n[15:00] Wind ")
  })
}

test "replies, refusals and the radio come in the order of the lines" with scenarios {
  with_server(() => {
    sign_on(["ann"])
    expect send("ann", "start\nrole pilot\ndance\n{"a".repeat(600)}\nsay hi\nhoist\n").lines() == [
      "No: you're only watching, so take a role first.",
      "[--:--] ann is now the pilot of Kestrel.",
      "Say again? Type help for the commands.",
      "That line is too long.",
      "<ann> hi",
      "No: the shift hasn't begun, so type start when the crew is ready.",
    ]
  })
}

test "a player's line may have 512 bytes, and no more" with scenarios {
  with_server(() => {
    sign_on(["ann"])
    message = "x".repeat(508)
    expect send("ann", "say {message}\n") == "<ann> {message}\n"
    expect send("ann", "say {message}x\n") == "That line is too long.\n"
    expect send("ann", "say hi\n") == "<ann> hi\n"
  })
}

test "a flood of lines is slowed, and none is lost" with scenarios {
  with_server(() => {
    sign_on(["ann"])
    since = checkpoint()
    var heard = send("ann", "say hi\n".repeat(70))
    while heard.count("\n") < 70 { heard += receive("ann") }
    expect heard == "<ann> hi\n".repeat(70)
    expect checkpoint().at - since.at >= 3000
  })
}

// Players who fall behind

test "a player who stops reading is dropped, and holds nobody up" with scenarios {
  with_server(() => {
    sign_on(["ann", "bo"])
    message = "x".repeat(500)
    for _ in 0..15 {
      expect send("ann", "say {message}\n".repeat(20)) == "<ann> {message}\n".repeat(20)
      wait(2s)
    }

    wait(2m)
    expect receive("ann").contains("bo leaves the crew.")
  })
}

test "a watcher's chatter doesn't unseat a dispatcher whose line is slow" with scenarios {
  with_server(() => {
    sign_on(["di"])
    _ = send("di", "role dispatcher\n")
    since = checkpoint()
    flood_the_radio()
    expect checkpoint().at - since.at < 5000

    _ = receive("di")
    expect send("val", "val\nrole dispatcher\n").lines().last() == "No: di has that seat."
  })
}

test "a worker who falls behind is told so, hears the latest, and is still attached"
    with scenarios {
  with_server(() => {
    hover_at_dead_span()
    _ = send("wen", "attach\n")
    flood_the_radio()

    // The network holds 64 KB, a send is waiting for it, and the outbox holds 64 KB more.
    heard = receive("wen")
    expect heard.size <= 130 << 10
    expect heard.count("\nYou fell behind, and missed some of the radio.") == 1
    expect heard.lines().last_where(line => line.contains("val"))?.ends_with("leaves the crew.")
      == true
    expect send("di", "on kp\n").contains("No: that span is locked out, with wen attached.\n")
  })
}

test "a flood doesn't make a player away who's behind with the radio, but still typing"
    with scenarios {
  with_server(() => {
    ann = flood_ann()
    sign_on(["val"])
    wait_until("14:20")
    ann.add("{each("", "say Still here.", "a".repeat(600))}\n".bytes)
    wait_until("14:35")
    expect comings_and_goings("bo") == []
    expect reply_to("bo", "off KP") == "No: that's ann's job, so ask them."
    expect reply_to("val", "role dispatcher") == "No: ann has that seat."
  })
}

test "a player who's behind gets their replies in order, and nothing is handled after quit"
    with scenarios {
  with_server(() => {
    ann = flood_ann()
    ann.add("say one\nxyzzy\nquit\nsay two\n".bytes)
    expect receive("bo") == "<ann> one\n"
    expect read_to_end(ann)
      .ends_with("<ann> one\nSay again? Type help for the commands.\nSafe home.\n")
    expect not receive("bo").contains("two")
  })
}

test "a player who's behind, and closes their half of the connection, still gets their replies"
    with scenarios {
  with_server(() => {
    ann = flood_ann()
    ann.add("say one\n".bytes)
    _ = Net.shutdown(ann)
    wait(1s)
    expect read_to_end(ann).ends_with("<ann> one\n")
    expect receive("bo").ends_with("ann leaves the crew.\n")
  })
}

test "typing doesn't keep a player connected who reads nothing for a minute" with scenarios {
  with_server(() => {
    ann = flood_ann()
    for _ in 0..5 {
      wait(10s)
      ann.add("say hi\n".bytes)
      expect receive("bo") == "<ann> hi\n"
    }

    wait(15s)
    expect receive("bo").ends_with("ann leaves the crew.\n")
  })
}

// Connections that end

test "a dropped connection leaves no lockout behind" with scenarios {
  with_server(() => {
    hover_at_dead_span()
    expect send("wen", "wash\ncrew\n").contains(": wen is washing.\n")
    expect send("di", "on kp\n").contains("locked out")
    close("wen")
    wait(1s)
    expect send("di", "on kp\n").contains("di switches KP ON.")
  })
}

test "a seat is its holder's until their connection drops" with scenarios {
  with_server(() => {
    sign_on(["di", "pia", "wen"])
    _ = send("di", "role dispatcher\nstart\n")
    _ = send("pia", "role pilot\n")
    _ = send("wen", "role worker\n")
    expect send("wen", "off kp\nfly kp\n")
      == "No: that's di's job, so ask them.\nNo: that's pia's job, so ask them.\n"

    // Calling in under the same name doesn't unseat anybody.
    expect send("other", "di\npia\n").count("That name is taken.") == 2
    expect send("wen", "off kp\n") == "No: that's di's job, so ask them.\n"

    for name in ["di", "pia"] { close(name) }
    wait(1s)
    heard = send("wen", "off kp\nfly kp\n")
    expect heard.contains("wen switches KP OFF.") and heard.contains("Kestrel is flying to KP")
  })
}

test "a player who's silent for an hour loses their seat, however much they hear" with scenarios {
  with_server(() => {
    sign_on(["ann", "di"])
    _ = send("di", "role dispatcher\n")
    for _ in 0..5 {
      wait(11m)
      expect not send("ann", "say Hello?\n").contains("di leaves")
      expect receive("di") == "<ann> Hello?\n"
    }

    wait(6m)
    expect receive("di") == "You've been quiet too long. Call again.\n"
    expect send("ann", "role dispatcher\n").contains("ann is now the dispatcher.")
  })
}

test "a shutdown says goodbye, and doesn't wait for an idle player" with scenarios {
  with_server(() => {
    sign_on(["ann"])
    since = checkpoint()
    send_sigterm()
    expect since.exit_codes() == [0]
    expect checkpoint().at - since.at < 1000
    expect receive("ann") == "The server is shutting down.\n"
  })
}

// Races

test "only one of the players who ask for a name at once gets it" with scenarios {
  with_server(() => {
    replies = simulate(only: [], () => tasks.map_index(3, i => send("client-{i}", "ann\n")))
    expect replies.count(reply => reply.contains("ann joins")) == 1
    expect replies.count(reply => reply.contains("taken")) == 2
  })
}

test "only one of the players who go for the desk at once gets it" with scenarios {
  with_server(() => {
    names = ["ann", "bo", "cy"]
    sign_on(names)
    replies = simulate(only: [], () => tasks.map(names, name => send(name, "role dispatcher\n")))
    expect replies.count(reply => reply.contains("has that seat")) == 2
    expect replies.all(reply => reply.count("is now the dispatcher") == 1)
  })
}

test "when a player comes back just as two others go for the seat, one of them has it"
    with scenarios {
  with_server(() => {
    start_day([("ann", "dispatcher"), ("bo", "worker")])
    wait(61s)
    moves = each(
      [("ann", "\n"), ("bo", "role dispatcher\n"), ("val", "role dispatcher\n")],
      [("val", "role dispatcher\n"), ("bo", "role dispatcher\n"), ("ann", "\n")],
    )
    heard = simulate(only: [], () => tasks.map(moves, ((name, text)) => send(name, text))).join("")
    holders = ["bo", "val"].filter(name => heard.contains("{name} is now the dispatcher."))
    is_back = heard.contains("ann is back.")
    expect holders.size == if is_back { 0 } else { 1 }
    expect heard.contains("ann is now just watching.") != is_back
    holder = holders.first() else "ann"
    expect heard.count("No: {holder} has that seat.") == 2 - holders.size
    expect send("bo", "crew\n").contains("Dispatcher: {holder}.")
  })
}

test "when a worker attaches just as the dispatcher switches on, one is refused" with scenarios {
  with_server(() => {
    hover_at_dead_span()
    moves = each([("wen", "attach\n"), ("di", "on kp\n")], [("di", "on kp\n"), ("wen", "attach\n")])
    heard = simulate(only: [], () => tasks.map(moves, ((name, text)) => send(name, text))).join("")
    is_attached = heard.contains("wen is attached to KP")
    expect heard.contains("locked out, with wen attached") == is_attached
    expect heard.contains("di switches KP ON") != is_attached
    expect heard.contains("that span is live") != is_attached
  })
}

test "only one of the players who give the same ration at once is obeyed" with scenarios {
  with_server(() => {
    start_day([("ann", "pilot"), ("bo", "worker")])
    replies =
      simulate(only: [], () => tasks.map(["ann", "bo"], name => send(name, "ration k 60\n")))
    expect replies.count(reply => reply.contains("No: Kelpie is already at 60%.")) == 1
    expect receive("val").count("rations Kelpie to 60%.") == 1
  })
}

test "only one of the players who ration the island at once is obeyed" with scenarios {
  with_server(() => {
    start_day([("ann", "pilot"), ("bo", "worker")])
    replies =
      simulate(only: [], () => tasks.map(["ann", "bo"], name => send(name, "ration all 60\n")))
    expect replies.count(reply => reply.contains("No: the island is already at 60%.")) == 1
    expect receive("val").count("rations the island to 60%.") == 1
  })
}
