// The steps that scenes share. A scene runs the real main on a simulated network and clock.
import server/scenarios { wait, write_bytes }
import ./main

pub fn with_server(scenario: fn()) {
  scenarios.run(main.main, settings: ["--listen", "127.0.0.1:8090", "--seed", "1"], scenario)
}

// Sends text on the named connection, which stays open, and returns what arrives within a second.
pub fn send(connection: Str, text: Str) -> Text {
  write_bytes(connection, text, 1s).bytes().utf8_lossy()
}

pub fn receive(connection: Str) -> Text { send(connection, "") }

// Returns the last line of the reply, without any older news.
pub fn reply_to(name: Str, line: Str) -> Text {
  send(name, "{line}\n").lines().last() else panic("there's a reply")
}

// Signs each player on, over a connection of the same name, and reads what they've been sent.
pub fn sign_on(names: [Str]) {
  for name in names {
    expect send(name, "{name}\n").contains("{name} joins the crew.")
  }

  for name in names { _ = receive(name) }
}

// Each player signs on and takes their role, and the last starts the day. Val signs on to watch.
pub fn start_day(crew: [(Str, Str)]) {
  sign_on(crew.map(((name, _)) => name) + ["val"])
  for at, (name, role) in crew {
    _ = send(name, "role {role}\n" + if at == crew.size - 1 { "start\n" } else { "" })
  }
}

// Val watches the board, and this returns early in that minute.
pub fn wait_until(time: Str) {
  while not send("val", "board\n").contains(", {time}\n") { wait(300ms) }
}

// What the radio has said of who's away or back, since that player last read anything.
pub fn comings_and_goings(name: Str) -> List<Text> {
  send(name, "crew\n")
    .lines()
    .filter(line => line.contains(" is away") or line.contains(" is back"))
    .map(line => "{line}")
}

pub fn report_for(name: Str) -> Text {
  send(name, "report\n").lines().filter(line => not line.starts_with("[")).join("\n")
}
