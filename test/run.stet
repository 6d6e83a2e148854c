// Fills the built server with players over real sockets. Each sends the longest line, and then
// they all sit through a whole day.
import exec
import net
import settings
import unix

const players = 100

// Reads until `wanted` has arrived that many times.
fn hear(client: net.Conn, wanted: Str, times: Int = 1) {
  var heard = ""
  while heard.count(wanted) < times {
    heard += (client.next() else panic("a connection closed early")).utf8_lossy()
  }
}

fn main() {
  program = Env.get("PROGRAM") else panic("PROGRAM isn't set")
  port = settings.port("PORT") else panic("PORT isn't set")
  command = exec.any_program(program, ["--listen", "127.0.0.1:{port}", "--minute", "1ms"])
  :started(server) = exec.start(command, exec.Start { output: :pipe, error: :inherit })
    else panic("the server didn't start")
  if Exec.stream(server, :output)?.next() is none { panic("the server didn't start") }

  var clients = List<net.Conn>()
  for i in 0..players {
    client = net.connect("127.0.0.1", port)
    client.add("player{i}\nrole worker\n".bytes)
    hear(client, "player{i} is now a worker")
    clients.push(client)
  }

  message = "x".repeat(508)
  for client in clients { client.add("say {message}\n".bytes) }
  for client in clients { hear(client, "> {message}\n", players) }

  clients[0].add("start\n".bytes)
  for client in clients { hear(client, "Day 1 is over") }
  for client in clients {
    client.add("board\n".bytes)
    hear(client, "SKERROW, day 2")
  }

  // On Windows, :term is a kill.
  stopped = exec.stop(server, :term, 10s)
  if stopped is not :exited(0) and Process.system() is not :windows {
    panic("the server didn't stop cleanly")
  }
}
