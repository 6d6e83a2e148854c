// Handles one connection: it asks for a name, and then passes commands in and the outbox out.
import net
import rate_limit { Bucket, BucketLimit }
import shared_state
import tasks
import server/listener { Connection, EndReason }
import ./command
import ./room { Shared }

const max_line_size = 512
const max_players = 100
const max_name_tries = 3
const all_sent = tasks.Notify.new()

// Nobody types this fast. It slows a long paste, though a caller who redials gets a fresh burst.
const typing_pace = BucketLimit { n: 10, per: 1s, burst: 40 }

pub const options: listener.Options = listener.Options {
  max_connections: max_players,
  files_per_connection: 0,
  memory_per_connection: 4 * room.max_outbox_size,
  shutdown_timeout: 4s,
  // A change that tells everyone something copies every outbox.
  limits: tasks.Limits { cpu: :per_slice(10s), memory: 4 * max_players * room.max_outbox_size },
}

// However the connection ends, even in a panic, its Member is dropped, and the player leaves.
unique type Member { name: Text } cleanup leave(name)

fn leave(name: Str) {
  shared_state.change(Shared, (room, tx) => room.leave(edit tx, name))
}

pub fn handle_connection(edit connection: Connection) {
  member = sign_on(edit connection) else return
  connection.flush()
  connection.idle_timeout = 1h  // A player may only watch, but can't keep a seat forever.
  name = member.name
  var bucket = Bucket.full(typing_pace, Clock.monotonic())
  loop {
    outbox = shared_state.change(Shared, (room, _) => room.take_outbox(name))
    if outbox.is_last { return connection.send(outbox.text) }
    :sent(size) = Net.write_some(connection.socket, outbox.text) else fail EndReason.aborted
    if size < outbox.text.size {
      catch_up(edit connection, edit bucket, name, outbox.text.bytes[size..])
    } else {
      run_next_line(edit connection, edit bucket, name, room.output_added_for(name), () => {
        shared_state.read(Shared, room => room.has_output(name))
      })
    }
  }
}

// Sends to a client that's behind, and handles its lines meanwhile. If they had to wait, anyone
// could flood the radio, and make a player away who's still typing.
fn catch_up(edit connection: Connection, edit bucket: Bucket, name: Str, unsent: [u8]) {
  socket = connection.socket
  sent = all_sent.derive_from_text(name)
  sent.watch(watch => {
    _ = tasks.all(
      () => {
        while not watch.was_woken() and not shared_state.read(Shared, room => room.has_quit(name)) {
          // A client that has stopped typing still gets its output. The next read fails again.
          run_next_line(edit connection, edit bucket, name, sent, () => watch.was_woken()) catch _ {
            break
          }
        }
      },
      () => {
        (end, _) = net.write_counted(socket, unsent, options.write_timeout)
        if end is not :sent { fail EndReason.aborted }
        sent.wake_all()
      },
    )
  })
}

// A line that isn't a name ends the connection, since the client may speak some other protocol.
fn sign_on(edit connection: Connection) -> Member? {
  connection.send("THE HELICOPTER LINE CREW\nWhat's your name?\n")
  for tries in 1..=max_name_tries {
    connection.mark_idle()
    name = command.parse_name(connection.read_line(max_line_size)) else {
      connection.send("A name is 1 to {command.max_name_size} letters or digits. Call again.\n")
      return none
    }

    if shared_state.change(Shared, (room, tx) => room.join(edit tx, name)) {
      return Member { name }
    }

    advice = if tries < max_name_tries { "Try another." } else { "Call again." }
    connection.send("That name is taken. {advice}\n")
  }

  none
}

// Handles the next line, unless `is_interrupted` comes true first. That's asked when `key` is
// woken.
fn run_next_line(
  edit connection: Connection,
  edit bucket: Bucket,
  name: Str,
  key: tasks.Notify,
  is_interrupted: concurrent nonblocking fn() -> Bool,
) {
  connection.mark_idle()
  next = connection.read_line_or(max_line_size, key, is_interrupted) catch :too_long {
    connection.skip_line()
    return shared_state.change(Shared, (room, tx) => room.refuse_long_line(edit tx, name))
  }

  line = next else return
  while bucket.try_take(typing_pace, Clock.monotonic()) is :wait(delay) {
    if tasks.sleep(delay) is not :woke { fail EndReason.draining }
  }

  shared_state.change(Shared, (room, tx) => room.run(edit tx, name, line))
}

// The listener calls this whenever a connection ends, unless handle_connection returned normally.
pub fn send_goodbye(socket: net.Conn, reason: EndReason) {
  match reason {
    :full => _ = Net.write(socket, "The crew is full. Call again later.\n")
    :draining => _ = Net.write(socket, "The server is shutting down.\n")
    :idle => _ = Net.write(socket, "You've been quiet too long. Call again.\n")
    :too_long => _ = Net.write(socket, "That line is too long.\n")
    :stopped(_) | :closed | :aborted => {}
  }
}
