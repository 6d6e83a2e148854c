// The state that all connections share. Each player has an outbox that only their own task sends,
// so a slow client delays nobody else.
import shared_state { SharedState, Table, Tx, Visitor }
import tasks
import ./command { Command }

pub const max_outbox_size = 64 << 10  // A client that falls further behind is disconnected.
const output_added = tasks.Notify.new()

// What a player has yet to be sent. If `is_last` is set, their connection ends after that.
pub data Outbox { text: Text = "", is_last: Bool = false }

pub shared port Shared = SharedState<Room>

pub type Room { outboxes: Table<Text, Outbox> = Table() }

fn Room.visit_tables(edit self, edit visitor: Visitor) { @outboxes.visit(edit visitor) }

pub fn new() -> SharedState<Room> { shared_state.new(Room {}, Room.visit_tables) }

pub fn output_added_for(name: Str) -> tasks.Notify { output_added.derive_from_text(name) }

pub fn Room.has_output(self, name: Str) -> Bool { @outboxes.at(name).text != "" }

pub fn Room.take_outbox(edit self, name: Str) -> Outbox {
  replace(edit @outboxes.at_to_edit(name), Outbox {})
}

fn Room.tell(edit self, edit tx: Tx, name: Str, text: Str) {
  edit outbox = @outboxes.at_to_edit(name)
  if outbox.is_last { return }
  outbox.is_last = outbox.text.size + text.size > max_outbox_size
  outbox.text.add(if outbox.is_last { "You fell too far behind.\n" } else { "{text}\n" })
  tx.wake_all(output_added_for(name))
}

fn Room.tell_everyone(edit self, edit tx: Tx, text: Str) {
  for name in @outboxes.keys() { @tell(edit tx, name, text) }
}

// Returns false if the name is taken.
pub fn Room.join(edit self, edit tx: Tx, name: Str) -> Bool {
  if @outboxes.has(name) { return false }
  @outboxes.put(name, Outbox {})
  @tell_everyone(edit tx, "{name} joins the crew.")
  true
}

pub fn Room.leave(edit self, edit tx: Tx, name: Str) {
  @outboxes.remove(name)
  @tell_everyone(edit tx, "{name} leaves the crew.")
}

pub fn Room.run(edit self, edit tx: Tx, name: Str, request: Command) {
  match request {
    :say(message) => @tell_everyone(edit tx, "<{name}> {message}")
    :quit => {
      @tell(edit tx, name, "Safe home.")
      @outboxes.at_to_edit(name).is_last = true
    }
  }
}
