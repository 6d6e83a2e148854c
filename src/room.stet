// The state that all connections share. Each player has an outbox that only their own task sends,
// so a slow client delays nobody else.
import shared_state { SharedState, Table, Tx, Visitor }
import tasks
import ./board
import ./command
import ./day
import ./game { Game, Order }
import ./shift { News }

pub const max_outbox_size = 64 << 10  // A client that falls further behind skips ahead.
const output_added = tasks.Notify.new()

// What a player has yet to be sent. If `is_last` is set, their connection ends after that.
pub data Outbox { text: Text = "", is_last: Bool = false }

pub shared port Shared = SharedState<Room>

pub type Room { game: Game, outboxes: Table<Text, Outbox> = Table() }
  // The radio, the clock, joining and whatever is added later hang up on nobody.
  claim every method except [run, leave, visit_tables] {
    every name: Text {
      if (old self).is_on_air(name) { @is_on_air(name) }
    }
  }

// Whether a player is here, and isn't about to be hung up on.
spec fn Room.is_on_air(self, name: Str) -> Bool {
  @outboxes.get(name) is some(outbox) and not outbox.is_last
}

spec fn Room.keeps_others_on_air(self, before: Room, name: Str) -> Bool {
  every other: Text {
    if other != name and before.is_on_air(other) { @is_on_air(other) }
  }
}

fn Room.visit_tables(edit self, edit visitor: Visitor) { @outboxes.visit(edit visitor) }

pub fn new(seed: Int) -> SharedState<Room> {
  shared_state.new(Room { game: Game(seed) }, Room.visit_tables)
}

pub fn output_added_for(name: Str) -> tasks.Notify { output_added.derive_from_text(name) }

pub fn Room.has_output(self, name: Str) -> Bool { @outboxes.at(name).text != "" }

pub fn Room.has_quit(self, name: Str) -> Bool { @outboxes.at(name).is_last }

pub fn Room.take_outbox(edit self, name: Str) -> Outbox {
  replace(edit @outboxes.at_to_edit(name), Outbox {})
}

fn Room.tell(edit self, edit tx: Tx, name: Str, text: Str) {
  edit outbox = @outboxes.at_to_edit(name)
  if outbox.is_last { return }
  if outbox.text.size + text.size > max_outbox_size {
    outbox.text = "You fell behind, and missed some of the radio. Type board to catch up.\n"
  }

  outbox.text.add("{text}\n")
  tx.wake_all(output_added_for(name))
}

fn Room.tell_everyone(edit self, edit tx: Tx, text: Str) {
  for name in @outboxes.keys() { @tell(edit tx, name, text) }
}

// Changes the game, and reads its news out on the radio.
fn Room.play<E>(edit self, edit tx: Tx, change: fn(edit Game, edit News) fails E) {
  var news = News()
  change(edit @game, edit news)
  time = if @game.is_running { day.clock(@game.shift.minute) } else { "--:--" }
  for line in news { @tell_everyone(edit tx, "[{time}] {line}") }
}

pub fn Room.pass_minute(edit self, edit tx: Tx) {
  @play(edit tx, (game, news) => game.pass_minute(edit news))
}

// Returns false if the name is taken.
pub fn Room.join(edit self, edit tx: Tx, name: Str) -> Bool {
  if @outboxes.has(name) or name == board.no_name { return false }
  @outboxes.put(name, Outbox {})
  @play(edit tx, (game, news) => game.join(edit news, name))
  @tell(edit tx, name, board.show(@game, :board))
  @tell(edit tx, name, "You're watching for now. Type help to see how to take a role and play.")
  true
}

pub fn Room.leave(edit self, edit tx: Tx, name: Str) {
  claim @keeps_others_on_air(old self, name)

  @outboxes.remove(name)
  @play(edit tx, (game, news) => game.leave(edit news, name))
}

// Handles a line that a player typed. The reply goes in their outbox, so it follows any news.
pub fn Room.run(edit self, edit tx: Tx, name: Str, line: [u8]) {
  // A player who's hung up on loses their seat and their lockout, so nobody else may cause that.
  claim @keeps_others_on_air(old self, name)

  // Every line counts, for the player who typed it and for nobody else.
  claim @game.has_just_heard(old @game, name)

  @hear(edit tx, name)
  if line.trim().is_empty() { return }
  request = command.parse(line) catch misheard { return @tell(edit tx, name, misheard.advice) }
  match request {
    :order(order) => @give_order(edit tx, name, order)
    :look(view) => @tell(edit tx, name, board.show(@game, view))
    :say(message) => @tell_everyone(edit tx, "<{name}> {message}")
    :quit => {
      @tell(edit tx, name, "Safe home.")
      @outboxes.at_to_edit(name).is_last = true
    }
  }
}

fn Room.give_order(edit self, edit tx: Tx, name: Str, order: Order) {
  @play(edit tx, (game, news) => game.obey(edit news, name, order)) catch refusal {
    @tell(edit tx, name, refusal.reply())
  }
}

pub fn Room.refuse_long_line(edit self, edit tx: Tx, name: Str) {
  claim @game.has_just_heard(old @game, name)

  @hear(edit tx, name)
  @tell(edit tx, name, "That line is too long.")
}

fn Room.hear(edit self, edit tx: Tx, name: Str) {
  claim @game.has_just_heard(old @game, name)

  @play(edit tx, (game, news) => game.hear(edit news, name))
}
