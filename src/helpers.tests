// What the tests of several modules use to set up a game and play it.
import random { Rng }
import ./day
import ./game { Game, Order, Post }
import ./island { Span }
import ./shift { News }

const lone_dispatcher: List<(Text, Post)> = [("di", :dispatcher)]
pub const lone_worker: List<(Text, Post)> = [("ann", :worker(:kestrel))]

pub fn waiting_game(crew: [(Text, Post)] = lone_dispatcher, seed: Int = 1) -> Game {
  var game = Game(seed)
  for (name, post) in crew { join_as(edit game, name, post) }
  game
}

// The first of the crew has started the day, and switched these spans off.
pub fn running_game(
  crew: [(Text, Post)] = lone_dispatcher,
  seed: Int = 1,
  off: [Span] = [],
) -> Game {
  var game = waiting_game(crew, seed)
  (first, _) = crew[0]
  _ = give(edit game, first, :start)
  for span in Set.of(off) { _ = give(edit game, first, :switch_off(span)) }
  game
}

pub fn join_as(edit game: Game, name: Str, post: Post) {
  var news = News()
  game.join(edit news, name)
  _ = give(edit game, name, :take_post(post))
}

pub fn blank_line(edit game: Game, name: Str) -> News {
  var news = News()
  game.hear(edit news, name)
  news
}

// As on the server, an order counts as a line that its player typed, even if it's refused.
pub fn give(edit game: Game, name: Str, order: Order) -> News {
  var news = blank_line(edit game, name)
  game.obey(edit news, name, order)
  news
}

pub fn pass(edit game: Game, minutes: Int) -> News {
  var news = News()
  for _ in 0..minutes { game.pass_minute(edit news) }
  news
}

// Lets the clock run to that time, and returns what the radio says, with the time of each line.
pub fn pass_until(edit game: Game, time: Str) -> News {
  var heard = News()
  while day.clock(game.shift.minute) != time {
    for line in pass(edit game, 1) { heard.push("[{day.clock(game.shift.minute)}] {line}") }
  }

  heard
}

pub fn pick<T: Copy>(edit rng: Rng, items: [T]) -> T { items[rng.below(items.size)] }
