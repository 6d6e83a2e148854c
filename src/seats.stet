// Who has which post, who may take a seat, and who may do its work.
part of game

pub type Post = watcher | dispatcher | pilot(Craft) | worker(Craft)

// The posts that only one player can hold.
fn Post.is_seat(self) -> Bool { self is :dispatcher | :pilot(_) }

pub fn Game.post(self, name: Str) -> Post { @crew.get(name) else panic("a player has joined") }

pub fn Game.holders(self, post: Post) -> List<Text> {
  @crew.keys().filter(name => @crew.get(name) == post)
}

spec fn is_held(crew: Map<Text, Post>, seat: Post) -> Bool {
  any _, post in crew { post == seat }
}

// Whether somebody holds the seat who has typed a line in the last 30 minutes.
spec fn is_attended(game: Game, seat: Post) -> Bool {
  any holder, post in game.crew { post == seat and not has_gone_quiet(game, holder) }
}

spec fn is_attended_by_another(game: Game, name: Str, seat: Post) -> Bool {
  game.crew.get(name) != seat and is_attended(game, seat)
}

// This leaves out a worker, who also has to be at the Port.
spec fn can_ask_for_seat(game: Game, name: Str, seat: Post) -> Bool {
  seat is :dispatcher | :pilot(_)
    and game.crew.get(name) is some(:watcher | :dispatcher | :pilot(_))
}

// The player has that post, no other worker's has changed, and nobody has joined.
spec fn gives_post(before: Game, after: Game, name: Str, post: Post) -> Bool {
  after.crew.get(name) == post and every other: Text {
    if other != name and before.crew.get(other) is none | some(:worker(_)) {
      after.crew.get(other) == before.crew.get(other)
    }
  }
}

// Nobody is put out of a seat unless they're away and it's asked for, and then they're watching.
spec fn unseats_only_the_absent(before: Game, after: Game, name: Str, order: Order) -> Bool {
  every other, post in before.crew {
    if other != name and post is not :worker(_) {
      is_replaced = order == :take_post(post) and has_gone_quiet(before, other)
      after.crew.get(other) == if is_replaced { Post.watcher } else { post }
    }
  }
}

fn Game.holder(self, seat: Post) -> Text? {
  require seat.is_seat()
  claim every name, post in @crew { (post == seat) == (result == name) }
  claim if result is some(holder) { @crew.get(holder) == seat }

  for name, post in @crew {
    if post == seat { return name }
  }

  none
}

// The seat's holder, unless they're away.
fn Game.attendant(self, seat: Post) -> Text? {
  require seat.is_seat()
  claim (result is not none) == is_attended(self, seat)

  holder = try @holder(seat)
  if @is_away(holder) { none } else { holder }
}

// A seat's work is for whoever holds it. While it's empty or they're away, others may cover.
fn Game.check_may_act_as(self, name: Str, seat: Post) {
  require seat.is_seat()
  claim fails == is_attended_by_another(self, name, seat)

  if @post(name) == seat { return }
  if @attendant(seat) is some(holder) { fail Refusal.not_your_job(holder) }
}

fn Game.check_may_take(self, name: Str, post: Post) {
  claim if post.is_seat() and @crew.get(name) is some(:watcher | :dispatcher | :pilot(_)) {
    fails == is_attended(self, post)
  }

  if @span_of(name) is not none { fail Refusal.still_attached }
  if @post(name) is :worker(craft) and @helicopter(craft).status is not :landed(:port) {
    fail Refusal.not_at_port
  }

  match post {
    :watcher => {}
    :dispatcher | :pilot(_) => if @attendant(post) is some(holder) {
      fail Refusal.seat_taken(holder)
    }
    :worker(craft) => if @helicopter(craft).is_airborne() { fail Refusal.in_the_air }
  }
}

fn Game.take_post(edit self, edit news: News, name: Str, post: Post) {
  claim if succeeds { @crew.get(name) == post }
  claim every other, held in old @crew {
    if other != name {
      is_replaced = succeeds and held == post and post.is_seat() and has_gone_quiet(old self, other)
      @crew.get(other) == if is_replaced { Post.watcher } else { held }
    }
  }

  @check_may_take(name, post)
  if post.is_seat() and @holder(post) is some(absent) {
    @crew[absent] = :watcher
    news.push(new_post_text(absent, :watcher))
  }

  @crew[name] = post
  news.push(new_post_text(name, post))
}

fn new_post_text(name: Str, post: Post) -> Text {
  match post {
    :watcher => "{name} is now just watching."
    :dispatcher => "{name} is now the dispatcher."
    :pilot(craft) => "{name} is now the pilot of {craft.title}."
    :worker(craft) => "{name} is now a worker aboard {craft.title}."
  }
}
