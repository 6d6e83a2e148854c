// How the game tells that a dispatcher or a pilot has gone quiet.
part of game

const away_minutes = 30

// The minutes of running days since a player's last line.
fn Game.quiet_minutes(self, name: Str) -> Int {
  @minutes_played - (@heard_at.get(name) else panic("a player has joined"))
}

spec fn has_gone_quiet(game: Game, name: Str) -> Bool {
  game.heard_at.get(name) is some(minute) and game.minutes_played - minute >= 30
}

pub fn Game.is_away(self, name: Str) -> Bool {
  claim result == (@crew.get(name) is some(:dispatcher | :pilot(_)) and has_gone_quiet(self, name))

  @post(name).is_seat() and @quiet_minutes(name) >= away_minutes
}

spec fn Game.keeps_other_counts(self, before: Game, name: Str) -> Bool {
  @minutes_played == before.minutes_played and every other: Text {
    if other != name { @heard_at.get(other) == before.heard_at.get(other) }
  }
}

// Whether this player's count of quiet minutes is 0, and everyone else's is what it was.
pub spec fn Game.has_just_heard(self, before: Game, name: Str) -> Bool {
  @heard_at.get(name) == @minutes_played and @keeps_other_counts(before, name)
}

// This comes first for every line that a player types, whatever then becomes of it.
pub fn Game.hear(edit self, edit news: News, name: Str) {
  claim @has_just_heard(old self, name) and not @is_away(name)

  // Coming back undoes nothing that the others did meanwhile.
  claim identical(self, Game { ..old self, heard_at: @heard_at })

  if @is_away(name) { news.push("{name} is back.") }
  @heard_at[name] = @minutes_played
}

fn Game.announce_newly_away(self, edit news: News) {
  for name, post in @crew {
    if post.is_seat() and @quiet_minutes(name) == away_minutes {
      news.push("{name} is away, so the crew may cover.")
    }
  }
}
