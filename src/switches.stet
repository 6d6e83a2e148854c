// Who may switch a span, and the orders that do.
part of game

spec fn has_same_switches(before: Shift, after: Shift) -> Bool {
  every at, state in after.lines { state.is_on == before.lines[at].is_on }
}

spec fn may_switch(game: Game, name: Str) -> Bool {
  game.is_running
    and game.crew.get(name) is some(:dispatcher | :pilot(_) | :worker(_))
    and not is_attended_by_another(game, name, :dispatcher)
}

fn Game.check_may_switch(self, name: Str) {
  claim succeeds == may_switch(self, name)

  @check_on_duty(name)
  @check_may_act_as(name, :dispatcher)
}
