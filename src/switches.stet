// Who may switch a span, and the orders that do.
part of game

spec fn has_same_switches(before: Shift, after: Shift) -> Bool {
  every at, line in after.lines { line.is_on == before.lines[at].is_on }
}

spec fn may_switch(game: Game, name: Str) -> Bool {
  game.is_running
    and game.crew.get(name) is some(:dispatcher | :pilot(_) | :worker(_))
    and not is_attended_by_another(game, name, :dispatcher)
}

spec fn may_switch_on(game: Game, name: Str, span: Span) -> Bool {
  line = game.shift.line(span)
  may_switch(game, name) and not line.is_on and not line.is_snapped and line.workers.size == 0
}

spec fn may_switch_off(game: Game, name: Str, span: Span) -> Bool {
  may_switch(game, name) and game.shift.line(span).is_on
}

spec fn switches_as_ordered(before: Shift, after: Shift, order: Order) -> Bool {
  every span: Span {
    after.line(span).is_on == match order {
      :switch_on(named) if named == span => true
      :switch_off(named) if named == span => false
      else => before.line(span).is_on
    }
  }
}

// While there's a dispatcher who isn't away, nobody else switches a span.
spec fn respects_the_dispatcher(before: Game, after: Game, name: Str) -> Bool {
  if is_attended_by_another(before, name, :dispatcher) {
    has_same_switches(before.shift, after.shift)
  }
}

fn Game.check_may_switch(self, name: Str) {
  claim succeeds == may_switch(self, name)

  @check_on_duty(name)
  @check_may_act_as(name, :dispatcher)
}

fn Game.switch_on(edit self, edit news: News, name: Str, span: Span) {
  claim succeeds == may_switch_on(old self, name, span)

  @check_may_switch(name)
  @shift.line(span).switch_on()
  news.push("{name} switches {span.code()} ON.")
}

fn Game.switch_off(edit self, edit news: News, name: Str, span: Span) {
  claim succeeds == may_switch_off(old self, name, span)

  @check_may_switch(name)
  @shift.line(span).switch_off()
  news.push("{name} switches {span.code()} OFF.")
}
