// How workers get onto a span and off it again, which is always by a helicopter's winch.
part of game

pub const max_winch_knots = 30

// A span that's on has nobody attached, and had nobody before.
spec fn respects_lockouts(before: Shift, after: Shift) -> Bool {
  every at, line in after.lines {
    if line.is_on {
      line.workers.size == 0 and before.lines[at].workers.size == 0
    }
  }
}

spec fn has_same_workers(before: Shift, after: Shift) -> Bool {
  every at, line in after.lines { identical(line.workers, before.lines[at].workers) }
}

pub fn Game.span_of(self, name: Str) -> Span? {
  claim every at, line in @shift.lines {
    line.workers.has(name) == (result is some(span) and Int(span) == at)
  }

  Span.all.first_where(span => @shift.line(span).workers.has(name))
}

// A helicopter is hovering at the span, and the wind there is at most 30 kt.
spec fn Game.can_winch_at(self, span: Span) -> Bool {
  (any craft: Craft { @fleet[Int(craft)].status == :hovering(span) })
    and @shift.wind().knots_at(span) <= 30
}

spec fn Game.is_attached(self, name: Str, span: Span) -> Bool {
  @shift.line(span).workers.has(name)
}

fn Game.crafts_over(self, span: Span) -> List<Craft> {
  Craft.all.filter(craft => @helicopter(craft).status == :hovering(span))
}

fn Game.check_wind(self, span: Span) {
  knots = @shift.wind().knots_at(span)
  if knots > max_winch_knots { fail Refusal.too_windy(knots, max_winch_knots) }
}

fn Game.span_under_winch(self, craft: Craft) -> Span {
  :hovering(span) = @helicopter(craft).status else fail Refusal.not_hovering
  @check_wind(span)
  span
}

// Gives a worker a job, and first lowers them onto the span if they're still aboard.
fn Game.begin_job(edit self, edit news: News, name: Str, job: Job) {
  claim leaves_others_alone(old self, self, name)
  claim if fails { identical(self, old self) }

  // A worker who's given a job is locking a span out.
  claim if succeeds {
    any span: Span { @is_attached(name, span) }
  }

  // They get there only by the winch, and a new job doesn't take them off.
  claim every span: Span {
    if @is_attached(name, span) != (old self).is_attached(name, span) {
      @is_attached(name, span) and (old self).can_winch_at(span)
    }
  }

  @check_on_duty(name)
  :worker(craft) = @post(name) else fail Refusal.not_a_worker
  span = @span_of(name) else @span_under_winch(craft)
  @shift.line(span).attach(name, job)

  line = @shift.line(span)
  news.push(
    "{name} is attached to {span.code()} and {job.name}. Wear {line.wear}%, salt {line.salt}%."
  )
}

// Any helicopter can pick a worker up, and they then belong to its crew.
fn Game.detach(edit self, edit news: News, name: Str) {
  claim leaves_others_alone(old self, self, name)
  claim if fails { identical(self, old self) }

  // They come off exactly when the winch can work.
  claim every span: Span {
    @is_attached(name, span)
      == ((old self).is_attached(name, span) and not (old self).can_winch_at(span))
  }

  span = @span_of(name) else fail Refusal.not_attached
  overhead = @crafts_over(span)
  own = overhead.first_where(each => @post(name) == :worker(each))
  craft = own else overhead.first() else fail Refusal.nobody_overhead
  @check_wind(span)
  @lift(edit news, name, span, craft)
}

spec fn keeps_seats(before: Map<Text, Post>, after: Map<Text, Post>) -> Bool {
  every name, post in before { post is :worker(_) or after.get(name) == post }
}

// Lifts everyone off, so that a worker who has left their keyboard can't hold a span hostage.
fn Game.hoist(edit self, edit news: News, craft: Craft) {
  claim has_same_switches(old @shift, @shift)
  claim @fleet == old @fleet
  claim keeps_seats(old @crew, @crew)
  claim if fails { identical(self, old self) }

  // It clears the span below whenever the winch can work, and lifts no lockout anywhere else.
  claim every span: Span, worker: Text {
    @is_attached(worker, span)
      == ((old self).is_attached(worker, span)
        and not ((old self).can_winch_at(span) and @fleet[Int(craft)].status == :hovering(span)))
  }

  span = @span_under_winch(craft)
  names = @shift.line(span).workers.keys()
  if names.is_empty() { fail Refusal.nobody_below }
  for at, name in names {
    // Only workers change posts here, so a hoist puts nobody in or out of a seat.
    invariant keeps_seats(old @crew, @crew)
    invariant every each: Span, worker: Text {
      @is_attached(worker, each)
        == ((old self).is_attached(worker, each) and not (each == span and names[..at].has(worker)))
    }

    @lift(edit news, name, span, craft)
  }
}

fn Game.lift(edit self, edit news: News, name: Str, span: Span, craft: Craft) {
  require @crew.has(name)

  @crew[name] = :worker(craft)
  news.push("{name} is winched aboard {craft.title}.")
  @release(edit news, name, span)
}

fn Game.release(edit self, edit news: News, name: Str, span: Span) {
  @shift.line(span).detach(name)
  if @shift.line(span).workers.size == 0 {
    news.push("{span.code()} is clear of workers, and still off.")
  }
}

fn Game.do_jobs(edit self, edit news: News) {
  claim @shift.keeps_lockouts_of(old @shift)

  for span in Span.all {
    has_help = not @crafts_over(span).is_empty()
    finished = @shift.line(span).work(has_help)
    for (name, job) in finished { news.push("{name} has finished {job.name} {span.code()}.") }
  }
}
