// The state of one span: its switch, its condition, and the workers on it. A worker is attached
// only by being listed here, so the lockout can't disagree with where anybody is.
import ./island { Span }
import ./refusal { Refusal }

pub type Percent = Int where 0 <= it <= 100

const cooling_per_minute = 4
const wear_from_trip = 10
const harmless_knots = 25
pub const rejoined_at_wear = 50  // A snapped span holds again once it's mended this far.

pub type Job = waiting | mending | washing
pub type Fault = tripped | snapped

pub type Line {
  pub readonly span: Span,
  pub readonly wear: Percent,
  pub readonly salt: Percent,
  pub readonly heat: Percent = 0,
  pub readonly is_on: Bool = true,
  pub readonly is_snapped: Bool = false,
  pub readonly workers: Map<Text, Job> = Map(),
}
  // Nobody is ever attached to a span that's on.
  claim not @is_on or @workers.size == 0
  claim not (@is_on and @is_snapped)
  // A span never comes back on by itself.
  claim every method except [switch_on] { old @is_on or not @is_on }
  // Nobody gets onto a span but by attaching, and they stay until they're detached.
  claim every method except [attach] {
    every name, _ in @workers { (old @workers).has(name) }
  }
  claim every method except [detach] {
    every name, _ in old @workers { @workers.has(name) }
  }

pub fn Line.new(span: Span, wear: Percent, salt: Percent) -> Line { Line { span, wear, salt } }

pub fn Line.switch_on(edit self) {
  claim succeeds == ((old @workers).size == 0 and not old @is_on and not old @is_snapped)
  claim if succeeds { @is_on } else { identical(self, old self) }

  // A span that tripped is still as hot and as worn.
  claim identical(self, Line { ..old self, is_on: @is_on })

  if @workers.size > 0 { fail Refusal.locked_out(@workers.keys()) }
  if @is_snapped { fail Refusal.snapped }
  if @is_on { fail Refusal.already_on }
  @is_on = true
}

pub fn Line.switch_off(edit self) {
  claim not @is_on

  if not @is_on { fail Refusal.already_off }
  @is_on = false
}

// Attaches a worker, or gives a new job to one who's attached.
pub fn Line.attach(edit self, name: Str, job: Job) {
  claim fails == old @is_on
  claim if succeeds { @workers.has(name) }

  if @is_on { fail Refusal.span_is_live }
  @workers[name] = job
}

pub fn Line.detach(edit self, name: Str) {
  // One worker's leaving never lifts another's lockout.
  claim every other: Text {
    @workers.has(other) == (other != name and (old @workers).has(other))
  }

  @workers.swap_remove(name)
}

// Wear takes away up to half of what a span can carry.
pub fn Line.limit_kw(self) -> Int { @span.rating_kw * (200 - @wear) / 200 }

// This rounds up, so it's over 100 exactly when the span is overloaded.
pub fn Line.load_percent(self, load_kw: Int) -> Int { (load_kw * 100).ceil_div(@limit_kw()) }

fn Line.heating_per_minute(self, load_kw: Int) -> Int {
  excess = @load_percent(load_kw) - 100
  if excess > 0 { excess.ceil_div(5) } else { -cooling_per_minute }
}

// Returns none if the span can carry this load indefinitely.
pub fn Line.minutes_to_trip(self, load_kw: Int) -> Int? {
  heating = @heating_per_minute(load_kw)
  if heating > 0 { max((100 - @heat).ceil_div(heating), 1) } else { none }
}

// Carries a load for a minute.
pub fn Line.carry(edit self, load_kw: Int) -> Fault? {
  @heat = moved(@heat, @heating_per_minute(load_kw))
  if @heat < 100 { return none }
  @is_on = false
  @damage(wear_from_trip) else Fault.tripped
}

pub fn Line.damage(edit self, wear: Int) -> Fault? {
  @wear = moved(@wear, wear)
  if @wear < 100 or @is_snapped { return none }
  @is_on = false
  @is_snapped = true
  :snapped
}

// Stands in the weather for a minute. `knots` is the wind at this span.
pub fn Line.weather(edit self, minute: Int, knots: Int) -> Fault? {
  @salt = moved(@salt, share_of_hour(@span.terrain.salt_per_hour, minute))
  wear_per_hour = @salt / 15 + max(knots - harmless_knots, 0) / 2
  @damage(share_of_hour(wear_per_hour, minute))
}

// The workers do a minute's work, at twice the pace if a helicopter is overhead to pass down parts.
// Returns who finished, and what.
pub fn Line.work(edit self, has_help: Bool) -> List<(Text, Job)> {
  pace = if has_help { 2 } else { 1 }
  @wear = moved(@wear, -2 * pace * @workers.count((_, job) => job is :mending))
  @salt = moved(@salt, -10 * pace * @workers.count((_, job) => job is :washing))
  if @wear <= rejoined_at_wear { @is_snapped = false }

  var finished = List<(Text, Job)>()
  for name, job in copy @workers {
    if (job is :mending and @wear == 0) or (job is :washing and @salt == 0) {
      @workers[name] = :waiting
      finished.push((name, job))
    }
  }

  finished
}

// A gauge stops at its ends.
fn moved(gauge: Percent, change: Int) -> Percent { (gauge + change).clamp(0, 100) }

// Spreads an hourly amount over the hour's minutes, in whole numbers.
fn share_of_hour(amount: Int, minute: Int) -> Int {
  (minute + 1) * amount / 60 - minute * amount / 60
}
