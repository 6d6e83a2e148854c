// What the radio says when the lights change or a span is overloaded.
import ./island { Place, Span, span_count, titles }
import ./line { Line }
import ./shift { News, Shift }

const glowing_heat = 60

pub data Overload { percent: Int, minutes_to_trip: Int, is_glowing: Bool }

// What's wrong with the grid at one moment. Each span has a place in `overloads`.
pub data Alarms { dark: List<Place>, overloads: List<Overload?> }

pub fn Alarms.new(shift: Shift) -> Alarms {
  // The board and the radio take their list of dark villages from here.
  claim every place: Place { result.dark.has(place) == not shift.is_connected(place) }
  claim result.overloads.size == span_count and every span: Span {
    result.overloads[Int(span)]?.minutes_to_trip == minutes_to_trip(shift, span)
  }

  flowing = shift.power()
  Alarms {
    dark: Place.all.filter(place => not flowing.lit.has(place)),
    overloads: shift.lines.map(line => overload_of(line, flowing.load_kw(line.span))),
  }
}

spec fn minutes_to_trip(shift: Shift, span: Span) -> Int? {
  shift.line(span).minutes_to_trip(shift.power().load_kw(span))
}

fn overload_of(line: Line, load_kw: Int) -> Overload? {
  Overload {
    minutes_to_trip: try line.minutes_to_trip(load_kw),
    percent: line.load_percent(load_kw),
    is_glowing: line.heat >= glowing_heat,
  }
}

// The radio's record of a day's warnings: the minute at which each span would trip, going by the
// last one for it.
pub type Warnings { foretold_trips: [Int; span_count] }

pub fn Warnings.new() -> Warnings { Warnings { foretold_trips: [0; span_count] } }

// Each overloaded span has at least half of the time that's left of its last warning.
pub spec fn Warnings.are_fair(self, shift: Shift) -> Bool {
  every span: Span {
    if minutes_to_trip(shift, span) is some(minutes) {
      2 * minutes >= @foretold_trips[Int(span)] - shift.minute
    }
  }
}

// Announces what has changed since `before`, and records each warning that it gives.
pub fn Warnings.announce_and_record(edit self, edit news: News, before: Alarms, shift: Shift) {
  claim @are_fair(shift)

  now = Alarms(shift)
  announce_lights(edit news, before, now)
  for at, span in Span.all {
    invariant every done in 0..at {
      if now.overloads[done] is some(each) {
        2 * each.minutes_to_trip >= @foretold_trips[done] - shift.minute
      }
    }

    was = before.overloads[at]
    overload = now.overloads[at] else {
      if was is not none and shift.line(span).is_on { news.push("{span.code()} is cooling.") }
      continue
    }

    warning = warning_due(was, overload, @foretold_trips[at] - shift.minute) else continue
    minutes = overload.minutes_to_trip
    news.push("{span.code()} is {warning}. At {overload.percent}% load, it trips in {minutes} min.")
    @foretold_trips[at] = shift.minute + minutes
  }
}

fn announce_lights(edit news: News, before: Alarms, now: Alarms) {
  darkened = now.dark.filter(place => not before.dark.has(place))
  relit = before.dark.filter(place => not now.dark.has(place))
  if not darkened.is_empty() { news.push("The lights go OUT in {titles(darkened)}.") }
  if not relit.is_empty() { news.push("The lights are back in {titles(relit)}.") }
}

// `foretold_minutes` is what's left of the span's last warning.
fn warning_due(was: Overload?, now: Overload, foretold_minutes: Int) -> Text? {
  earlier = was else return "OVERLOADED"
  if now.is_glowing and not earlier.is_glowing { return "GLOWING" }
  if 2 * now.minutes_to_trip < foretold_minutes { "heating FASTER" } else { none }
}
