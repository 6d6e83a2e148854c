// What players can look at. Everyone sees the same, and looking changes nothing.
import unicode
import ./chart
import ./day { Minute }
import ./game { Game, Post }
import ./helicopter { Craft }
import ./island { Place, Span, Village, titles }
import ./left_out
import ./line { Line }
import ./power
import ./shift { News, Shift }
import ./supply { Share, Supply }

pub type View =
  | help
  | board
  | crew
  | spans
  | forecast
  | report
  | what_if(spans: List<Span>, island_share: Share?, shares: Map<Village, Share>)

pub const no_name = "nobody"  // It's shown for an empty post, so no player may have it.
const max_columns = 80
const help_text: [u8] = embed "help.txt"

pub fn show(state: Game, view: View) -> Text {
  match view {
    :help => help_text.trim_end().utf8_lossy()
    :board => "{overview(state)}\n{roster(state)}"
    :crew => roster(state)
    :spans => span_table(state.shift)
    :forecast => forecast(state.shift)
    :report => match state.ended_shift {
      some(yesterday) => report(yesterday, state.day_number - 1)
      none => report(state.shift, state.day_number)
    }
    :what_if(spans, island_share, shares) => what_if(state.shift, spans, island_share, shares)
  }
}

fn overview(state: Game) -> Text {
  today = state.shift
  time = if state.is_running { day.clock(today.minute) } else { "waiting to start" }
  dark = today.alarms().dark
  rations = today.supplies
    .filter(each => each.is_rationed())
    .map(each => "{each.village.title} {each.share}% ({each.minutes_left()} min left)")
  worst = today.lines.sorted_by(each => -each.wear).first_items(6)
  var rows: List<Text> = [
    "SKERROW, day {state.day_number}, level {today.level}, {time}",
    today.bulletin(),
    chart.draw(today),
    chart.legend,
    if dark.is_empty() { "Every village has light." } else { "DARK: {titles(dark)}." },
  ]
  if not rations.is_empty() { rows += wrapped_list("Rationed:", rations) }
  rows.push("Most worn: {worst.map(each => "{each.span.code()} {each.wear}%").join(", ")}.")
  rows.join("\n")
}

// Puts as many whole entries on each row as fit, and indents the rows after the first.
fn wrapped_list(label: Str, entries: [Text]) -> List<Text> {
  var rows = List<Text>(), row: Text = label
  for at, entry in entries {
    piece = entry + if at == entries.size - 1 { "." } else { "," }
    if row.size + 1 + piece.size <= max_columns {
      row += " {piece}"
    } else {
      rows.push(row)
      row = "  {piece}"
    }
  }

  rows + [row]
}

fn roster(state: Game) -> Text {
  var rows: List<Text> = [
    "Dispatcher: {names_at(state, :dispatcher)}. Watching: {names_at(state, :watcher)}.",
  ]
  for craft in Craft.all {
    rows.push("{state.describe(craft)} Pilot: {names_at(state, :pilot(craft))}.")
    aboard = state.holders(:worker(craft)).filter(name => state.span_of(name) is none)
    if not aboard.is_empty() { rows.push("  Workers aboard: {aboard.join(", ")}.") }
  }

  for each in state.shift.lines {
    if each.workers.size == 0 { continue }
    jobs = each.workers.map((name, job) => "{name} is {job.name}").join(", ")
    rows.push("On {each.span.code()}, with wear {each.wear}% and salt {each.salt}%: {jobs}.")
  }

  rows.join("\n")
}

fn names_at(state: Game, post: Post) -> Text {
  names = state.holders(post).map(name => if state.is_away(name) { "{name} (away)" } else { name })
  if names.is_empty() { no_name } else { names.join(", ") }
}

fn span_table(today: Shift) -> Text {
  flowing = today.power()
  at_peak = power.solve(today.live_spans(), today.rationed_demand(day.peak_minute))
  var rows: List<List<Text>> = [
    ["span", "lies on", "wind", "wear", "salt", "kW", "limit", "load", "peak", "heat", "state"],
  ]
  for each in today.lines {
    load_kw = flowing.load_kw(each.span)
    rows.push([
      each.span.code(),
      each.span.terrain.name,
      "{today.wind().knots_at(each.span)}",
      "{each.wear}%",
      "{each.salt}%",
      "{load_kw}",
      "{each.limit_kw()}",
      "{each.load_percent(load_kw)}%",
      "{each.load_percent(at_peak.load_kw(each.span))}%",
      "{each.heat}%",
      span_state(each, load_kw),
    ])
  }

  unicode.format_table(rows, [unicode.Align.left, :left] + List.filled(8, unicode.Align.right))
    .trim_end()
}

fn span_state(state: Line, load_kw: Int) -> Text {
  if state.workers.size > 0 { return "locked out" }
  if state.is_snapped { return "SNAPPED" }
  if not state.is_on { return "off" }
  if state.minutes_to_trip(load_kw) is some(minutes) { "TRIPS in {minutes}" } else { "on" }
}

fn forecast(today: Shift) -> Text {
  var times: List<Text> = ["time"]
  var winds: List<Text> = ["wind, kt"]
  var demands: List<Text> = ["demand"]
  for minute in 0..=day.last_minute by 60 {
    times.push(day.clock(minute))
    winds.push("{today.forecast.wind(minute).knots}")
    demands.push("{day.demand_percent(minute)}%")
  }

  alignments = [unicode.Align.left] + List.filled(day.hours + 1, unicode.Align.right)
  unicode.format_table([times, winds, demands], alignments)
    + "That's on the coast, from the {today.forecast.from.name}. Ridges get more, and valleys less."
    + "\nNobody gets on or off a span in over {game.max_winch_knots} kt."
}

fn report(shown: Shift, day_number: Int) -> Text {
  rows = shown.supplies
    .filter(each => each.short_kw_minutes > 0)
    .sorted_by(each => (-short_kwh(each), each.village.title))
    .map(report_row)
  "Day {day_number}: {shown.score_text()} of the demand met.\n"
    + if rows.is_empty() { "No village has gone short." } else { rows.join("\n") }
}

fn report_row(supply: Supply) -> Text {
  "{supply.village.title}: dark {supply.dark_minutes} min, "
    + "rationed {supply.rationed_minutes} min, {short_kwh(supply)} kWh short."
}

fn short_kwh(supply: Supply) -> Int { supply.short_kw_minutes / 60 }

// Tries the grid with each of these spans switched the other way, and these shares. A village's own
// share comes after the island's, and so replaces it.
fn what_if(today: Shift, spans: [Span], island_share: Share?, shares: Map<Village, Share>) -> Text {
  live = live_after_switching(today, spans)
  var changes =
    Set.of(spans).map(span => "{span.code()} {if live.has(span) { "on" } else { "off" }}")
  var trial = copy today
  if island_share is some(share) {
    try_island_share(edit trial, share) catch refusal { return refusal.reply() }
    changes.push("the island at {share}%")
  }

  for village in shares.keys().sorted_by(each => each.title) {
    share = shares[village]
    if share != trial.supply(village).share {
      trial.ration(village, share) catch refusal { return refusal.reply() }
    }

    changes.push("{village.title} at {share}%")
  }

  var text = "With {changes.join(", ")}, at the present wear:\n{outlook(trial, live, today.minute)}"
  if today.minute < day.peak_minute { text += "\n{outlook(trial, live, day.peak_minute)}" }
  if island_share is some(share) and left_out.note(today.left_out(share)) is some(note) {
    text += "\n  {note}"
  }

  text
}

fn live_after_switching(today: Shift, spans: [Span]) -> Set<Span> {
  Set.of(Span.all.filter(span => today.line(span).is_on != spans.has(span)))
}

// Unlike an order, this accepts the share that every village with patience left already has.
fn try_island_share(edit trial: Shift, share: Share) {
  trial.ration_island(share) catch :island_already_at(_, _) {}
}

fn outlook(today: Shift, live: Set<Span>, minute: Minute) -> Text {
  flowing = power.solve(live, today.rationed_demand(minute))
  dark = Place.all.filter(place => not flowing.lit.has(place))
  loads = today.lines
    .map(each => (each.span, each.load_percent(flowing.load_kw(each.span))))
    .sorted_by(((_, percent)) => -percent)
  overloads = loads.count(((_, percent)) => percent > 100)
  busiest =
    loads.first_items(max(overloads, 1)).map(((span, percent)) => "{span.code()} {percent}%")
  verdict = if overloads == 0 { "no overload, busiest" } else { "OVERLOADED" }
  "  {day.clock(minute)}  {verdict} {busiest.join(", ")}"
    + if dark.is_empty() { "" } else { "; DARK: {titles(dark)}" }
}

// Where `ration all` is accepted, it gives just the loads that `whatif all=` worked out. This is
// here for its claim, since a lemma can't give an order.
pub fn foretells_island_ration(take state: Game, name: Str, share: Share) -> Bool {
  claim result

  var trial = copy state.shift, news = News()
  live = live_after_switching(trial, [])
  state.obey(edit news, name, :ration_island(share)) catch _ { return true }
  try_island_share(edit trial, share) catch _ { return false }
  prove state.shift.supplies == trial.supplies
  prove state.shift.minute == trial.minute
  prove state.shift.rationed_demand(trial.minute) == trial.rationed_demand(trial.minute)
  prove identical(state.shift.live_spans(), live)
  state.shift.power().flows == power.solve(live, trial.rationed_demand(trial.minute)).flows
}
