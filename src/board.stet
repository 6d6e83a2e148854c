// What players can look at. Everyone sees the same, and looking changes nothing.
import unicode
import ./alarms { Alarms }
import ./chart
import ./day
import ./game { Game, Post }
import ./helicopter { Craft }
import ./island { titles }
import ./line { Line }
import ./power
import ./shift { Shift }
import ./supply { Supply }
import ./what_if { Plan }

pub type View = help | board | crew | spans | forecast | report | what_if(Plan)

pub const no_name = "nobody"  // It's shown for an empty post, so no player may have it.
const max_columns = 80
const help_text: [u8] = embed "help.txt"

pub fn show(game: Game, view: View) -> Text {
  match view {
    :help => help_text.trim_end().utf8_lossy()
    :board => "{overview(game)}\n{roster(game)}"
    :crew => roster(game)
    :spans => span_table(game.shift)
    :forecast => forecast(game.shift)
    :report => match game.ended_shift {
      some(yesterday) => report(yesterday, game.day_number - 1)
      none => report(game.shift, game.day_number)
    }
    :what_if(plan) => what_if.answer(game.shift, plan)
  }
}

fn overview(game: Game) -> Text {
  today = game.shift
  time = if game.is_running { day.clock(today.minute) } else { "waiting to start" }
  dark = Alarms(today).dark
  rations = today.supplies
    .filter(each => each.is_rationed())
    .map(each => "{each.village.title} {each.share}% ({each.minutes_left()} min left)")
  worst = today.lines.sorted_by(each => -each.wear).first_items(6)
  var rows: List<Text> = [
    "SKERROW, day {game.day_number}, level {today.level}, {time}",
    today.bulletin(),
    chart.draw(today),
    chart.legend,
    if dark.is_empty() { "Every village has light." } else { "DARK: {titles(dark)}." },
  ]
  if not rations.is_empty() { rows += wrapped_list("Rationed:", rations) }
  rows.push("Most worn: {worst.map(each => "{each.span.code()} {each.wear}%").join(", ")}.")
  rows.join("\n")
}

// Puts as many whole entries on each row as fit, and indents the rows after the first.
fn wrapped_list(label: Str, entries: [Text]) -> List<Text> {
  var rows = List<Text>(), row: Text = label
  for at, entry in entries {
    piece = entry + if at == entries.size - 1 { "." } else { "," }
    if row.size + 1 + piece.size <= max_columns {
      row += " {piece}"
    } else {
      rows.push(row)
      row = "  {piece}"
    }
  }

  rows + [row]
}

fn roster(game: Game) -> Text {
  var rows: List<Text> = [
    "Dispatcher: {names_at(game, :dispatcher)}. Watching: {names_at(game, :watcher)}.",
  ]
  for craft in Craft.all {
    rows.push("{game.describe(craft)} Pilot: {names_at(game, :pilot(craft))}.")
    aboard = game.holders(:worker(craft)).filter(name => game.span_of(name) is none)
    if not aboard.is_empty() { rows.push("  Workers aboard: {aboard.join(", ")}.") }
  }

  for each in game.shift.lines {
    if each.workers.size == 0 { continue }
    jobs = each.workers.map((name, job) => "{name} is {job.name}").join(", ")
    rows.push("On {each.span.code()}, with wear {each.wear}% and salt {each.salt}%: {jobs}.")
  }

  rows.join("\n")
}

fn names_at(game: Game, post: Post) -> Text {
  names = game.holders(post).map(name => if game.is_away(name) { "{name} (away)" } else { name })
  if names.is_empty() { no_name } else { names.join(", ") }
}

fn span_table(today: Shift) -> Text {
  flowing = today.power()
  at_peak = power.solve(today.live_spans(), today.rationed_demand(day.peak_minute))
  var rows: List<List<Text>> = [
    ["span", "lies on", "wind", "wear", "salt", "kW", "limit", "load", "peak", "heat", "state"],
  ]
  for each in today.lines {
    load_kw = flowing.load_kw(each.span)
    rows.push([
      each.span.code(),
      each.span.terrain.name,
      "{today.wind().knots_at(each.span)}",
      "{each.wear}%",
      "{each.salt}%",
      "{load_kw}",
      "{each.limit_kw()}",
      "{each.load_percent(load_kw)}%",
      "{each.load_percent(at_peak.load_kw(each.span))}%",
      "{each.heat}%",
      span_state(each, load_kw),
    ])
  }

  unicode.format_table(rows, [unicode.Align.left, :left] + List.filled(8, unicode.Align.right))
    .trim_end()
}

fn span_state(line: Line, load_kw: Int) -> Text {
  if line.workers.size > 0 { return "locked out" }
  if line.is_snapped { return "SNAPPED" }
  if not line.is_on { return "off" }
  if line.minutes_to_trip(load_kw) is some(minutes) { "TRIPS in {minutes}" } else { "on" }
}

fn forecast(today: Shift) -> Text {
  var times: List<Text> = ["time"]
  var winds: List<Text> = ["wind, kt"]
  var demands: List<Text> = ["demand"]
  for minute in 0..=day.last_minute by 60 {
    times.push(day.clock(minute))
    winds.push("{today.forecast.wind(minute).knots}")
    demands.push("{day.demand_percent(minute)}%")
  }

  alignments = [unicode.Align.left] + List.filled(day.hours + 1, unicode.Align.right)
  unicode.format_table([times, winds, demands], alignments)
    + "That's on the coast, from the {today.forecast.from.name}. Ridges get more, and valleys less."
    + "\nNobody gets on or off a span in over {game.max_winch_knots} kt."
}

fn report(shown: Shift, day_number: Int) -> Text {
  rows = shown.supplies
    .filter(each => each.short_kw_minutes > 0)
    .sorted_by(each => (-short_kwh(each), each.village.title))
    .map(report_row)
  "Day {day_number}: {shown.score_text()} of the demand met.\n"
    + if rows.is_empty() { "No village has gone short." } else { rows.join("\n") }
}

fn report_row(supply: Supply) -> Text {
  "{supply.village.title}: dark {supply.dark_minutes} min, "
    + "rationed {supply.rationed_minutes} min, {short_kwh(supply)} kWh short."
}

fn short_kwh(supply: Supply) -> Int { supply.short_kw_minutes / 60 }
