// Tries switches and shares on a copy of the grid, and says what would come of them.
import ./day { Minute }
import ./game { Game }
import ./island { Place, Span, Village, titles }
import ./left_out
import ./power
import ./shift { News, Shift }
import ./supply { Share }

pub data Plan {
  spans: List<Span> = [],  // to switch the other way
  island_share: Share? = none,
  shares: Map<Village, Share> = Map(),
}

fn Plan.named_villages(self) -> List<Village> { @shares.keys().sorted_by(village => village.title) }

// The grid as a plan would leave it. `live` stands in for the shift's switches, since a plan may
// switch on a span that's locked out or snapped.
data Trial { shift: Shift, live: Set<Span> }

// It fails if the plan would ration a village that has had enough. A village's own share comes
// after the island's, and so replaces it.
fn Trial.new(today: Shift, plan: Plan) -> Trial {
  var shift = copy today
  if plan.island_share is some(share) { try_island_share(edit shift, share) }
  for village in plan.named_villages() { try_share(edit shift, village, plan.shares[village]) }
  Trial { shift, live: live_after_switching(today, plan.spans) }
}

// Unlike an order, these two accept a share that changes nothing.
fn try_share(edit shift: Shift, village: Village, share: Share) {
  shift.ration(village, share) catch :already_at(_, _) {}
}

fn try_island_share(edit shift: Shift, share: Share) {
  shift.ration_island(share) catch :island_already_at(_, _) {}
}

fn live_after_switching(today: Shift, spans: [Span]) -> Set<Span> {
  Set.of(Span.all.filter(span => today.line(span).is_on != spans.has(span)))
}

pub fn answer(today: Shift, plan: Plan) -> Text {
  trial = Trial(today, plan) catch refusal { return refusal.reply() }
  var text = "{heading(plan, trial.live)}\n{trial.outlook(today.minute)}"
  if today.minute < day.peak_minute { text += "\n{trial.outlook(day.peak_minute)}" }
  if plan.island_share is some(share) and left_out.note(today.left_out(share)) is some(note) {
    text += "\n  {note}"
  }

  text
}

fn heading(plan: Plan, live: Set<Span>) -> Text {
  var changes =
    Set.of(plan.spans).map(span => "{span.code()} {if live.has(span) { "on" } else { "off" }}")
  if plan.island_share is some(share) { changes.push("the island at {share}%") }
  for village in plan.named_villages() {
    changes.push("{village.title} at {plan.shares[village]}%")
  }

  "With {changes.join(", ")}, at the present wear:"
}

fn Trial.outlook(self, minute: Minute) -> Text {
  flowing = power.solve(@live, @shift.rationed_demand(minute))
  dark = Place.all.filter(place => not flowing.lit.has(place))
  loads = @shift.lines
    .map(each => (each.span, each.load_percent(flowing.load_kw(each.span))))
    .sorted_by(((_, percent)) => -percent)
  overloads = loads.count(((_, percent)) => percent > 100)
  busiest =
    loads.first_items(max(overloads, 1)).map(((span, percent)) => "{span.code()} {percent}%")
  verdict = if overloads == 0 { "no overload, busiest" } else { "OVERLOADED" }
  "  {day.clock(minute)}  {verdict} {busiest.join(", ")}"
    + if dark.is_empty() { "" } else { "; DARK: {titles(dark)}" }
}

// Where `ration all` is accepted, it gives just the loads that `whatif all=` worked out. This is
// here for its claim, since a lemma can't give an order.
pub fn foretells_island_ration(take game: Game, name: Str, share: Share) -> Bool {
  claim result

  var trial = copy game.shift, news = News()
  live = live_after_switching(trial, [])
  game.obey(edit news, name, :ration_island(share)) catch _ { return true }
  try_island_share(edit trial, share) catch _ { return false }
  prove game.shift.supplies == trial.supplies
  prove identical(game.shift.live_spans(), live)
  game.shift.power().flows == power.solve(live, trial.rationed_demand(trial.minute)).flows
}
