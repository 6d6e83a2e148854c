// One day on the grid, from early afternoon to night: its spans, rations, weather and score.
import random { Rng }
import ./day { Forecast, Level, Minute, Wind }
import ./island { Place, Span, Village, villages }
import ./line { Fault, Line }
import ./power { Power, net_arriving }
import ./refusal { Refusal }
import ./resistance { Demand }
import ./routes { is_route }
import ./supply { Share, Supply }

const debris_knots = 35
const debris_odds = 3000  // Each knot over debris_knots is one chance in this many, every minute.
const least_debris_wear = 15
const debris_wear_spread = 20

// Lines for the radio, which everyone hears.
pub type News = List<Text>

pub type Shift {
  pub readonly level: Level,
  pub readonly minute: Minute = 0,
  pub readonly forecast: Forecast,
  pub readonly lines: List<Line>,
  pub readonly supplies: List<Supply> = villages.map(village => Supply(village)),
  pub readonly wanted_kw_minutes: Int = 0,
  pub readonly lost_kw_minutes: Int = 0,
  rng: Rng,
} where lines.size == island.span_count and supplies.size == island.village_count
  // The views go by a line's `span`, and the rules go by its position, so the two have to agree.
  claim every at, line in @lines { Int(line.span) == at }
  claim every at, each in @supplies { Int(each.village) == at }
  claim 0 <= @lost_kw_minutes <= @wanted_kw_minutes
  // The report accounts for just what the score has lost.
  claim @lost_kw_minutes == @supplies.sum(each => each.short_kw_minutes)

// Last night's gale has left a few spans badly worn, and more of them at each level.
pub fn Shift.new(seed: Int, level: Level) -> Shift {
  var rng = random.new(seed)
  forecast = Forecast(edit rng, level)
  battered = rng.sample(Span.all.filter(is_feeder), 2)
    + rng.sample(Span.all.filter(span => not is_feeder(span)), 2 * level)
  var lines = List<Line>()
  for span in Span.all {
    is_battered = battered.has(span)
    wear = if is_battered { 55 + rng.below(25) } else { rng.below(20) }
    salt = if is_battered { 50 + rng.below(40) } else { rng.below(30) }
    lines.push(Line(span, wear, salt))
  }

  Shift { level, forecast, lines, rng }
}

fn is_feeder(span: Span) -> Bool { span.from.is_generator or span.to.is_generator }

pub fn Shift.line(self, span: Span) -> edit Line { @lines[Int(span)] }

pub fn Shift.supply(self, village: Village) -> Supply { @supplies[Int(village)] }

pub fn Shift.ration(edit self, village: Village, share: Share) {
  spec named = (old self).supply(village)
  claim succeeds == (share != named.share and named.has_patience())
  claim if fails { identical(self, old self) }
  claim every at, now in @supplies {
    was = (old @supplies)[at]
    now.has_counts_of(was)
      and now.share == if succeeds and at == Int(village) { share } else { was.share }
  }

  @supplies[Int(village)].ration(share)
}

pub spec fn Shift.can_ration_island(self, share: Share) -> Bool {
  any each in @supplies { each.has_patience() and each.share != share }
}

// Gives the share to every village that has patience left. It fails if that would change nothing.
pub fn Shift.ration_island(edit self, share: Share) {
  claim succeeds == (old self).can_ration_island(share)
  claim if fails { identical(self, old self) }
  claim every at, now in @supplies {
    was = (old @supplies)[at]
    now.has_counts_of(was) and now.share == if was.has_patience() { share } else { was.share }
  }

  // Even if it's refused, each village then either has that share or is left out, never both.
  claim every village: Village {
    (@supply(village).share == share) != @left_out(share).has(village)
  }

  if @supplies.all(each => each.is_left_out(share)) { fail Refusal.island_had_enough }
  if @supplies.all(each => each.share == share or each.is_left_out(share)) {
    fail Refusal.island_already_at(share, @left_out(share))
  }

  for edit each in @supplies { each.ration_with_island(share) }
}

// The villages that can't be given this share with the rest of the island.
pub fn Shift.left_out(self, share: Share) -> List<Village> {
  claim every village: Village {
    result.has(village) == (share < 100 and @supply(village).rationed_minutes == 60)
  }

  villages.filter(village => @supply(village).is_left_out(share))
}

pub fn Shift.wind(self) -> Wind { @forecast.wind(@minute) }

pub fn Shift.is_over(self) -> Bool { @minute == day.last_minute }

pub fn Shift.live_spans(self) -> Set<Span> {
  claim every span: Span { result.has(span) == @line(span).is_on }

  Set.of(Span.all.filter(span => @line(span).is_on))
}

// What a village uses in this minute, if it has light.
spec fn Shift.allowed_kw(self, village: Village) -> Int {
  day.wanted_kw(village, @minute) * @supply(village).share / 100
}

// What each place would use with light in that minute, leaving out rations that are spent by then.
pub fn Shift.rationed_demand(self, minute: Minute) -> Demand {
  claim if minute == @minute {
    every place: Place {
      result[Int(place)] == if place.is_generator { 0 } else { @allowed_kw(place) }
    }
  }

  var loads = day.demand(minute)
  for at, each in @supplies {
    if each.minutes_left() > minute - @minute { loads[at] = each.allowed_kw(loads[at]) }
  }

  loads
}

// This is worked out afresh each time, so it can't lag behind a switch or a ration.
pub fn Shift.power(self) -> Power {
  // A place has light exactly when spans that are on right now connect it to a generator.
  claim every place: Place { result.lit.has(place) == @is_connected(place) }

  // At every village, the power arriving matches the power leaving and what it uses this minute.
  claim every place: Place {
    if not place.is_generator {
      net_arriving(result.flows, place)
        == if result.lit.has(place) { @allowed_kw(place) } else { 0 }
    }
  }

  // Nothing flows on a span that's off, or between dark villages.
  claim every span: Span {
    if not @line(span).is_on or not result.lit.has(span.from) { result.flows[Int(span)] == 0 }
  }

  power.solve(@live_spans(), @rationed_demand(@minute))
}

pub spec fn Shift.is_connected(self, place: Place) -> Bool {
  any path: List<Span> { is_route(@live_spans(), place, path) }
}

// The share of the demand so far that was met, in thousandths. Only a perfect shift scores 1,000.
pub fn Shift.score(self) -> Int {
  if @wanted_kw_minutes == 0 { return 1000 }
  (@wanted_kw_minutes - @lost_kw_minutes) * 1000 / @wanted_kw_minutes
}

pub fn Shift.score_text(self) -> Text { "{@score() / 10}.{@score() % 10}%" }

pub fn Shift.bulletin(self) -> Text {
  wind = @wind()
  "Wind {wind.knots} kt from the {wind.from.name}. Demand {day.demand_percent(@minute)}% of peak. "
    + "Met so far: {@score_text()}."
}

// Whether each span that was off still is, and has the same workers on it.
pub spec fn Shift.keeps_lockouts_of(self, before: Shift) -> Bool {
  every at, line in @lines {
    (before.lines[at].is_on or not line.is_on)
      and every name: Text { line.workers.has(name) == before.lines[at].workers.has(name) }
  }
}

spec fn Shift.wanted_kw(self, counted: [Village]) -> Int {
  counted.sum(village => day.wanted_kw(village, @minute))
}

spec fn Shift.short_kw(self, village: Village) -> Int {
  day.wanted_kw(village, @minute) - if @is_connected(village) { @allowed_kw(village) } else { 0 }
}

spec fn Shift.lost_kw(self, counted: [Village]) -> Int {
  counted.sum(village => @short_kw(village))
}

pub spec fn Shift.is_a_minute_after(self, before: Shift) -> Bool {
  @minute == before.minute + 1 and @level == before.level and @has_counted_all(before)
}

// The score counts all that the villages wanted in that minute, and all that they didn't get.
spec fn Shift.has_counted_all(self, before: Shift) -> Bool {
  @wanted_kw_minutes == before.wanted_kw_minutes + before.wanted_kw(villages)
    and @lost_kw_minutes == before.lost_kw_minutes + before.lost_kw(villages)
    and every village: Village { @has_counted(before, village) }
}

spec fn Shift.has_counted(self, before: Shift, village: Village) -> Bool {
  @supply(village).is_a_minute_after(
    before.supply(village),
    before.is_connected(village),
    before.short_kw(village),
  )
}

pub fn Shift.pass_minute(edit self, edit news: News) {
  require not @is_over()
  claim @keeps_lockouts_of(old self)
  claim @is_a_minute_after(old self)

  flowing = @power()
  @keep_accounts(edit news, flowing.lit)
  @wear_spans(edit news, flowing)
  @minute += 1
}

// Counts this minute for the score, and for each village.
fn Shift.keep_accounts(edit self, edit news: News, lit: Set<Place>) {
  proved require every place: Place { lit.has(place) == @is_connected(place) }
  claim @has_counted_all(old self)

  demand = day.demand(@minute)
  for at, village in villages {
    invariant @wanted_kw_minutes == old @wanted_kw_minutes + (old self).wanted_kw(villages[..at])
    invariant @lost_kw_minutes == old @lost_kw_minutes + (old self).lost_kw(villages[..at])
    invariant every each: Village {
      if Int(each) < at {
        @has_counted(old self, each)
      } else {
        @supply(each) == (old self).supply(each)
      }
    }

    kw = demand[at]
    is_lit = lit.has(village)
    prove is_lit == (old self).is_connected(village)
    prove @supplies[at].short_kw(kw, is_lit) == (old self).short_kw(village)
    @wanted_kw_minutes += kw
    @lost_kw_minutes += @supplies[at].short_kw(kw, is_lit)
    has_had_enough = @supplies[at].pass_minute(kw, is_lit)
    if has_had_enough {
      news.push("{village.title} has had enough, and is back on full power.")
    }
  }
}

// Each span carries its load and stands in the weather for this minute.
fn Shift.wear_spans(edit self, edit news: News, flowing: Power) {
  claim @keeps_lockouts_of(old self)

  minute = @minute
  for span in Span.all {
    knots = @wind().knots_at(span)
    announce_fault(edit news, span, @line(span).carry(flowing.load_kw(span)))
    announce_fault(edit news, span, @line(span).weather(minute, knots))
    if @rng.below(debris_odds) < knots - debris_knots and not @line(span).is_snapped {
      fault = @line(span).damage(least_debris_wear + @rng.below(debris_wear_spread))
      news.push("Flying debris hits {span.code()}. It's now {@line(span).wear}% worn.")
      announce_fault(edit news, span, fault)
    }
  }
}

fn announce_fault(edit news: News, span: Span, fault: Fault?) {
  match fault {
    some(:tripped) => news.push("{span.code()} has overheated and TRIPPED off.")
    some(:snapped) => news.push("{span.code()} has SNAPPED.")
    none => {}
  }
}
