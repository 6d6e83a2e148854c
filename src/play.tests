// Whole days of play: by a crew that acts at random, and by careful players.
import random { Rng }
import ./board
import ./day
import ./game { Game, Order, Post }
import ./helicopter { Craft }
import ./helpers { give, lone_worker, pass, pick, waiting_game }
import ./island { Place, Span }
import ./line { Job, Line }
import ./model
import ./power
import ./shift { News, Shift }
import ./supply { Share }
import ./what_if { Plan }

const names: List<Text> = ["ann", "bo", "cy", "di"]

// Most orders are about a few spans, so that switching and working often collide.
fn random_order(edit rng: Rng) -> Order {
  span = if rng.below(10) == 0 { pick(edit rng, Span.all) } else { pick(edit rng, [Span.kp, :kl]) }
  craft = pick(edit rng, Craft.all)
  post = pick(edit rng, [Post.watcher, :dispatcher, :pilot(craft), :worker(craft)])
  job = pick(edit rng, Job.all)
  pick(edit rng, [
    Order.start,
    :take_post(post),
    :switch_on(span),
    :switch_off(span),
    :ration(pick(edit rng, [Place.kelpie, :lantern]), pick(edit rng, [50, 77, 100])),
    :ration_island(pick(edit rng, [50, 77, 100])),
    :fly(:span(span)),
    :fly(:place(:port)),
    :hoist,
    :work(job),
    :detach,
  ])
}

fn expect_rules(game: Game) {
  for name in names {
    spans = game.shift.lines.filter(each => each.workers.has(name))
    expect spans.size <= 1 and spans.all(each => not each.is_on)
    expect spans.is_empty() or game.crew.get(name) is some(:worker(_))
  }

  flowing = game.shift.power()
  var kept = [0; island.place_count]
  for at, each in game.shift.lines {
    expect each.is_on or flowing.flows[at] == 0
    kept[Int(each.span.to)] += flowing.flows[at]
    kept[Int(each.span.from)] -= flowing.flows[at]
  }

  for at, place in Place.all {
    if place.is_generator {
      expect kept[at] <= 0
      continue
    }

    wanted = Int(day.demand(game.shift.minute)[at])
    used = if flowing.lit.has(place) { wanted * game.shift.supply(place).share / 100 } else { 0 }
    expect kept[at] == used
  }
}

// These orders don't count as lines, so seats are soon open to cover, and fewer are refused.
test "the rules hold whatever a crew does" {
  seed = each(0..4)
  var rng = random.new(seed), game = Game(seed), news = News(), lockouts = 0
  while game.day_number < 3 {
    name = pick(edit rng, names)
    match rng.below(100) {
      _ if not game.crew.has(name) => game.join(edit news, name)
      0 => game.leave(edit news, name)
      1 => _ = board.show(game, pick(edit rng, [
        board.View.board,
        :spans,
        :what_if(Plan { spans: [:kp] }),
      ]))
      2..=20 => game.pass_minute(edit news)
      else => {
        before = copy game
        game.obey(edit news, name, random_order(edit rng)) catch refusal {
          if refusal is :locked_out(_) { lockouts += 1 }
          expect game.shift.lines == before.shift.lines
          expect game.shift.supplies == before.shift.supplies
          expect game.fleet == before.fleet and game.crew == before.crew
        }
      }
    }

    expect_rules(game)
  }

  expect lockouts > 0
}

// Who's in a seat, and has been quiet for 30 minutes by this count.
fn away_by(quiet: Map<Text, Int>, game: Game) -> List<Text> {
  game.crew.keys().filter(name => {
    game.post(name) is :dispatcher | :pilot(_) and quiet[name] >= 30
  })
}

// Here the players take turns to sleep, for an hour each. The test keeps its own count for each.
test "a seat is its holder's while they type, and the crew's once they've been quiet" {
  seed = each(0..4)
  var rng = random.new(seed), game = Game(seed), quiet = Map<Text, Int>()
  var covered = 0, replaced = 0
  while game.day_number < 6 {
    name = pick(edit rng, names)
    before = copy game
    was_away = away_by(quiet, game)
    var news = News()
    match rng.below(300) {
      _ if not game.crew.has(name) => {
        game.join(edit news, name)
        quiet[name] = 0
      }
      0 => game.leave(edit news, name)
      1..=60 => {
        game.pass_minute(edit news)
        if game.shift.minute > before.shift.minute {
          for each in game.crew.keys() { quiet[each] += 1 }
        }
      }
      _ if name == names[game.shift.minute / 60 % names.size] => {}
      else => {
        game.hear(edit news, name)
        quiet[name] = 0
        expect news == if was_away.has(name) { ["{name} is back."] } else { [] }

        game.obey(edit news, name, random_order(edit rng)) catch refusal {
          if refusal is :not_your_job(holder) | :seat_taken(holder) { expect quiet[holder] < 30 }
        }

        for other, post in before.crew {
          is_overruled = match post {
            :dispatcher => game.shift.live_spans() != before.shift.live_spans()
              or game.shift.supplies != before.shift.supplies
            :pilot(craft) => game.fleet[Int(craft)] != before.fleet[Int(craft)]
            :watcher | :worker(_) => continue
          }

          is_replaced = game.post(other) != post
          if other != name and (is_overruled or is_replaced) {
            expect quiet[other] >= 30
            if is_replaced { replaced += 1 } else { covered += 1 }
          }
        }
      }
    }

    away = away_by(quiet, game)
    expect game.crew.keys().filter(each => game.is_away(each)) == away
    expect news.filter(line => line.contains(" is away"))
      == away
        .filter(each => not was_away.has(each))
        .map(each => "{each} is away, so the crew may cover.")
    expect_rules(game)
  }

  expect covered > 0 and replaced > 0
}

// A test's own account of a village's day.
data Tally {
  village: Place,
  share: Int = 100,
  dark: Int = 0,
  rationed: Int = 0,
  wanted: Int = 0,
  short: Int = 0,
}

// Returns true if the village has just had enough.
fn Tally.count_minute(edit self, today: Shift) -> Bool {
  wanted = Int(model.demand_at(today.minute, Map())[Int(@village)])
  is_lit = model.lit(today.live_spans().keys()).has(@village)
  @wanted += wanted
  @short += if is_lit { wanted - wanted * @share / 100 } else { wanted }
  if not is_lit { @dark += 1 } else if @share < 100 { @rationed += 1 }
  has_had_enough = @share < 100 and @rationed == 60
  if has_had_enough { @share = 100 }
  has_had_enough
}

fn report_of(tallies: [Tally], day_number: Int) -> Text {
  wanted = tallies.sum(tally => tally.wanted)
  met = 1000 - (1000 * tallies.sum(tally => tally.short)).ceil_div(wanted)
  short = tallies.filter(tally => tally.short > 0).sorted_by(tally => -(tally.short / 60))
  var text = "Day {day_number}: {met / 10}.{met % 10}% of the demand met."
  for tally in short {
    text += "\n{tally.village.title}: dark {tally.dark} min, rationed {tally.rationed} min, "
    text += "{tally.short / 60} kWh short."
  }

  if short.is_empty() { "{text}\nNo village has gone short." } else { text }
}

fn is_obeyed(edit game: Game, order: Order) -> Bool {
  _ = give(edit game, "ann", order) catch _ { return false }
  true
}

// Every village that has patience left takes the share, and it has to be new to one of them.
fn ration_island(edit game: Game, edit tallies: List<Tally>, share: Share) {
  before = copy tallies
  for edit tally in tallies {
    if tally.rationed < 60 { tally.share = share }
  }

  expect is_obeyed(edit game, :ration_island(share)) == (tallies != before)
}

test "patience and the report match a tally, whatever is switched and rationed" {
  seed = each(0..4)
  var rng = random.new(seed), game = waiting_game(lone_worker, seed)
  for day_number in 1..=2 {
    var tallies =
      Place.all.filter(place => not place.is_generator).map(village => Tally { village })
    _ = give(edit game, "ann", :start)
    for _ in 0..day.last_minute {
      span = pick(edit rng, Span.all)
      switch = pick(edit rng, [Order.switch_on(span), :switch_on(span), :switch_off(span)])
      _ = give(edit game, "ann", switch) catch _ {}

      edit chosen = tallies[rng.below(tallies.size)]
      share = pick(edit rng, [50, 50 + rng.below(50), 99, 100])
      is_fair = share != chosen.share and chosen.rationed < 60
      expect is_obeyed(edit game, :ration(chosen.village, share)) == is_fair
      if is_fair { chosen.share = share }
      if rng.below(10) == 0 { ration_island(edit game, edit tallies, share) }

      var expected = News()
      for edit tally in tallies {
        if tally.count_minute(game.shift) {
          expected.push("{tally.village.title} has had enough, and is back on full power.")
        }
      }

      expect pass(edit game, 1).filter(line => line.contains("had enough")) == expected
      expect board.show(game, :report) == report_of(tallies, day_number)
      expect_rules(game)
    }

    _ = pass(edit game, 1)
    expect not game.is_running and board.show(game, :report) == report_of(tallies, day_number)
    expect tallies.any(tally => tally.rationed == 60 and tally.dark > 0)
  }
}

// Whether a helicopter is at the span, or on its way there.
fn has_helicopter(game: Game, span: Span) -> Bool {
  game.fleet.any(craft => match craft.status {
    :hovering(there) | :flying(:span(there), _) => there == span
    else => false
  })
}

// Whether a span is off, and nobody is working on it or about to.
fn is_ready(game: Game, idle: Line) -> Bool {
  is_wanted = idle.workers.size > 0 or (idle.wear >= 25 and has_helicopter(game, idle.span))
  not idle.is_on and not idle.is_snapped and not is_wanted
}

// The worn span that will be busiest at the peak, among those that can be worked on for a while.
fn next_job(game: Game) -> Span? {
  today = game.shift
  later = min(today.minute + 35, day.last_minute)
  at_peak = power.solve(Set.of(Span.all), day.demand(day.peak_minute))
  workable = today.lines.filter(job => {
    knots = max(today.wind().knots_at(job.span), today.forecast.wind(later).knots_at(job.span))
    without = power.solve(today.live_spans().filter(span => span != job.span), day.demand(later))
    job.wear >= 25
      and not has_helicopter(game, job.span)
      and knots <= 30
      and today.lines.all(each => each.load_percent(without.load_kw(each.span)) <= 115)
  })

  workable.max_by(each => each.load_percent(at_peak.load_kw(each.span)))?.span
}

fn careful_order(game: Game, name: Str) -> Order? {
  if game.span_of(name) is some(span) {
    here = game.shift.line(span)
    return if here.salt > 5 {
      :work(:washing)
    } else if here.wear > 2 {
      :work(:mending)
    } else {
      :detach
    }
  }

  :worker(own) = game.post(name) else panic("they're all workers")
  craft = game.fleet[Int(own)]
  if craft.status is :hovering(span) and game.shift.line(span).wear >= 25 and craft.fuel > 150 {
    return if game.shift.line(span).is_on { :switch_off(span) } else { :work(:washing) }
  }

  if game.shift.lines.first_where(each => is_ready(game, each)) is some(idle) {
    return :switch_on(idle.span)
  }

  match craft.status {
    :landed(_) if craft.fuel == helicopter.tank_liters => :fly(:span(try next_job(game)))
    :hovering(_) | :in_field => :fly(:place(:port))
    else => none
  }
}

// Each gives an order every other minute, which is about as fast as a person types.
fn play_a_day(edit game: Game) -> News {
  var news = give(edit game, "ann", :start)
  while game.is_running {
    for name in game.crew.keys() {
      order = careful_order(game, name) else continue
      news += give(edit game, name, order) catch refusal { [refusal.reply()] }
    }

    news += pass(edit game, 2)
  }

  news
}

test "one careful player can win the first day, and the next is harder" {
  var game = waiting_game(lone_worker, seed: each(1..=3))
  expect play_a_day(edit game).any(line => line.ends_with("you WIN."))
  expect game.shift.level == 2
}

test "three careful players can win every level" {
  var game = waiting_game(
    [("ann", :worker(:kestrel)), ("bo", :worker(:osprey)), ("cy", :worker(:petrel))],
    seed: 2,
  )
  for level in 1..=day.hardest_level {
    expect game.shift.level == level
    expect play_a_day(edit game).any(line => line.ends_with("you WIN."))
  }
}
