// A player who trusts the radio is never misled. These tests compare its words with the views, over
// random play.
import random { Rng }
import ./board
import ./game { Game, Order, Post }
import ./helicopter { Craft }
import ./helpers { give, lone_worker, pass, pick, running_game, waiting_game }
import ./island { Place, Span }
import ./shift { News }
import ./spans_table { number_in, span_rows }
import ./what_if { Plan }

fn order_for_the_grid(edit rng: Rng) -> Order {
  span = pick(edit rng, Span.all)
  match rng.below(10) {
    0 => :ration_island(pick(edit rng, [50, 90, 100, 100]))
    1..=2 => :switch_off(span)
    else => :switch_on(span)
  }
}

// Checks what one minute or order said of overloads. `due` has the minute at which each span would
// trip, going by the last warning that was heard.
fn expect_fair_warnings(game: Game, news: News, edit due: Map<Text, Int>) {
  now = game.shift.minute
  warnings = news.filter(line => line.contains("it trips in"))
  var matched = News()
  for row in span_rows(board.show(game, :spans)) {
    minutes = number_in(row.status.strip_prefix("TRIPS in ") else continue)
    if warnings.first_where(line => line.starts_with(row.code)) is some(warning) {
      expect warning.ends_with(". At {row.load}% load, it trips in {minutes} min.")
      if warning.contains("FASTER") { expect 2 * minutes < due[row.code] - now }
      due[row.code] = now + minutes
      matched.push(warning)
    }

    expect 2 * minutes >= due[row.code] - now
  }

  // So there's at most one for each overloaded span, in alphabetical order.
  expect warnings == matched
}

test "no span is ever due to trip in under half of what's left of its last warning" {
  seed = each(0..6)
  var rng = random.new(seed), game = waiting_game(lone_worker, seed), repeats = 0
  for _ in 0..2 {
    var due = Map<Text, Int>()
    _ = give(edit game, "ann", :start)
    while game.is_running {
      news = if rng.below(2) == 0 {
        pass(edit game, 1)
      } else {
        give(edit game, "ann", order_for_the_grid(edit rng)) catch _ { [] }
      }

      expect_fair_warnings(game, news, edit due)
      repeats += news.count(line => line.contains("FASTER"))
    }
  }

  expect repeats > 0
}

const villages = Place.all.filter(place => not place.is_generator)

// At 15:00, that many villages have had enough. Some of the others are rationed, and one is dark.
fn tired_island(edit rng: Rng, count: Int) -> Game {
  var game = running_game(lone_worker)
  for village in rng.sample(villages, count) { _ = give(edit game, "ann", :ration(village, 99)) }
  _ = pass(edit game, 60)
  for village in villages {
    _ = give(edit game, "ann", :ration(village, pick(edit rng, [50, 99, 100]))) catch _ {}
  }

  dark = pick(edit rng, villages)
  for span in Span.all.filter(span => span.touches(dark)) {
    _ = give(edit game, "ann", :switch_off(span))
  }

  game
}

// The radio's line for an order, or else its refusal.
fn answer_to(edit game: Game, order: Order) -> Text {
  news = give(edit game, "ann", order) catch refusal { return refusal.reply() }
  news[0]
}

test "each village either gets the island's share or is named as left out, never both" (seed: u8) {
  var rng = random.new(seed)
  for count in 0..=12 {
    var game = tired_island(edit rng, count)
    for share in [50, 51 + rng.below(49), 100] {
      foretold = board.show(game, :what_if(Plan { island_share: share }))
      before = copy game.shift.supplies
      first = answer_to(edit game, :ration_island(share))
      is_new = game.shift.supplies != before
      second = answer_to(edit game, :ration_island(share))
      missed = villages
        .filter(village => game.shift.supply(village).share != share)
        .map(village => village.title)
        .sorted()
      expect missed.size == if share == 100 { 0 } else { count }
      if missed.size == 12 {
        for text in [foretold, first, second] {
          expect text == "No: the island has had enough for today."
        }

        continue
      }

      ending = if missed.is_empty() {
        ""
      } else {
        " Left out, having had enough: {missed.join(", ")}."
      }

      deed = if share == 100 {
        "puts the island back on full power"
      } else {
        "rations the island to {share}%"
      }

      expect first == if is_new { "ann {deed}.{ending}" } else { second }
      expect second == "No: the island is already at {share}%.{ending}"
      expect foretold.lines()[3..].join("\n") == if missed.is_empty() { "" } else { " {ending}" }
    }
  }
}

// Checks what one minute or order said of the helicopters, against the board straight afterwards.
fn expect_true_flight_news(before: Game, game: Game, news: News) {
  for at, craft in Craft.all {
    said = news.filter(line => line.starts_with(craft.title) and not line.contains("LOW ON FUEL"))
    was = before.fleet[at].status
    if said.is_empty() {
      // Until everyone goes home at nightfall, nothing leaves a span unannounced.
      if game.is_running and was is :hovering(_) { expect game.fleet[at].status == was }
      continue
    }

    shown = board.show(game, :board)
      .lines()
      .filter(row => row.starts_with(craft.title))
      .map(row => in_radio_words(row))
    expect said == shown
  }
}

// A helicopter's row of the board, as the radio would put it.
fn in_radio_words(row: Str) -> Text {
  match row.words().list() {
    [title, "is", "in", "a", "field,", minutes, "min", ..] =>
      "{title} has RUN DRY, and glides into a field. A truck will take {minutes} min."
    else => row.cut_text(" Pilot: ").0
  }
}

fn order_for_the_fleet(edit rng: Rng) -> Order {
  craft = pick(edit rng, Craft.all)
  pick(edit rng, [
    Order.take_post(pick(edit rng, [Post.watcher, :pilot(craft), :pilot(craft), :worker(craft)])),
    :fly(:span(pick(edit rng, Span.all))),
    :fly(:place(pick(edit rng, [Place.port, pick(edit rng, villages)]))),
  ])
}

fn pass_checked_minute(edit game: Game) -> News {
  before = copy game
  news = pass(edit game, 1)
  expect_true_flight_news(before, game, news)
  news
}

test "the radio agrees with the board on a helicopter's time and fuel, however it's flown" {
  seed = each(0..6)
  var rng = random.new(seed), game = running_game(lone_worker, seed)
  while game.is_running {
    before = copy game
    news = give(edit game, "ann", order_for_the_fleet(edit rng)) catch _ { [] }
    expect_true_flight_news(before, game, news)
    for _ in 0..pick(edit rng, [0, 0, 1, 1, 2, 5, 10, 10, 60]) {
      _ = pass_checked_minute(edit game)
    }
  }
}

test "the radio agrees with the board wherever a helicopter is left, and with whatever fuel" {
  var first_words = News()
  for span in Span.all {
    // This seed's north wind puts GP just a minute from the Port.
    var game = running_game([("ann", :pilot(:kestrel))], seed: 16)
    _ = give(edit game, "ann", :fly(:span(span)))
    while game.fleet[0].is_airborne() {
      if game.fleet[0].status is :hovering(_) {
        var left = copy game
        _ = give(edit left, "ann", :take_post(:watcher))
        first_words += pass_checked_minute(edit left)
      }

      _ = pass_checked_minute(edit game)
    }
  }

  for outcome in ["is flying", "is on the ground", "has RUN DRY"] {
    expect first_words.any(line => line.starts_with("Kestrel {outcome}"))
  }
}
