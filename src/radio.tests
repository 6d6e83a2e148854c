// A player who trusts the radio is never misled. These tests compare its words with the views, over
// random play.
import random { Rng }
import ./board
import ./game { Game, Order }
import ./island { Span }
import ./play { crew_of, pick }
import ./shift { News }

fn order_for_the_grid(edit rng: Rng) -> Order {
  span = pick(edit rng, Span.all)
  match rng.below(10) {
    0 => :ration_island(pick(edit rng, [50, 90, 100, 100]))
    1..=2 => :switch_off(span)
    else => :switch_on(span)
  }
}

// Checks what one minute or order said of overloads. `due` has the minute at which each span would
// trip, going by the last warning that was heard.
fn expect_fair_warnings(state: Game, news: News, edit due: Map<Text, Int>) {
  now = state.shift.minute
  warnings = news.filter(line => line.contains("it trips in"))
  var matched = News()
  table_text = board.show(state, :spans)
  for row in table_text.lines() {
    [code, .., load, _, _, "TRIPS", "in", shown] = row.words().list() else continue
    minutes = shown.to_int() else panic("that's no number")
    if warnings.first_where(line => line.starts_with(code)) is some(warning) {
      expect warning.ends_with(". At {load} load, it trips in {minutes} min.")
      if warning.contains("FASTER") { expect 2 * minutes < due[code] - now }
      due[code] = now + minutes
      matched.push(warning)
    }

    expect 2 * minutes >= due[code] - now
  }

  // So there's at most one for each overloaded span, in alphabetical order.
  expect warnings == matched
}

test "no span is ever due to trip in under half of what's left of its last warning" {
  seed = each(0..6)
  var rng = random.new(seed), state = crew_of(1, seed), repeats = 0
  for _ in 0..2 {
    var news = News(), due = Map<Text, Int>()
    state.obey(edit news, "ann", :start)
    while state.is_running {
      news.clear()
      if rng.below(2) == 0 {
        state.pass_minute(edit news)
      } else {
        state.obey(edit news, "ann", order_for_the_grid(edit rng)) catch _ {}
      }

      expect_fair_warnings(state, news, edit due)
      repeats += news.count(line => line.contains("FASTER"))
    }
  }

  expect repeats > 0
}
