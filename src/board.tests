import ./model
import ./shift { News }

fn game_without(spans: [Span]) -> Game {
  var state = Game(1), news = News()
  state.join(edit news, "di")
  state.obey(edit news, "di", :take_post(:dispatcher))
  state.obey(edit news, "di", :start)
  for span in Set.of(spans) { state.obey(edit news, "di", :switch_off(span)) }
  state
}

fn spans_except(off: [Span]) -> List<Span> { Span.all.filter(span => not off.has(span)) }

fn expect_board_shows_light(off: [Span]) {
  text = show(game_without(off), :board)
  lit = model.lit(spans_except(off))
  for village in Place.all.filter(place => not place.is_generator) {
    expect text.contains("*{village.title}*") == lit.has(village)
    expect text.contains("({village.name})") != lit.has(village)
  }

  dark = Place.all.filter(place => not lit.has(place)).map(place => place.title)
  summary = if dark.is_empty() { "Every village has light." } else { "DARK: {dark.join(", ")}." }
  expect text.lines().has(summary)
}

test "the board shows which villages have light" (off: List<Span>) { expect_board_shows_light(off) }

test "the board shows any village dark once it's cut off" {
  place = each(Place.all)
  expect_board_shows_light(Span.all.filter(span => span.from == place or span.to == place))
}

test "the board shows the whole island dark once the generators are cut off" {
  expect_board_shows_light([:bt, :ft, :it, :gp, :kp])
}

expect show(game_without([:kp, :il]), :board).contains("DARK: Kelpie, Lantern.")

test "every view fits a plain terminal" {
  text = show(game_without([:kp, :gp, :it, :ft]), each(View.help, :board, :spans, :forecast))
  expect text.is_ascii() and text.lines().all(row => row.size <= 80)
}

test "whatif foretells what a switch then does" {
  span = each(Span.all)
  foretold = show(game_without([]), :what_if([span, span])).lines().map(row => "{row}")
  overloaded = game_without([span]).shift.alarms().overloaded
  expect foretold[0].starts_with("With {span.code()} off, at")
  expect foretold[1].contains("OVERLOADED") != overloaded.is_empty()
  expect overloaded.all(hot => foretold[1].contains("{hot.code()} "))
}

expect show(game_without([:kl]), :what_if([:kp])).contains("DARK: Kelpie")
expect not show(game_without([:kl, :kp]), :what_if([:kp])).contains("DARK")
