import ./shift { News }

fn game_without(spans: [Span]) -> Game {
  var state = Game(1), news = News()
  state.join(edit news, "di")
  state.obey(edit news, "di", :take_post(:dispatcher))
  state.obey(edit news, "di", :start)
  for span in Set.of(spans) { state.obey(edit news, "di", :switch_off(span)) }
  state
}

test "the board shows which villages have light" (off: List<Span>) {
  state = game_without(off)
  text = show(state, :board)
  for village in Place.all.filter(place => not place.is_generator) {
    is_lit = state.shift.power().lit.has(village)
    expect text.contains("*{village.title}*") == is_lit
    expect text.contains("({village.name})") != is_lit
  }
}

expect show(game_without([:kp, :il]), :board).contains("DARK: Kelpie, Lantern.")

test "every view fits a plain terminal" {
  text = show(game_without([:kp, :gp, :it, :ft]), each(View.help, :board, :spans, :forecast))
  expect text.is_ascii() and text.lines().all(row => row.size <= 80)
}

test "whatif foretells what a switch then does" {
  span = each(Span.all)
  foretold = show(game_without([]), :what_if([span, span])).lines().map(row => "{row}")
  overloaded = game_without([span]).shift.alarms().overloaded
  expect foretold[0].starts_with("With {span.code()} off, at")
  expect foretold[1].contains("OVERLOADED") != overloaded.is_empty()
  expect overloaded.all(hot => foretold[1].contains("{hot.code()} "))
}

expect show(game_without([:kl]), :what_if([:kp])).contains("DARK: Kelpie")
expect not show(game_without([:kl, :kp]), :what_if([:kp])).contains("DARK")
