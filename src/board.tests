import ./day { Minute }
import ./grids {
  Ration, branching_grid, give_rations, is_near, live_in, peak_shares_of, percent_of, shares_of,
}
import ./helpers { give, join_as, pass, running_game }
import ./island { Place, Span }
import ./model
import ./spans_table { SpanRow, number_in, percent_in, span_row, span_rows }

fn spans_except(off: [Span]) -> List<Span> { Span.all.filter(span => not off.has(span)) }

fn expect_board_shows_light(off: [Span]) {
  text = show(running_game(off: off), :board)
  lit = model.lit(spans_except(off))
  for village in Place.all.filter(place => not place.is_generator) {
    expect text.contains("*{village.title}*") == lit.has(village)
    expect text.contains("({village.name})") != lit.has(village)
  }

  dark = Place.all.filter(place => not lit.has(place)).map(place => place.title)
  summary = if dark.is_empty() { "Every village has light." } else { "DARK: {dark.join(", ")}." }
  expect text.lines().has(summary)
}

test "the board shows which villages have light" (off: List<Span>) { expect_board_shows_light(off) }

test "the board shows any village dark once it's cut off" {
  place = each(Place.all)
  expect_board_shows_light(Span.all.filter(span => span.from == place or span.to == place))
}

test "the board shows the whole island dark once the generators are cut off" {
  expect_board_shows_light([:bt, :ft, :it, :gp, :kp])
}

expect show(running_game(off: [:kp, :il]), :board).contains("DARK: Kelpie, Lantern.")

test "every view fits a plain terminal" {
  text = show(
    running_game(off: [:kp, :gp, :it, :ft]),
    each(View.help, :board, :spans, :forecast, :report),
  )
  expect text.is_ascii() and text.lines().all(row => row.size <= 80)
}

expect show(running_game(), :help).contains("nothing for 30 minutes of a running day is away")

expect show(running_game(), :help)
  .contains(each("ration VILLAGE PERCENT", "whatif VILLAGE=PERCENT", " report ", "60 lit minutes"))

expect show(running_game(), :help).contains(each("ration all PERCENT", "whatif all=PERCENT"))

test "spans gives the numbers that are worked out by hand" {
  expect show(branching_grid(), :spans) == """
    span  lies on  wind  wear  salt   kW  limit  load  peak  heat  state
    AB    coast      14    2%   29%  141    792   18%   38%    0%  on
    AE    ridge      18    0%    7%    0    500    0%    0%    0%  off
    BC    coast      14   10%   29%  112    475   24%   51%    0%  on
    BT    valley      8   12%   13%  450   1316   35%   73%    0%  on
    CF    coast      14    9%   21%    0    573    0%    0%    0%  off
    DE    ridge      18    9%   31%    0    382    0%    0%    0%  off
    DG    coast      14   18%   44%  169    546   31%   66%    0%  on
    EH    ridge      18    2%   32%  225    495   46%   97%    0%  on
    FJ    coast      14   71%   80%  159    516   31%   66%    0%  on
    FT    valley      8   12%   10%  337   1222   28%   59%    0%  on
    GH    valley      8    5%   28%  347    487   72%  152%    0%  on
    GP    coast      14    8%   29%  722   1344   54%  115%    0%  on
    HI    ridge      18    1%    6%    0    597    0%    0%    0%  off
    IJ    valley      8   10%   22%    0    380    0%    0%    0%  off
    IL    valley      8   68%   70%  244    396   62%  132%    0%  on
    IT    ridge      18   72%   76%  526    960   55%  117%    0%  on
    KL    coast      14   20%   27%    0    630    0%    0%    0%  off
    KP    coast      14   68%   90%  188    726   26%   56%    0%  on
    """
}

// The cells of the row that begins with this word.
fn row_of(text: Str, word: Str) -> List<Text> {
  row = text.lines().first_where(each => each.starts_with(word)) else panic("a row is missing")
  row.words().map(cell => "{cell}")
}

test "spans agrees with the model all day" (
  seed: u8,
  minute: Minute,
  off: List<Span>,
  rations: List<Ration>,
) {
  var game = running_game(seed: seed, off: off)
  _ = pass(edit game, minute)
  give_rations(edit game, rations)
  rows = span_rows(show(game, :spans))
  now = model.loads_kw(live_in(game), minute, shares_of(rations))
  at_peak = model.loads_kw(live_in(game), 300, peak_shares_of(rations, minute))
  knots = model.at_minute(game.shift.forecast.knots, minute)
  for at, each in game.shift.lines {
    SpanRow { wind, wear, salt, kw, limit, load, peak, heat, .. } = rows[at]
    exposure = match each.span.terrain {
      :valley => 60
      :coast => 100
      :ridge => 130
    }

    expect wind == knots * exposure / 100
    expect wear == each.wear and salt == each.salt and heat == each.heat
    expect limit == model.limit_kw(each.span, each.wear)
    expect (kw - now[at]).abs() <= 3 and load == percent_of(kw, each)
    expect is_near(peak, at_peak[at], each)
  }
}

test "spans counts an overload down to its trip, and the map marks it" {
  var game = branching_grid()
  _ = give(edit game, "di", :switch_on(:kl))
  _ = give(edit game, "di", :switch_off(:kp))

  // IL now feeds Lantern's 244 kW and Kelpie's 188. At 110%, it heats by 2% a minute.
  expect span_row(show(game, :spans), "IL")
    is SpanRow { kw: 432, limit: 396, load: 110, peak: 233, heat: 0, status: "TRIPS in 50", .. }
  expect show(game, :board).contains("!110%!")
  _ = pass(edit game, 3)
  expect span_row(show(game, :spans), "IL") is SpanRow { heat: 6, status: "TRIPS in 47", .. }
}

test "the map shows the loads that spans does" {
  expect show(branching_grid(), :board).lines()[2..15].join("\n") == """
                           *Aldwick*----18%-----*Brindle*----24%-----*Corrie*
                               .                    |                    .
                              off                  35%                  off
                               .                    |                    .
      *Dunlin*.....off......*Eskby*              [TARN]------28%----*Fellside*
          |                    |                    |                    |
         31%                  46%                  55%                  31%
          |                    |                    |                    |
      *Gannet*-----72%----*Highcairn*...off....*Ironwell*....off.....*Juniper*
          |                                         |
         54%                                       62%
          |                                         |
       [PORT]------26%-----*Kelpie*.....off.....*Lantern*
    """
}

test "forecast gives each hour's wind and demand" {
  expect show(running_game(), :forecast) == """
    time      14:00  15:00  16:00  17:00  18:00  19:00  20:00  21:00  22:00
    wind, kt     14     12     16     23     35     23     18     14     19
    demand      45%    45%    50%    62%    85%   100%    95%    75%    55%
    That's on the coast, from the west. Ridges get more, and valleys less.
    Nobody gets on or off a span in over 30 kt.
    """
}

test "the forecast comes true, hour by hour" (seed: u8) {
  var game = running_game(seed: seed)
  foretold = show(game, :forecast)
  for hour in 0..=8 {
    if hour > 0 { _ = pass(edit game, 60) }
    time = row_of(foretold, "time")[hour + 1]
    knots = row_of(foretold, "wind")[hour + 2]
    demand = row_of(foretold, "demand")[hour + 1]
    [heading, bulletin, ..] =
      show(game, :board).lines().map(row => "{row}") else panic("it has rows")
    expect heading.ends_with(time)
    expect bulletin.starts_with("Wind {knots} kt from the ")
      and bulletin.contains("Demand {demand} of")
    expect foretold.contains("from the {row_of(bulletin, "Wind")[5]}")
    expect span_row(show(game, :spans), "KP").wind == number_in(knots)
    expect percent_in(demand) == model.hourly_demand[hour]
    expect show(game, :forecast) == foretold
  }
}

test "a span that's locked out or snapped doesn't pass for one that's just off" {
  var today = copy running_game(off: [:ab, :kp]).shift
  today.line(:kp).attach("wen", :waiting)
  _ = today.line(:kl).damage(100)
  states = ["AB", "KL", "KP"].map(code => span_row(span_table(today), code).status)
  expect states == ["off", "SNAPPED", "locked out"]
  expect chart.draw(today).ends_with("[PORT].....crew.....(kelpie)....SNAP.....*Lantern*")
}

test "a span that's right at its limit isn't shown as overloaded" {
  // IL carries just Lantern's 520 kW at the peak, and 26% of wear leaves it a limit of 522.
  var game = running_game()
  _ = pass(edit game, day.peak_minute)
  var today = copy game.shift
  for span in Span.all {
    today.line(span) = Line(span, if span is :il { 26 } else { 0 }, 0)
  }

  today.line(:kl).switch_off()
  expect span_row(span_table(today), "IL")
    is SpanRow { kw: 520, limit: 522, load: 100, peak: 100, heat: 0, status: "on", .. }
  expect chart.draw(today).contains(" 100%") and not chart.draw(today).contains("!")
}

expect show(branching_grid(), :board)
  .contains("Most worn: IT 72%, FJ 71%, IL 68%, KP 68%, KL 20%, DG 18%.")

test "crew says who's in each seat, who's aboard and who's on a span" {
  var game = running_game(off: [:kp])
  for (name, post) in [
    ("pia", Post.pilot(:osprey)),
    ("wen", :worker(:osprey)),
    ("will", :worker(:osprey)),
    ("val", :watcher),
  ] {
    join_as(edit game, name, post)
  }

  _ = give(edit game, "pia", :fly(:span(:kp)))
  _ = pass(edit game, 2)
  _ = give(edit game, "wen", :work(:mending))
  expect show(game, :crew) == """
    Dispatcher: di. Watching: val.
    Kestrel is on the ground at Port, with 500 L. Pilot: nobody.
    Osprey is hovering at KP in 14 kt, with 490 L. Pilot: pia.
      Workers aboard: will.
    Petrel is on the ground at Port, with 500 L. Pilot: nobody.
    On KP, with wear 60% and salt {game.shift.line(:kp).salt}%: wen is mending.
    """
}

expect chart.legend.contains("~Rationed~")
  and not show(running_game(), :board).contains("Rationed:")

test "a ration that's partly spent counts at the peak only if it'll last past 19:00" {
  (minute, is_counted) = each((289, false), (290, false), (291, true), (300, true), (400, true))
  var game = running_game(off: [:ae])
  _ = give(edit game, "di", :ration(:aldwick, 50))
  _ = pass(edit game, 50)
  _ = give(edit game, "di", :ration(:aldwick, 100))
  _ = pass(edit game, minute - 50)
  _ = give(edit game, "di", :ration(:aldwick, 50))

  // AB carries just Aldwick's load, which is 300 kW at the peak.
  peak = span_row(show(game, :spans), "AB").peak
  expect peak == percent_of(if is_counted { 150 } else { 300 }, game.shift.line(:ab))
}

test "the report goes by the figure shown and then by name, and lists less than a kWh" {
  // In two minutes these go short by 270, 108, 62 and 4 kW-minutes.
  rations = [
    Ration { village: :ironwell, share: 50 },
    Ration { village: :corrie, share: 50 },
    Ration { village: :brindle, share: 84 },
    Ration { village: :aldwick, share: 99 },
  ]
  var game = running_game()
  give_rations(edit game, rations)
  expect show(game, :report).ends_with("No village has gone short.")
  _ = pass(edit game, 2)
  expect show(game, :report).lines()[1..] == [
    "Ironwell: dark 0 min, rationed 2 min, 4 kWh short.",
    "Brindle: dark 0 min, rationed 2 min, 1 kWh short.",
    "Corrie: dark 0 min, rationed 2 min, 1 kWh short.",
    "Aldwick: dark 0 min, rationed 2 min, 0 kWh short.",
  ]
}

test "a row of a list may fill 80 columns, counting its comma or full stop" {
  fits = "x".repeat(70)
  expect wrapped_list("List:", ["a", fits]) == ["List: a, {fits}."]
  expect wrapped_list("List:", ["a", fits, "b"]) == ["List: a, {fits},", "  b."]
  expect wrapped_list("List:", ["ab", fits]) == ["List: ab,", "  {fits}."]
  expect wrapped_list("List:", ["ab", fits, "cdefg"]) == ["List: ab,", "  {fits}, cdefg."]
  expect wrapped_list("List:", ["ab", fits, "cdefgh"]) == ["List: ab,", "  {fits},", "  cdefgh."]
}

test "the board wraps its list of rations" {
  rations = [
    Ration { village: :lantern, share: 75 },
    Ration { village: :kelpie, share: 50 },
    Ration { village: :eskby, share: 99 },
  ]
  var game = running_game()
  give_rations(edit game, rations)
  expect show(game, :board).contains("""
    Every village has light.
    Rationed: Eskby 99% (60 min left), Kelpie 50% (60 min left),
      Lantern 75% (60 min left).
    Most worn:
    """)
}
