// The grids that the views are tested on, and how their loads are compared with the model's.
import ./day { Minute }
import ./game { Game }
import ./helpers { give, pass, running_game }
import ./island { Place, Span, Village }
import ./line { Line }
import ./model
import ./supply { Share }

pub data Ration { village: Village, share: Share }

pub fn give_rations(edit game: Game, rations: [Ration]) {
  for each in rations {
    _ = give(edit game, "di", :ration(each.village, each.share)) catch :already_at(_, _) {}
  }
}

pub fn shares_of(rations: [Ration]) -> Map<Place, Int> {
  var shares = Map<Place, Int>()
  for each in rations { shares[each.village] = each.share }
  shares
}

// A new ration counts at the peak if it's given after 18:00.
pub fn peak_shares_of(rations: [Ration], given_at: Minute) -> Map<Place, Int> {
  if given_at > 240 { shares_of(rations) } else { Map() }
}

pub fn live_in(game: Game) -> List<Span> {
  game.shift.lines.filter(each => each.is_on).map(each => each.span)
}

pub fn percent_of(load_kw: Int, line: Line) -> Int {
  (100 * load_kw).ceil_div(model.limit_kw(line.span, line.wear))
}

// The game's loads may be 3 kW from the model's, as in power.tests.
pub fn is_near(percent: Int, model_kw: Int, line: Line) -> Bool {
  percent_of(model_kw - 3, line) <= percent <= percent_of(model_kw + 3, line)
}

// At 15:30, with 47% demand. Each village has just one path, so the loads can be added up by hand.
// For instance, BT feeds 141 + 197 + 112 kW now, and 300 + 420 + 240 kW at the peak.
pub fn branching_grid() -> Game {
  var game = running_game(off: [:ae, :cf, :de, :hi, :ij, :kl])
  _ = pass(edit game, 90)
  game
}
