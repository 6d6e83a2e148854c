// The resistance model. Both generators hold the same voltage, each village draws a fixed load, and
// a span carries the difference in voltage between its ends, divided by its resistance.
import ./island { Place, Span, place_count }

pub type Demand = [u16; place_count]  // in kW

// Returns how far each place's voltage is below the generators'. `lit` has to hold just the places
// that are connected to a generator, or the equations have no single answer.
pub fn voltage_drops(live: Set<Span>, lit: Set<Place>, demand: Demand) -> [F64; place_count] {
  var conductances = [[0.0; place_count]; place_count], loads = [0.0; place_count]
  for row, place in Place.all {
    if place.is_generator or not lit.has(place) {
      conductances[row][row] = 1.0  // Its equation is just "drop = 0".
      continue
    }

    loads[row] = F64(demand[row])
    for span in Span.all.filter(each => live.has(each) and each.touches(place)) {
      conductance = 1.0 / F64(span.resistance)
      conductances[row][row] += conductance
      conductances[row][Int(span.other_end(place))] -= conductance
    }
  }

  solve_equations(conductances, loads)
}

// Returns what a live span carries toward its `to` end, to the nearest kW.
pub fn flow_kw(drops: [F64; place_count], span: Span) -> Int {
  exact = (drops[Int(span.to)] - drops[Int(span.from)]) / F64(span.resistance)
  exact.round().to_int() else panic("a connected grid has finite voltages")
}

// Gauss-Jordan elimination. A grid's matrix is diagonally dominant, so it needs no row swaps.
fn solve_equations<n>(take matrix: [[F64; n]; n], take values: [F64; n]) -> [F64; n] {
  for pivot in 0..n {
    for row in 0..n {
      if row == pivot { continue }
      factor = matrix[row][pivot] / matrix[pivot][pivot]
      for column in pivot..n { matrix[row][column] -= factor * matrix[pivot][column] }
      values[row] -= factor * values[pivot]
    }
  }

  for row in 0..n { values[row] /= matrix[row][row] }
  values
}
