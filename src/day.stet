// The hours of a shift, and how demand and the wind change over them.
import random { Rng }
import ./island { Place, Span, place_count }
import ./resistance { Demand }

const first_hour = 14
pub const hours = 8
pub const last_minute = hours * 60
pub const peak_minute = 5 * 60

pub type Minute = Int where 0 <= it <= last_minute  // since the shift began

pub const hardest_level = 5
pub type Level = Int where 1 <= it <= hardest_level

type Hourly = [Int; hours + 1]

const demand_percents: Hourly = [45, 45, 50, 62, 85, 100, 95, 75, 55]

pub fn clock(minute: Minute) -> Text { "{first_hour + minute / 60}:{(minute % 60).zero_pad(2)}" }

fn between_hours(values: Hourly, minute: Minute) -> Int {
  earlier = values[minute / 60]
  later = values[minute.ceil_div(60)]
  earlier + (later - earlier) * (minute % 60) / 60
}

pub fn demand_percent(minute: Minute) -> Int { between_hours(demand_percents, minute) }

// What a place wants in this minute. It gets less if it's rationed, and none if it's dark.
pub spec fn wanted_kw(place: Place, minute: Minute) -> Int {
  place.peak_kw * demand_percent(minute) / 100
}

pub fn demand(minute: Minute) -> Demand {
  claim every place: Place { result[Int(place)] == wanted_kw(place, minute) }

  var loads: Demand = [0; place_count]
  for at, place in Place.all {
    loads[at] = u16(place.peak_kw * demand_percent(minute) / 100)
  }

  loads
}

// Where a wind comes from, and so which way it pushes.
pub table Quarter | eastward: Int | southward: Int {
  north           | 0             | 1
  east            | -1            | 0
  south           | 0             | -1
  west            | 1             | 0
}

pub type Knots = Int where 0 <= it <= 50
pub data Wind { knots: Knots, from: Quarter }

pub fn Wind.knots_at(self, span: Span) -> Int { @knots * span.terrain.wind_percent / 100 }

pub data Forecast { knots: Hourly, from: Quarter }

// Each day has a breeze, and one storm that builds and dies away over a few hours.
pub fn Forecast.new(edit rng: Rng, level: Level) -> Forecast {
  storm_hour = 2 + rng.below(4)
  storm_knots = 30 + 3 * level + rng.below(5)
  var knots: Hourly = [0; hours + 1]
  for hour in 0..=hours {
    knots[hour] = max(8 + rng.below(12), storm_knots - 12 * (hour - storm_hour).abs())
  }

  Forecast { knots, from: Quarter.all[rng.below(Quarter.all.size)] }
}

pub fn Forecast.wind(self, minute: Minute) -> Wind {
  Wind { knots: between_hours(@knots, minute), from: @from }
}
