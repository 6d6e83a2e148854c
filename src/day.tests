expect clock(0) == "14:00" and clock(65) == "15:05" and clock(last_minute) == "22:00"
expect demand_percent(150) == 56
expect demand(peak_minute)[Int(Place.ironwell)] == 600
expect demand_percent(each(0..=last_minute)) <= demand_percent(peak_minute)

test "every day starts fair, and has a storm" (seed: u32, level: Level) {
  var rng = random.new(seed)
  forecast = Forecast(edit rng, level)
  winds = List.filled_by(last_minute + 1, minute => Int(forecast.wind(minute).knots))
  expect winds[0] <= 25 and winds.any(knots => knots > 30)
}
