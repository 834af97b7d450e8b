test "the night runs from 23:00 to 05:30" {
  expect clock(0) == "23:00" and clock(720) == "00:00" and clock(night_ticks) == "05:30"
}

test "the tide falls six meters and never rises" {
  expect (tide(0) - tide(night_ticks)).is_near(6.0, 0.001)
  for now in 0..night_ticks { expect tide(now + 1) < tide(now) }
}

test "every ferry is sighted before its wake arrives, and has gone by morning" {
  weather = Weather(each(Forecast.all), each(0..5))
  var sightings = 0, in_sight = 0
  for now in 0..=night_ticks {
    in_sight = if weather.ferry(now) is none { 0 } else { in_sight + 1 }
    if in_sight == 1 { sightings += 1 }
    if in_sight < 7 * ticks.per_second {
      expect weather.sea(0.0, now).surge == 0.0 and weather.sea(quay.length, now).surge == 0.0
    }
  }

  expect sightings == weather.forecast.ferries and in_sight == 0
}

test "the wind gives eight seconds' notice before it turns" {
  weather = Weather(each(Forecast.all), each(0..5))
  var notice = 0
  for now in 0..night_ticks {
    if weather.is_wind_turning(now) { notice += 1 }
    if weather.wind(now) * weather.wind(now + 1) < 0.0 { expect notice >= 8 * ticks.per_second }
    if not weather.is_wind_turning(now) { notice = 0 }
  }
}

test "once it has risen, the wind blows one way at 12 knots or more until 02:20" {
  weather = Weather(each(Forecast.all), each(0..5))
  risen = 5 * ticks.per_second
  for now in risen..=120 * ticks.per_second {
    expect weather.wind(now).abs() >= 12.0 and weather.wind(now) * weather.wind(risen) > 0.0
  }
}

test "on any night the wind rises from nothing in 5 seconds, and then holds until 02:20" (
  forecast: Forecast,
  seed: u32,
) {
  weather = Weather(forecast, seed)
  expect weather.wind(0) == 0.0 and clock(2400) == "02:20"
  for now in 1..=2400 {
    knots = weather.wind(now).abs()
    expect if now < 100 { knots > weather.wind(now - 1).abs() } else { knots >= 12.0 }

    // Not even a lull turns it.
    expect weather.sea(0.0, now).wind * weather.wind(1) > 0.0
  }
}

test "by morning the wind has got up, except in a gentle breeze, where it has eased" (
  forecast: Forecast,
  seed: u32,
) {
  weather = Weather(forecast, seed)
  (early, late) = (weather.wind(100).abs(), weather.wind(night_ticks).abs())
  expect if forecast is :calm { late <= early } else { late > early }
}

test "a seed always gives the same night, and another seed a different one" {
  expect Weather(:fresh, 7) == Weather(:fresh, 7)
  expect Weather(:fresh, 7) != Weather(:fresh, 8)
}

test "every ferry's wake reaches every boat, lifts and drops her, and surges both ways" {
  weather = Weather(each(Forecast.all), each(0..3))
  x = each(quay.Berth.all).x()
  for ferry in weather.ferries {
    passing = List.filled_by(28 * ticks.per_second, since => ferry.sighted + since)
    surges = passing.map(now => weather.sea(x, now).surge)
    waves = passing.map(now => weather.sea(x, now).level - tide(now))
    expect surges.any(surge => surge > 0.5) and surges.any(surge => surge < -0.5)
    expect waves.any(wave => wave > 0.15) and waves.any(wave => wave < -0.15)
  }
}
