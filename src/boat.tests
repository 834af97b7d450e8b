fn after_a_minute(berth: Berth, west: Load, east: Load) -> Boat {
  var boat = Boat(berth)
  for _ in 0..60 * ticks.per_second {
    boat.bear([west, east])
    boat.drift()
  }

  boat
}

test "a boat settles on the water" {
  still = Load { sea: Sea { level: -4.0 } }
  boat = after_a_minute(each(Berth.all), still, still)
  expect boat.waterline(each(Side.all)).is_near(-4.0, 0.001) and boat.x == boat.berth.x()
}

// The strip's numbers go by a boat that's made at rest.
test "a boat that's made at rest is where still water would leave her, at every height of the tide" {
  berth = each(Berth.all)
  for now in 0..=weather.night_ticks by 20 {
    still = Load { sea: Sea { level: weather.tide(now) } }
    (made, settled) = (Boat(berth, still.sea.level), after_a_minute(berth, still, still))
    for side in Side.all {
      expect made.waterline(side).is_near(settled.waterline(side), 0.001)
    }
  }
}

test "at low water Marigold sits on the mud, and Pip floats below her" {
  low = Load { sea: Sea { level: weather.low_water } }
  expect after_a_minute(:marigold, low, low).waterline(:east) > weather.low_water + 1.5
  expect after_a_minute(:pip, low, low).waterline(:west).is_near(weather.low_water, 0.001)
}

test "the wind carries a light boat faster than a trawler" {
  breeze = Load { sea: Sea { level: -2.0, wind: 10.0 } }
  expect after_a_minute(:wren, breeze, breeze).speed
    > after_a_minute(:provider, breeze, breeze).speed
    > 0.0
}

test "a rope lifts only the end that it's tied to" {
  sea = Sea { level: -4.0 }
  boat = after_a_minute(:osprey, Load { sea, rope: Force { up: 5.0 } }, Load { sea })
  expect boat.waterline(:west) > -3.7 and boat.waterline(:east).is_near(-4.0, 0.001)
}

test "a wake shoves a boat the way that it surges, unless she's clear of the water" {
  surge = each(-1.0, 1.0)
  (level, expected) = each((weather.high_water, 0.05 * surge), (weather.high_water - 1.0, 0.0))
  load = Load { sea: Sea { level, surge } }
  var boat = Boat(each(Berth.all))
  boat.bear([load, load])
  expect boat.speed.is_near(expected, 1e-9)
}
