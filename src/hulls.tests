import ./weather

test "hulls knock from 30 cm/s, going by how fast they close on each other" {
  index = each(1..6)
  (west, east) = (Berth.all[index - 1], Berth.all[index])
  (closing, expected) = each(
    (-0.1, List<Incident>()),
    (0.295, [:rub(west, :east), :rub(east, :west)]),
    (0.305, [:knock(west, :east, 30), :knock(east, :west, 30)]),
  )

  var boats = Berth.all.map(berth => Boat(berth))
  boats[index].x -= 3.201
  boats[index].speed = each(-1.0, 0.0, 1.0)
  boats[index - 1].speed = boats[index].speed + closing
  expect collide(edit boats) == expected
}

test "a boat knocks either pier from 30 cm/s, and not from a millimeter away" {
  (berth, side) = each((Berth.marigold, Side.west), (Berth.gin_fizz, Side.east))
  (moved, speed, expected) = each(
    (3.199, 1.0, List<Incident>()),
    (3.201, -0.1, []),
    (3.201, 0.295, [:rub(berth, side)]),
    (3.201, 0.305, [:knock(berth, side, 30)]),
  )

  var boats = Berth.all.map(it => Boat(it))
  boats[Int(berth)].x += side.sign * moved
  boats[Int(berth)].speed = side.sign * speed
  expect collide(edit boats) == expected
}

test "a knock keeps the two boats' momentum, and parts them at 0.3 of the speed that they met at" {
  index = each(1..6)
  var boats = Berth.all.map(berth => Boat(berth))
  boats[index].x -= 3.201
  boats[index].speed = -1.0
  _ = collide(edit boats)
  expect boats.sum(hull => hull.berth.tonnes * hull.speed).is_near(-Berth.all[index].tonnes, 1e-9)
  expect (boats[index].speed - boats[index - 1].speed).is_near(0.3, 1e-9)
}

// The boats lie hull to hull from this pier.
fn packed_against(pier: Side) -> List<Boat> {
  var boats = Berth.all.map(berth => Boat(berth))
  for index, edit hull in boats {
    hull.x += 3.2 * F64(if pier is :west { -1 - index } else { 6 - index })
  }

  boats
}

test "boats that a gale holds against either pier all rub, and none gathers speed" {
  pier = each(Side.all)
  gale = Load { sea: weather.Sea { level: weather.high_water, wind: 60.0 * pier.sign } }
  var boats = packed_against(pier)
  for edit hull in boats { hull.bear([gale, gale]) }
  pressed = if pier is :west { quay.moorings[..11] } else { quay.moorings[1..] }
  expect press(edit boats) == pressed.map(end => Incident.rub(end.berth, end.side))
  expect boats.all(hull => hull.speed == 0.0) and collide(edit boats) == []
}

test "boats that are pressed together keep their momentum, and one that's drawing away is left" {
  var boats = packed_against(:east)
  for index, speed in [-0.5, 0.2, 0.1, -0.3, -0.02, -0.02] { boats[index].speed = speed }
  expect press(edit boats)
    == [:rub(:pip, :east), :rub(:osprey, :west), :rub(:osprey, :east), :rub(:provider, :west)]
  shared = (1.2 * 0.2 + 2.5 * 0.1 - 3.5 * 0.3) / (1.2 + 2.5 + 3.5)
  for index, speed in [-0.5, shared, shared, shared, -0.02, -0.02] {
    expect boats[index].speed.is_near(speed, 1e-9)
  }
}
