const calm = Weather(:calm, 1)

fn Harbor.run(edit self, from: Tick, to: Tick) -> List<Incident> {
  var incidents = List<Incident>()
  for now in from..to { incidents.append(@step(calm, now)) }
  incidents
}

// Lets this much more out of every line, or else its whole coil.
pub fn let_all_out(edit moored: Harbor, length: Length = 14_000) {
  for mooring in quay.moorings { moored.pay_out(mooring, length) }
}

// The west pier, both ends of each hull, and the east pier. Each pair in turn bounds a gap.
pub fn edges_in(moored: Harbor) -> List<F64> {
  [0.0] + moored.boats.flat_map(hull => [hull.tip(:west), hull.tip(:east)]) + [quay.length]
}

test "the boats start in their berths, with every line slack" {
  harbor = Harbor(each(0..5))
  expect harbor.lines.size == 12 and harbor.lines.all(line => line.look() == :slack)
}

test "lines that are left alone hang a boat from the quay, jam, and then drop her" {
  var harbor = Harbor(1), highest = 0.0
  for now in 0..weather.night_ticks {
    _ = harbor.step(calm, now)
    highest = max(highest, harbor.boat(:osprey).waterline(:west) - weather.tide(now))
  }

  expect highest > 0.6
  expect harbor.line(Mooring { berth: :osprey, side: each(Side.all) }).look() == :parted
  expect harbor.boat(:osprey).waterline(:west).is_near(weather.low_water, 0.05)
}

test "a boat is drawn toward the one line that isn't let out" {
  side = each(Side.all)
  var harbor = Harbor(1)
  harbor.pay_out(Mooring { berth: :osprey, side: side.opposite() }, 5000)
  _ = harbor.run(0, 1800)  // By then the tide has used up the longest line that an owner leaves.
  expect (harbor.boat(:osprey).x - Berth.osprey.x()) * side.sign > 1.0
}

test "one haul stops short of strain, but hauling on against her other line strains both" {
  mooring = Mooring { berth: :osprey, side: each(Side.all) }
  var harbor = Harbor(1)

  // The first tick is repeated, so neither the tide nor the wind has a part in it.
  for hauls in 1..=200 {
    harbor.take_in(mooring, 100)
    _ = harbor.step(calm, 0)
    if hauls <= 3 {
      expect harbor.lines.all(line => not line.look().shows_strain)
    }
  }

  for side in Side.all {
    expect harbor.line(Mooring { ..mooring, side }).look() == :strained
  }
}

test "a line between two boats pulls each toward the other, equally" {
  var harbor = Harbor(1)
  harbor.take_in(Mooring { berth: :wren, side: :west }, 5000)
  force = harbor.force_on(:wren, :west)
  expect force.across < 0.0 and harbor.force_on(:provider, :east) == force.reversed()
  expect harbor.force_on(:provider, :west) == Force {}
}

test "a line that's left alone is reported once as it jams and once as it parts" {
  mooring = Mooring { berth: :osprey, side: :west }
  var harbor = Harbor(1)
  incidents = harbor.run(0, weather.night_ticks)
  expect incidents.filter(it => it == :jam(mooring) or it == :part(mooring))
    == [:jam(mooring), :part(mooring)]
  expect incidents.has(:hang(:osprey))
}

// A harbor in which one boat is 5 mm from what lies to its west, and moving into it.
fn about_to_hit(berth: Berth, speed: F64) -> Harbor {
  var harbor = Harbor(1)
  let_all_out(edit harbor)
  harbor.boats[Int(berth)].x -= 3.195
  harbor.boats[Int(berth)].speed = -speed
  harbor
}

test "a knock is reported for both boats, and shoves the one that's hit" {
  var harbor = about_to_hit(:provider, 1.0)
  expect harbor.run(0, 1) == [:knock(:osprey, :east, 97), :knock(:provider, :west, 97)]
  expect harbor.boat(:osprey).speed < harbor.boat(:provider).speed < 0.0
}

test "boats that meet gently only rub" {
  var harbor = about_to_hit(:provider, 0.2)
  expect harbor.run(0, 1) == [:rub(:osprey, :east), :rub(:provider, :west)]
}

// A boat floats 60 cm deep, so rope that carries half of an end's weight lifts that end by 30 cm.
test "a boat hangs once rope carries more than half the weight of either end" {
  berth = each(Berth.marigold, :osprey, :provider, :gin_fizz)
  var nearest_afloat = 0.0, nearest_hanging = 1.0
  for too_short in 200..=500 by 10 {
    var harbor = Harbor(1)
    let_all_out(edit harbor)
    for side in Side.all {
      mooring = Mooring { berth, side }
      span = rigging.span(harbor.boats, mooring)
      harbor.lines[mooring.index()] = Line(line_length, span.length() - too_short, span)
    }

    // The first tick has neither wind nor wake, so she settles while it's repeated.
    for _ in 0..200 { _ = harbor.step(calm, 0) }
    lift = harbor.boat(berth).waterline(:west) - weather.high_water
    if lift > 0.3 {
      expect harbor.step(calm, 0) == [:hang(berth)]
      nearest_hanging = min(nearest_hanging, lift)
    } else {
      expect harbor.step(calm, 0) == []
      nearest_afloat = max(nearest_afloat, lift)
    }
  }

  expect nearest_afloat > 0.29 and nearest_hanging < 0.31
}

test "one end is enough to hang her by, from the wall or from a neighbor" {
  mooring = each(quay.moorings)
  var harbor = Harbor(1)
  let_all_out(edit harbor)

  // This lifts the neighbors, as the mud does at low water, so that their lines lead upward too.
  for index in [0, 3] {
    if index != Int(mooring.berth) { harbor.boats[index] = Boat(Berth.all[index], 2.0) }
  }

  span = rigging.span(harbor.boats, mooring)
  half_an_end = harbor.boat(mooring.berth).weight() / 2.0 / 2.0
  for stretch in 0..300 {
    harbor.lines[mooring.index()] = Line(line_length, span.length() - stretch, span)
    expect harbor.is_hanging(mooring.berth)
      == (rigging.force_of(harbor.boats, harbor.lines, mooring).up > half_an_end)
  }

  expect harbor.is_hanging(mooring.berth)
}

test "a boat also hangs by a neighbor's line that's tied to her" {
  (berth, tied) = each((Berth.marigold, Berth.pip), (Berth.provider, Berth.wren))
  mooring = Mooring { berth: tied, side: :west }
  var harbor = Harbor(1)
  let_all_out(edit harbor)
  harbor.boats[Int(tied)] = Boat(tied, 2.0)
  span = rigging.span(harbor.boats, mooring)
  harbor.lines[mooring.index()] = Line(line_length, span.length() - 1000, span)
  expect Berth.all.filter(it => harbor.is_hanging(it)) == [berth]
}

test "a boat bounces off the pier" {
  var harbor = about_to_hit(:marigold, 1.0)
  expect harbor.run(0, 1) == [:knock(:marigold, :west, 97)] and harbor.boat(:marigold).speed > 0.0
}

test "no boat passes through another or a pier, even adrift in a gale" {
  seed = each(0..4)
  gale = Weather(:gale, seed)
  var harbor = Harbor(seed)
  if each(true, false) { let_all_out(edit harbor) }

  for now in 0..weather.night_ticks {
    _ = harbor.step(gale, now)
    edges = edges_in(harbor)
    for index in 1..edges.size { expect edges[index - 1] < edges[index] + 0.001 }
  }
}

test "a line's spare rope is its slack at rest, and shrinks as the tide falls" {
  mooring = Mooring { berth: :osprey, side: :east }
  harbor = Harbor(1)
  expect harbor.spare(mooring, weather.high_water) == F64(harbor.line(mooring).slack()) / 1000.0
  expect harbor.spare(mooring, weather.low_water) < -4.0
}

test "Marigold's spare rope is her slack once she has settled on the mud" {
  mooring = Mooring { berth: :marigold, side: :west }
  still = Load { sea: weather.Sea { level: weather.low_water } }
  var harbor = Harbor(1)
  harbor.pay_out(mooring, 5000)
  for _ in 0..1200 { harbor.boats[0].bear([still, still]) }
  slack = F64(harbor.line(mooring).paid_out - rigging.span(harbor.boats, mooring).length()) / 1000.0
  expect harbor.spare(mooring, weather.low_water).is_near(slack, 0.002)
}

test "all night, a line's force is toward its other end, and nothing unless it's used up" {
  gale = Weather(:gale, 3)
  var harbor = Harbor(3), pulls = 0
  for now in 0..weather.night_ticks {
    _ = harbor.step(gale, now)
    for mooring in quay.moorings {
      force = rigging.force_of(harbor.boats, harbor.lines, mooring)
      if force == Force {} { continue }
      (near, far) = harbor.ends(mooring)
      (across, up) = (far.x - near.x, far.y - near.y)
      expect across.hypot(up) * 1000.0 > F64(harbor.line(mooring).paid_out)
      expect force.across * across >= 0.0 and force.up * up >= 0.0
      pulls += 1
    }
  }

  expect pulls > 1000
}

// Where a line's two ends are, worked out from the boats alone. A cleat is a meter in from the bow
// or the stern, and 80 cm above the waterline there.
fn Harbor.plain_ends(self, mooring: Mooring) -> (Point, Point) {
  near = plain_cleat(@boats[Int(mooring.berth)], mooring.side)
  is_tied_to_boat = mooring.berth is :pip | :wren and mooring.side is :west
  if not is_tied_to_boat { return (near, mooring.post()) }
  (near, plain_cleat(@boats[Int(mooring.berth) - 1], :east))
}

fn plain_cleat(hull: Boat, side: Side) -> Point {
  from_middle = hull.berth.length / 2.0 - 1.0
  x = if side is :west { hull.x - from_middle } else { hull.x + from_middle }
  Point { x, y: hull.waterline(side) + 0.8 }
}

test "all night, a line's strain goes by the distance between its own two ends" {
  gale = Weather(:gale, 3)
  var harbor = Harbor(3)
  for now in 0..weather.night_ticks {
    _ = harbor.step(gale, now)
    for mooring in quay.moorings {
      (near, far) = harbor.plain_ends(mooring)
      millimeters_apart = (far.x - near.x).hypot(far.y - near.y) * 1000.0
      expect F64(harbor.line(mooring).distance).is_near(millimeters_apart, 2.0)
    }
  }
}

test "a line to the wall draws its own boat toward the post, and moves no other" {
  mooring = each(quay.moorings.filter(it => it.neighbor() is none))
  var slack = Harbor(1)
  let_all_out(edit slack)
  var hauled = copy slack
  hauled.take_in(mooring, line_length)
  _ = slack.run(0, 1)
  _ = hauled.run(0, 1)

  (free, held) = (slack.boat(mooring.berth), hauled.boat(mooring.berth))
  expect (held.x - free.x) * mooring.side.sign > 0.0
  expect held.waterline(mooring.side) > free.waterline(mooring.side)
  expect held.waterline(mooring.side.opposite()) == free.waterline(mooring.side.opposite())
  for berth in Berth.all {
    if berth != mooring.berth { expect hauled.boat(berth) == slack.boat(berth) }
  }
}

// How fast each boat is going after this one tick, if she begins it at rest on slack lines.
fn speeds_from_rest(conditions: Weather, now: Tick) -> List<F64> {
  var harbor = Harbor(1)
  let_all_out(edit harbor)
  harbor.boats = Berth.all.map(berth => Boat(berth, weather.tide(now)))
  _ = harbor.step(conditions, now)
  harbor.boats.map(hull => hull.speed)
}

test "the wind drives every boat downwind, and only a ferry's wake shoves her against it" {
  conditions = Weather(each(weather.Forecast.all), each(0..3))
  var fastest_upwind = [0.0; 6]

  // The wind blows one way all this time, and at least one ferry goes by.
  for now in 100..2400 {
    for index, speed in speeds_from_rest(conditions, now) {
      downwind = if conditions.wind(now) > 0.0 { speed } else { -speed }
      if conditions.ferry(now) is none { expect downwind > 0.0 }
      fastest_upwind[index] = max(fastest_upwind[index], -downwind)
    }
  }

  // A long hull spans much of a wave, so the weakest wake nets about 0.4 m/s² against a gust, or
  // 2 cm/s in a tick. With no wake this would be 0.
  expect fastest_upwind.all(speed => speed > 0.015)
}
