const calm = Weather(:calm, 1)

fn Harbor.run(edit self, from: Tick, to: Tick) -> List<Incident> {
  var incidents = List<Incident>()
  for now in from..to { incidents.append(@step(calm, now)) }
  incidents
}

test "the boats start in their berths, with every line slack" {
  harbor = Harbor(each(0..5))
  expect harbor.lines.size == 12 and harbor.lines.all(line => line.look() == :slack)
}

test "lines that are left alone hang a boat from the quay, jam, and then drop her" {
  var harbor = Harbor(1), highest = 0.0
  for now in 0..weather.night_ticks {
    _ = harbor.step(calm, now)
    highest = max(highest, harbor.boat(:osprey).waterline(:west) - weather.tide(now))
  }

  expect highest > 0.6
  expect harbor.line(Mooring { berth: :osprey, side: each(Side.all) }).look() == :parted
  expect harbor.boat(:osprey).waterline(:west).is_near(weather.low_water, 0.05)
}

test "a boat is drawn toward the one line that isn't let out" {
  side = each(Side.all)
  var harbor = Harbor(1)
  harbor.pay_out(Mooring { berth: :osprey, side: side.opposite() }, 5000)
  _ = harbor.run(0, 1800)  // By then the tide has used up the longest line that an owner leaves.
  expect (harbor.boat(:osprey).x - Berth.osprey.x()) * side.sign > 1.0
}

test "a line between two boats pulls each toward the other, equally" {
  var harbor = Harbor(1)
  harbor.take_in(Mooring { berth: :wren, side: :west }, 5000)
  force = harbor.force_on(:wren, :west)
  expect force.across < 0.0 and harbor.force_on(:provider, :east) == force.reversed()
  expect harbor.force_on(:provider, :west) == Force {}
}

test "a line that's left alone is reported once as it jams and once as it parts" {
  mooring = Mooring { berth: :osprey, side: :west }
  var harbor = Harbor(1)
  incidents = harbor.run(0, weather.night_ticks)
  expect incidents.filter(it => it == :jam(mooring) or it == :part(mooring))
    == [:jam(mooring), :part(mooring)]
  expect incidents.has(:hang(:osprey))
}

// A harbor in which one boat is just touching what lies to its west, and moving into it.
fn about_to_hit(berth: Berth, speed: F64) -> Harbor {
  var harbor = Harbor(1)
  for mooring in quay.moorings { harbor.pay_out(mooring, line_length) }
  harbor.boats[Int(berth)].x -= 3.2
  harbor.boats[Int(berth)].speed = -speed
  harbor
}

test "a knock is reported for both boats, and shoves the one that's hit" {
  var harbor = about_to_hit(:provider, 1.0)
  expect harbor.run(0, 1) == [:knock(:osprey, :east, 97), :knock(:provider, :west, 97)]
  expect harbor.boat(:osprey).speed < harbor.boat(:provider).speed < 0.0
}

test "boats that meet gently only rub" {
  var harbor = about_to_hit(:provider, 0.2)
  expect harbor.run(0, 1) == [:rub(:osprey), :rub(:provider)]
}

test "a boat bounces off the pier" {
  var harbor = about_to_hit(:marigold, 1.0)
  expect harbor.run(0, 1) == [:knock(:marigold, :west, 97)] and harbor.boat(:marigold).speed > 0.0
}

test "no boat passes through another or a pier, even adrift in a gale" {
  seed = each(0..4)
  gale = Weather(:gale, seed)
  var harbor = Harbor(seed)
  if each(true, false) {
    for mooring in quay.moorings { harbor.pay_out(mooring, line_length) }
  }

  for now in 0..weather.night_ticks {
    _ = harbor.step(gale, now)
    tips = harbor.boats.flat_map(boat => [boat.tip(:west), boat.tip(:east)])
    edges = [0.0] + tips + [quay.length]
    for index in 1..edges.size { expect edges[index - 1] < edges[index] + 0.001 }
  }
}

test "a line's spare rope is its slack at rest, and shrinks as the tide falls" {
  mooring = Mooring { berth: :osprey, side: :east }
  harbor = Harbor(1)
  expect harbor.spare(mooring, weather.high_water) == F64(harbor.line(mooring).slack()) / 1000.0
  expect harbor.spare(mooring, weather.low_water) < -4.0
}

test "all night, a line's force is toward its other end, and nothing unless it's used up" {
  gale = Weather(:gale, 3)
  var harbor = Harbor(3), pulls = 0
  for now in 0..weather.night_ticks {
    _ = harbor.step(gale, now)
    for mooring in quay.moorings {
      force = harbor.force_of(mooring)
      if force == Force {} { continue }
      (near, far) = harbor.ends(mooring)
      (across, up) = (far.x - near.x, far.y - near.y)
      expect across.hypot(up) * 1000.0 > F64(harbor.line(mooring).paid_out)
      expect force.across * across >= 0.0 and force.up * up >= 0.0
      pulls += 1
    }
  }

  expect pulls > 1000
}

// Where a line's two ends are, worked out from the boats alone. A cleat is a meter in from the bow
// or the stern, and 80 cm above the waterline there.
fn Harbor.plain_ends(self, mooring: Mooring) -> (Point, Point) {
  near = plain_cleat(@boats[Int(mooring.berth)], mooring.side)
  is_tied_to_boat = mooring.berth is :pip | :wren and mooring.side is :west
  if not is_tied_to_boat { return (near, mooring.post()) }
  (near, plain_cleat(@boats[Int(mooring.berth) - 1], :east))
}

fn plain_cleat(hull: Boat, side: Side) -> Point {
  from_middle = hull.berth.length / 2.0 - 1.0
  x = if side is :west { hull.x - from_middle } else { hull.x + from_middle }
  Point { x, y: hull.waterline(side) + 0.8 }
}

test "all night, a line's strain goes by the distance between its own two ends" {
  gale = Weather(:gale, 3)
  var harbor = Harbor(3)
  for now in 0..weather.night_ticks {
    _ = harbor.step(gale, now)
    for mooring in quay.moorings {
      (near, far) = harbor.plain_ends(mooring)
      millimeters_apart = (far.x - near.x).hypot(far.y - near.y) * 1000.0
      expect F64(harbor.line(mooring).distance).is_near(millimeters_apart, 2.0)
    }
  }
}

test "a line to the wall draws its own boat toward the post, and moves no other" {
  mooring = each(quay.moorings.filter(it => it.neighbor() is none))
  var slack = Harbor(1)
  for other in quay.moorings { slack.pay_out(other, line_length) }
  var hauled = copy slack
  hauled.take_in(mooring, line_length)
  _ = slack.run(0, 1)
  _ = hauled.run(0, 1)

  (free, held) = (slack.boat(mooring.berth), hauled.boat(mooring.berth))
  expect (held.x - free.x) * mooring.side.sign > 0.0
  expect held.waterline(mooring.side) > free.waterline(mooring.side)
  expect held.waterline(mooring.side.opposite()) == free.waterline(mooring.side.opposite())
  for berth in Berth.all {
    if berth != mooring.berth { expect hauled.boat(berth) == slack.boat(berth) }
  }
}
