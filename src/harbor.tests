const calm = Weather(:calm, 1)

fn Harbor.run(edit self, from: Tick, to: Tick) {
  for now in from..to { @step(calm, now) }
}

test "the boats start in their berths, with every line slack" {
  harbor = Harbor(each(0..5))
  expect harbor.lines.size == 12 and harbor.lines.all(line => line.look() == :slack)
}

test "lines that are left alone hang a boat from the quay, jam, and then drop her" {
  var harbor = Harbor(1), highest = 0.0
  for now in 0..weather.night_ticks {
    harbor.step(calm, now)
    highest = max(highest, harbor.boat(:osprey).waterline(:west) - weather.tide(now))
  }

  expect highest > 0.6
  expect harbor.line(Mooring { berth: :osprey, side: each(Side.all) }).look() == :parted
  expect harbor.boat(:osprey).waterline(:west).is_near(weather.low_water, 0.05)
}

test "a boat is drawn toward the one line that isn't let out" {
  side = each(Side.all)
  var harbor = Harbor(1)
  harbor.pay_out(Mooring { berth: :osprey, side: side.opposite() }, 5000)
  harbor.run(0, 1800)  // By then the tide has used up the longest line that an owner leaves.
  expect (harbor.boat(:osprey).x - Berth.osprey.x()) * side.sign > 1.0
}

test "a line between two boats pulls each toward the other, equally" {
  var harbor = Harbor(1)
  harbor.take_in(Mooring { berth: :wren, side: :west }, 5000)
  force = harbor.force_on(:wren, :west)
  expect force.across < 0.0 and harbor.force_on(:provider, :east) == force.reversed()
  expect harbor.force_on(:provider, :west) == Force {}
}
