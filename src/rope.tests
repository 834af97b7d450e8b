// The ends of this span are 5 m apart.
const five_meters = Span { across: -3000, up: 4000 }

fn line_with(paid_out: Length) -> Line { Line(9000, paid_out, five_meters) }

fn Line.bear_for(edit self, count: Int) {
  for _ in 0..count { @bear(five_meters) }
}

test "a line with slack, or with none to spare, doesn't pull" {
  expect line_with(each(5000, 5001, 9000)).pull(five_meters) == Pull {}
  expect line_with(0).pull(Span { across: 0, up: 0 }) == Pull {}
}

test "a stretched line pulls along itself, by as much as it's stretched" {
  expect line_with(4900).pull(five_meters) == Pull { across: -60, up: 80 }
}

test "paying out stops at the end of the coil" {
  var line = line_with(8500)
  line.pay_out(300)
  expect line.paid_out == 8800 and line.coil == 200
  line.pay_out(300)
  expect line.paid_out == 9000 and line.coil == 0
}

test "rope that's taken in goes on the coil" {
  var line = line_with(6000)
  line.take_in(300)
  expect line.paid_out == 5700 and line.coil == 3300
}

test "hauling stops when the line is taut" {
  var line = line_with(5100)
  line.take_in(300)
  expect line.paid_out == 4960 and line.look() == :taut
}

test "heavy strain shows for 4 seconds before a jam, and 20 more before the line parts" {
  var line = line_with(4900)
  line.bear_for(80)
  expect line.look() == :strained
  line.bear_for(1)
  expect line.look() == :straining
  line.bear_for(400)
  expect line.look() == :straining
  line.bear_for(1)
  expect line.look() == :parted and line.pull(five_meters) == Pull {}
}

test "light strain never jams a line" {
  var line = line_with(4901)
  line.bear_for(2000)
  expect line.look() == :strained
}

test "one violent snatch neither jams nor parts a line" {
  var line = line_with(100)
  line.bear_for(1)
  expect line.look() == :strained
}

test "a moment's slack starts the warning again" {
  var line = line_with(4900)
  line.bear_for(80)
  line.bear(Span { across: 0, up: 4000 })
  line.bear_for(80)
  expect line.look() == :strained
}

test "a jammed line moves neither way until it's freed" {
  var line = line_with(4900)
  line.bear_for(81)
  line.pay_out(300)
  line.take_in(300)
  expect line.paid_out == 4900
  line.mend()
  expect line.paid_out == 5000 and line.look() == :taut
}

test "a parted line can be knotted only while it reaches the boat" {
  var line = line_with(4900)
  line.bear_for(600)
  line.bear(Span { across: 0, up: 9001 })
  line.mend()
  expect line.look() == :parted
  line.bear(Span { across: 0, up: 9000 })
  line.mend()
  expect line.look() == :taut and line.coil == 0
}
