// The ends of this span are 5 m apart.
const five_meters = Span { across: -3000, up: 4000 }

test "a line with slack, or with none to spare, doesn't pull" {
  expect Line(9000, each(5000, 5001, 9000)).pull(five_meters) == Pull {}
  expect Line(9000, 0).pull(Span { across: 0, up: 0 }) == Pull {}
}

test "a stretched line pulls along itself, by as much as it's stretched" {
  expect Line(9000, 4900).pull(five_meters) == Pull { across: -60, up: 80 }
}

test "paying out stops at the end of the coil" {
  var line = Line(9000, 8500)
  line.pay_out(300)
  expect line.paid_out == 8800 and line.coil == 200
  line.pay_out(300)
  expect line.paid_out == 9000 and line.coil == 0
}

test "rope that's taken in goes on the coil" {
  var line = Line(9000, 6000)
  line.take_in(300)
  expect line.paid_out == 5700 and line.coil == 3300
}
