// Pip and Osprey lie on either side of gap 2.
const knock: List<Incident> = [:knock(:pip, :east, 98), :knock(:osprey, :west, 98)]
const rub: List<Incident> = [:rub(:pip, :east), :rub(:osprey, :west)]

fn hung_in(gaps: [Gap]) -> Fenders {
  var fenders = Fenders()
  for gap in gaps { fenders.shift(gap) }
  fenders
}

fn Fenders.wear_in(self, gap: Gap) -> Size? {
  @all.first_where(fender => fender.place == :hung(gap))?.wear
}

test "a fender takes two knocks in full, and then its gap is bare" {
  var fenders = hung_in([2])
  expect fenders.bear(knock) == ([:fend(2, 98)], []) and fenders.all[0].is_worn()
  expect fenders.bear(knock) == ([:fend(2, 98), :burst(2, true)], [])
  expect fenders.bear(knock) == ([], knock) and fenders.carried() == 2 and not fenders.is_hung_in(2)
}

test "a pier's fender takes the one boat's knock" {
  var fenders = hung_in([0, 6])
  expect fenders.bear([:knock(:marigold, :west, 30), :knock(:gin_fizz, :east, 50)])
    == ([:fend(0, 30), :fend(6, 50)], [])
}

test "hulls that lean on a fender still rub, and wear it in 40 ticks that needn't be in a row" {
  var fenders = hung_in([2])
  for count in 1..80 {
    expect fenders.bear(rub) == ([], rub) and fenders.bear([]) == ([], [])
    expect fenders.all[0].is_worn() == (count >= 40)
  }

  expect fenders.bear(rub) == ([:burst(2, false)], rub)
}

test "a fender that rubbing has all but burst still takes a knock in full" {
  var fenders = hung_in([2])
  for _ in 0..each(40, 79) { _ = fenders.bear(rub) }
  expect fenders.bear(knock) == ([:fend(2, 98), :burst(2, true)], [])
}

test "a fender feels nothing of what its boats do at their other ends" {
  elsewhere: List<Incident> = each<List<Incident>>(
    [:rub(:marigold, :east), :rub(:pip, :west), :rub(:osprey, :east), :rub(:provider, :west)],
    [:knock(:pip, :west, 50), :knock(:osprey, :east, 50), :hang(:pip)],
  )

  var fenders = hung_in([2])
  expect fenders.bear(elsewhere) == ([], elsewhere) and fenders == hung_in([2])
}

test "wear stays with a fender, and the least worn is hung first, to the tick" {
  var fenders = hung_in([2])
  for count in [2, 41, 1] {
    for _ in 0..count { _ = fenders.bear(rub) }
    for _ in 0..2 { fenders.shift(2) }
  }

  fenders.shift(2)
  for gap in quay.gaps[..4] { fenders.shift(gap) }
  expect quay.gaps[..4].map(gap => fenders.wear_in(gap)) == [some(1), some(2), some(41), none]
}
