import ./weather { Weather }

const ospreys_west = Mooring { berth: :osprey, side: :west }
const ospreys_east = Mooring { berth: :osprey, side: :east }
const wrens_ladder = Mooring { berth: :wren, side: :west }

// Takes a tick that has nothing to do with fenders.
fn Hand.tend(edit self, edit moored: Harbor) {
  var fenders = Fenders()
  _ = @step(edit moored, edit fenders)
  expect fenders == Fenders()
}

// Carries out every order, and returns how many ticks that took.
fn Hand.finish(edit self, edit moored: Harbor) -> Int {
  var taken = 0
  while @activity() is not :standing {
    @tend(edit moored)
    taken += 1
  }

  taken
}

test "orders that are typed ahead are done at the post that they were meant for" {
  before = Harbor(1)
  var moored = Harbor(1), hand = Hand(ospreys_west)
  hand.work(:pay_out)
  hand.run_toward(:east)
  for _ in 0..3 { hand.work(:pay_out) }
  hand.work(:take_in)
  _ = hand.finish(edit moored)

  expect hand.at == ospreys_east
  expect moored.line(ospreys_west).paid_out == before.line(ospreys_west).paid_out + 300
  expect moored.line(ospreys_east).paid_out == before.line(ospreys_east).paid_out + 600
}

test "the whole quay takes three and a half seconds, and the hand stops at its end" {
  var moored = Harbor(1), hand = Hand(quay.moorings[0])
  hand.run_toward(:west)
  expect hand.activity() == :standing
  hand.run_to(quay.moorings[11])
  expect hand.finish(edit moored) == 68  // 53.6 m is 67 strides, and a rounding error more.
  hand.run_toward(:east)
  expect hand.activity() == :standing
}

test "the hand can turn around between posts" {
  var moored = Harbor(1), hand = Hand(ospreys_west)
  hand.run_toward(:east)
  hand.tend(edit moored)
  hand.run_toward(:west)
  expect hand.finish(edit moored) <= 2 and hand.at == ospreys_west
}

test "a key that's held doesn't pile up orders" {
  var hand = Hand(ospreys_west)
  for _ in 0..30 { hand.work(:pay_out) }
  expect hand.orders.waiting.size == 2
  for _ in 0..30 { hand.run_toward(:east) }
  expect hand.destination() == Mooring { berth: :provider, side: :east }
}

test "a held arrow aims at the third post ahead, all along the quay" {
  (start, side) = each((quay.moorings[0], Side.east), (quay.moorings[11], Side.west))
  var moored = Harbor(1), hand = Hand(start)
  for _ in 0..70 {
    for _ in 0..12 { hand.run_toward(side) }
    var ahead = quay.moorings.filter(mooring => (mooring.post().x - hand.x) * side.sign > 0.0)
    if side is :west { ahead.reverse() }
    expect hand.destination() == (ahead.get(2) else quay.moorings[11 - start.index()])
    hand.tend(edit moored)
  }
}

test "twelve orders can be typed ahead, and a thirteenth is dropped" {
  var hand = Hand(ospreys_west)
  for _ in 0..6 {
    hand.work(:pay_out)
    hand.work(:take_in)
  }

  full = copy hand
  expect full.orders.waiting.size == 12
  hand.work(:mend)
  hand.work(:shift_fender)
  hand.run_toward(:east)
  hand.run_to(wrens_ladder)
  expect hand == full
}

test "a run that's the twelfth order can still be changed" {
  var hand = Hand(ospreys_west)
  for index in 0..11 {
    hand.work(if index % 2 == 0 { :pay_out } else { :take_in })
  }

  hand.run_to(ospreys_east)
  hand.run_to(wrens_ladder)
  expect hand.orders.waiting.size == 12 and hand.destination() == wrens_ladder
}

test "a line between boats takes a climb down, and a climb back before the next run" {
  var moored = Harbor(1), hand = Hand(wrens_ladder)
  hand.work(:take_in)
  expect hand.finish(edit moored) > ticks_per_armful and hand.y < 0.0
  hand.run_toward(:east)
  hand.tend(edit moored)
  expect hand.x == wrens_ladder.post().x
}

// A harbor that's been left alone until Osprey's west line is in this condition.
fn neglected_until(condition: rope.Condition) -> Harbor {
  calm = Weather(:calm, 1)
  var moored = Harbor(1), now = 0
  while moored.line(ospreys_west).condition != condition {
    _ = moored.step(calm, now)
    now += 1
  }

  moored
}

test "a jam takes a second and a half to free, and a parted line three to knot" {
  (condition, taken) = each((rope.Condition.jammed, 30), (rope.Condition.parted, 60))
  var moored = neglected_until(condition), hand = Hand(ospreys_west)
  hand.work(:mend)
  expect hand.finish(edit moored) == taken and moored.line(ospreys_west).condition == :running
}

// Presses Space this many ticks before Osprey's west line would part. Returns how many ticks the
// hand then spent on it while it was jammed, and how many while it was parted.
fn mending_ticks(ticks_to_spare: Int) -> (Int, Int) {
  calm = Weather(:calm, 1)
  var moored = Harbor(1), history = List<Harbor>()
  while moored.line(ospreys_west).condition is not :parted {
    history.push(moored)
    _ = moored.step(calm, history.size - 1)
  }

  var now = history.size - ticks_to_spare, hand = Hand(ospreys_west), jammed = 0, parted = 0
  moored = copy history[now]
  hand.work(:mend)
  while hand.activity() is not :standing {
    if moored.line(ospreys_west).condition is :parted { parted += 1 } else { jammed += 1 }
    hand.tend(edit moored)
    _ = moored.step(calm, now)
    now += 1
  }

  expect moored.line(ospreys_west).condition == :running
  (jammed, parted)
}

test "a line that parts just before it's freed still takes three seconds to knot" {
  expect mending_ticks(29) == (29, 60)
}

test "however late Space is pressed, freeing takes a second and a half, or else a knot takes three" {
  spare = each(1..60)
  expect mending_ticks(spare) == if spare >= 30 { (30, 0) } else { (spare, 60) }
}

test "mending a sound line wastes no time" {
  var moored = Harbor(1), hand = Hand(ospreys_west)
  hand.work(:mend)
  expect hand.finish(edit moored) == 1
}

// A harbor that's left alone in a gale, one tick before a parted line is out of its boat's reach
// and then on that tick, with the line.
fn drifting_out_of_reach() -> (Harbor, Harbor, Mooring) {
  gale = Weather(:gale, 1)
  var moored = Harbor(1)
  for now in 0..weather.night_ticks {
    before = copy moored
    _ = moored.step(gale, now)
    for mooring in quay.moorings {
      if moored.line(mooring).distance > 14_000 { return (before, moored, mooring) }
    }
  }

  panic("no boat drifted that far")
}

test "Space on a parted line that can't reach its boat wastes no time, and changes nothing" {
  (_, too_far, mooring) = drifting_out_of_reach()
  var moored = copy too_far, hand = Hand(mooring)
  expect moored.line(mooring).condition == :parted
  hand.work(:mend)
  expect hand.finish(edit moored) == 1 and moored == too_far
}

test "a parted line that only just reaches is knotted" {
  (in_reach, _, mooring) = drifting_out_of_reach()
  var moored = copy in_reach, hand = Hand(mooring)
  hand.work(:mend)
  expect hand.finish(edit moored) == 60 and moored.line(mooring).condition == :running
}

test "a knot is given up as soon as its boat drifts out of reach" {
  (in_reach, too_far, mooring) = drifting_out_of_reach()
  var moored = copy in_reach, hand = Hand(mooring)
  hand.work(:mend)
  for _ in 0..10 { hand.tend(edit moored) }
  moored = copy too_far
  expect hand.finish(edit moored) == 1 and moored == too_far
}

test "freeing or knotting a line can't be abandoned by running off" {
  (condition, taken) = each((rope.Condition.jammed, 30), (rope.Condition.parted, 60))
  var moored = neglected_until(condition), hand = Hand(ospreys_west)
  hand.work(:mend)
  for _ in 0..taken {
    expect hand.activity() == :working(:mend) and moored.line(ospreys_west).condition == condition
    hand.tend(edit moored)
    hand.run_to(ospreys_east)
  }

  expect hand.x == ospreys_west.post().x and moored.line(ospreys_west).condition == :running
}

test "a fender takes a second to hang or take back, with no climb, and moves as that second ends" {
  mooring = each(quay.moorings)
  before = neglected_until(each(rope.Condition.all))
  var moored = copy before, fenders = Fenders(), hand = Hand(mooring)
  for carried in [2, 3] {
    hand.work(:shift_fender)
    for _ in 0..20 {
      expect hand.activity() == :working(:shift_fender) and fenders.carried() != carried
      _ = hand.step(edit moored, edit fenders)
    }

    expect hand.activity() == :standing and hand.y == 0.0 and moored == before
    expect fenders.carried() == carried
    expect fenders.is_hung_in((mooring.index() + 1) / 2) == (carried == 2)
  }
}

test "F is dropped just when the last order is an unfinished F" {
  var moored = Harbor(1), fenders = Fenders(), hand = Hand(ospreys_west)
  hand.work(:shift_fender)
  for _ in 0..each(0..20) { _ = hand.step(edit moored, edit fenders) }
  hand.work(:shift_fender)
  expect hand.orders.waiting == [:work(:shift_fender)]
  hand.work(:pay_out)
  for _ in 0..2 { hand.work(:shift_fender) }
  expect hand.orders.waiting == [:work(:shift_fender), :work(:pay_out), :work(:shift_fender)]
}

type Move = go(Mooring) | arrow(Side) | work(Job) | tick

// A hand that has made these moves, from Osprey's west line.
fn hand_after(moves: [Move]) -> Hand {
  var moored = Harbor(1), fenders = Fenders(), hand = Hand(ospreys_west)
  for move in moves {
    match move {
      :go(mooring) => hand.run_to(mooring)
      :arrow(side) => hand.run_toward(side)
      :work(job) => hand.work(job)
      :tick => { _ = hand.step(edit moored, edit fenders) }
    }
  }

  hand
}

test "whatever came before, a held ↓ or ↑ leaves three waiting behind another order, or two alone" (
  moves: List<Move>,
) {
  job = each(Job.pay_out, Job.take_in)
  var hand = hand_after(moves.first_items(20))
  before = copy hand.orders.waiting
  for _ in 0..15 { hand.work(job) }

  var due = copy before
  if before.find_last_where(order => order != :work(job)) is some(other) {
    due.truncate(other + 1)
    due.grow_to(min(other + 4, 12), :work(job))
  } else {
    due.grow_to(2, :work(job))
  }

  expect hand.orders.waiting == due
}

// Returns how many of these arrows moved the hand's destination on. Each moves it one post or none.
fn Hand.arrows_kept(edit self, side: Side, count: Int) -> Int {
  step = if side is :west { -1 } else { 1 }
  var kept = 0
  for _ in 0..count {
    before = copy self
    @run_toward(side)
    if self != before {
      expect @destination().index() == before.destination().index() + step
      kept += 1
    }
  }

  kept
}

fn posts_beyond(x: F64, side: Side) -> Int {
  quay.moorings.count(mooring => (mooring.post().x - x) * side.sign > 0.0)
}

test "whatever came before, three arrows after a boat's number are kept, with work between or not" (
  moves: List<Move>,
  numbered: Mooring,
  side: Side,
) {
  var hand = hand_after(moves.first_items(5))
  hand.run_to(numbered)
  works_between = each(false, true)
  var kept = 0
  for _ in 0..3 {
    if works_between { hand.work(:pay_out) }
    kept += hand.arrows_kept(side, 1)
  }

  expect kept == min(posts_beyond(numbered.post().x, side), 3)
}

test "from any post, a held arrow ends three posts past a boat's number, or past the hand" {
  (start, side) = (each(quay.moorings), each(Side.all))
  for numbered in quay.moorings {
    (from, to) = (start.index(), numbered.index())
    var hand = Hand(start)
    hand.run_to(numbered)
    var busy = copy hand
    busy.work(:pay_out)
    expect busy.arrows_kept(side, 15) == min(posts_beyond(numbered.post().x, side), 3)

    // With nothing to do at that boat, arrows that turn the hand back ask for no running at all.
    _ = hand.arrows_kept(side, 15)
    due = if side is :west { max(min(from, to) - 3, 0) } else { min(max(from, to) + 3, 11) }
    expect hand.destination().index() == due
  }
}

test "with no boat's number to go to, a held arrow ends three posts past the hand" (
  moves: List<Move>,
  side: Side,
) {
  var hand = hand_after(moves.filter(move => move is not :go(_)).first_items(11))
  ahead = posts_beyond(hand.x, side)

  // It can be further already, if the hand has been running the other way to an earlier job.
  lead = ahead - posts_beyond(hand.destination().post().x, side)
  _ = hand.arrows_kept(side, 15)
  expect ahead - posts_beyond(hand.destination().post().x, side) == max(lead, min(ahead, 3))
}

test "a boat's number gives no lead once the hand has run past her, or been steered away" {
  (start, numbered, side) = (each(quay.moorings), each(quay.moorings), each(Side.all))
  var moored = Harbor(1), hand = Hand(start)
  hand.run_to(numbered)
  for _ in 0..70 {
    _ = hand.arrows_kept(side, 15)
    hand.tend(edit moored)
    if (hand.x - numbered.post().x) * side.sign >= 0.0 {
      var turning = copy hand
      back = side.opposite()
      _ = turning.arrows_kept(back, 15)
      expect posts_beyond(turning.destination().post().x, back)
        == max(posts_beyond(hand.x, back) - 3, 0)
    }
  }
}
