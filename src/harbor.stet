// The boats and the lines between them, moved on together a tick at a time.
import random
import ./boat { Boat, Force, Load }
import ./incident { Incident }
import ./quay { Berth, Gap, Mooring, Point, Side, gaps }
import ./rope { Length, Line, Offset, Span }
import ./weather { Tick, Weather }

const line_length = 14_000

// A line's force for each millimeter of stretch and each tonne of its boat. Heavier boats have
// thicker lines, so strain looks the same on all of them.
const stiffness = 0.015

// Hulls that meet more slowly than this, in meters per second, only rub.
const knock_speed = 0.3
const bounce = 0.3

pub type Harbor { pub readonly boats: List<Boat>, pub readonly lines: List<Line> }
  // No boat passes through another or a pier.
  claim is_whole_fleet(@boats) and lie_apart(@boats)
  // Every line always has its 14 m, out or on the coil.
  claim @lines.size == 12 and every line in @lines { line.paid_out + line.coil == 14_000 }

// There are six boats, listed in the order of their berths.
spec fn is_whole_fleet(boats: [Boat]) -> Bool {
  boats.size == 6 and every index in 0..6 { Int(boats[index].berth) == index }
}

// They lie between the piers, and each is wholly to the west of the next.
spec fn lie_apart(boats: [Boat]) -> Bool {
  require boats.size == 6

  boats[0].tip(:west) >= -rounding
    and every index in 1..6 { is_clear_of(boats[index - 1], boats[index].tip(:west)) }
    and is_clear_of(boats[5], quay.length)
}

spec fn is_clear_of(boat: Boat, edge: F64) -> Bool { boat.tip(:east) <= edge + rounding }

// A thousandth of a millimeter, which allows for the rounding of floats. Hulls this close touch.
const rounding = 1e-6

// This is a constant so that the prover can see at once that they lie apart.
const berthed_boats: List<Boat> = Berth.all.map(berth => Boat(berth))

// The owners have gone home, and each has left a different amount of slack.
pub fn Harbor.new(seed: Int) -> Harbor {
  var rng = random.stream(seed, 1)
  var lines = List<Line>()
  for mooring in quay.moorings {
    span = span_among(berthed_boats, mooring)
    slack = if mooring.neighbor() is none { rng.between(150, 700) } else { rng.between(600, 2400) }
    lines.push(Line(line_length, span.length() + slack, span))
  }

  Harbor { boats: berthed_boats, lines }
}

pub fn Harbor.boat(self, berth: Berth) -> read Boat { @boats[Int(berth)] }

pub fn Harbor.line(self, mooring: Mooring) -> read Line { @lines[mooring.index()] }

pub fn Harbor.pay_out(edit self, mooring: Mooring, length: Length) {
  @lines[mooring.index()].pay_out(length)
}

pub fn Harbor.take_in(edit self, mooring: Mooring, length: Length) {
  @lines[mooring.index()].take_in(length)
}

pub fn Harbor.mend(edit self, mooring: Mooring) { @lines[mooring.index()].mend() }

// A line's end on its own boat, and its other end.
pub fn Harbor.ends(self, mooring: Mooring) -> (Point, Point) { ends_among(@boats, mooring) }

fn ends_among(boats: [Boat], mooring: Mooring) -> (Point, Point) {
  other = if mooring.neighbor() is some(berth) {
    boats[Int(berth)].cleat(mooring.side.opposite())
  } else {
    mooring.post()
  }

  (boats[Int(mooring.berth)].cleat(mooring.side), other)
}

// How much longer a line is than it would need to be with every boat at rest in her berth, in
// meters. Unlike its slack, this holds steady while the boats swing, so it's what to plan by.
pub fn Harbor.spare(self, mooring: Mooring, tide: F64) -> F64 {
  at_rest = Berth.all.map(berth => Boat(berth, tide))
  F64(@line(mooring).paid_out - span_among(at_rest, mooring).length()) / 1000.0
}

fn Harbor.span(self, mooring: Mooring) -> Span { span_among(@boats, mooring) }

fn span_among(boats: [Boat], mooring: Mooring) -> Span {
  (near, far) = ends_among(boats, mooring)
  Span { across: millimeters(far.x - near.x), up: millimeters(far.y - near.y) }
}

fn millimeters(meters: F64) -> Offset {
  whole = (meters * 1000.0).round().to_int() else panic("a boat's position is always a number")
  Offset(whole)
}

// A boat is hanging when rope carries more than half the weight of either end.
pub fn Harbor.is_hanging(self, berth: Berth) -> Bool {
  Side.all.any(side => @force_on(berth, side).up > @boat(berth).weight() / 4.0)
}

pub fn Harbor.step(edit self, conditions: Weather, now: Tick) -> List<Incident> {
  claim every index in 0..12 { rope.gives_warning((old @lines)[index], @lines[index]) }
  claim every index in 0..12 { not rope.was_worked((old @lines)[index], @lines[index]) }

  // It reports just the boats that hang and the lines that part, and no knock unless hulls met.
  claim every berth: Berth { result.has(:hang(berth)) == @is_hanging(berth) }
  claim every mooring: Mooring {
    result.has(:part(mooring))
      == (@line(mooring).condition == :parted and (old self).line(mooring).condition != :parted)
  }

  claim every end: Mooring {
    if is_knocked(result, end) { have_met(old @boats, @boats, end) }
  }

  loads = Berth.all.map(berth => [
    @load_on(berth, :west, conditions, now),
    @load_on(berth, :east, conditions, now),
  ])

  var incidents = move_boats(edit @boats, loads)

  for done, mooring in quay.moorings {
    // Each line bears the tick once, so none uses up its warning faster than the clock.
    invariant every index in 0..done { rope.gives_warning((old @lines)[index], @lines[index]) }
    invariant every index in done..12 { @lines[index] == (old @lines)[index] }

    before = @line(mooring).condition
    @lines[mooring.index()].bear(@span(mooring))
    match (before, @line(mooring).condition) {
      (:running, :jammed) => incidents.push(:jam(mooring))
      (:jammed, :parted) => incidents.push(:part(mooring))
      else => {}
    }
  }

  for done, berth in Berth.all {
    invariant every other: Berth {
      incidents.has(:hang(other)) == (Int(other) < done and @is_hanging(other))
    }

    if @is_hanging(berth) { incidents.push(:hang(berth)) }
  }

  incidents
}

// Moves the boats on by a tick, and returns their rubs and knocks.
fn move_boats(edit boats: [Boat], loads: [[Load; 2]]) -> List<Incident> {
  proved require is_whole_fleet(boats)
  claim is_whole_fleet(boats) and lie_apart(boats)

  claim every incident in result { incident is :rub(_, _) | :knock(_, _, _) }
  claim every end: Mooring {
    if is_knocked(result, end) { have_met(old boats, boats, end) }
  }

  for index, edit boat in boats { boat.bear(loads[index]) }
  rubs = press(edit boats)
  for edit boat in boats { boat.drift() }
  separate(edit boats)
  rubs + collide(edit boats)
}

// That end of a boat was clear of what lies beside it, and now touches it.
spec fn have_met(before: [Boat], after: [Boat], end: Mooring) -> Bool {
  not is_closed(before, gap_at(end)) and is_closed(after, gap_at(end))
}

spec fn gap_at(end: Mooring) -> Gap { Int(end.berth) + Int(end.side) }

spec fn is_knocked(incidents: [Incident], end: Mooring) -> Bool {
  any incident in incidents {
    incident is :knock(berth, side, _) and berth == end.berth and side == end.side
  }
}

fn is_closed(boats: [Boat], gap: Gap) -> Bool {
  west = if gap == 0 { 0.0 } else { boats[gap - 1].tip(:east) }
  east = if gap == 6 { quay.length } else { boats[gap].tip(:west) }
  east - west <= rounding
}

fn closing_speed(boats: [Boat], gap: Gap) -> F64 {
  west = if gap == 0 { 0.0 } else { boats[gap - 1].speed }
  east = if gap == 6 { 0.0 } else { boats[gap].speed }
  west - east
}

// Whether the hulls there are touching, and moving into each other.
fn is_forced(boats: [Boat], gap: Gap) -> Bool {
  is_closed(boats, gap) and closing_speed(boats, gap) > 0.0
}

// Boats that lean on one another rub, and move as one raft, which a pier holds still. Otherwise
// they'd gather speed where they lay, and it would be taken for a knock.
fn press(edit boats: [Boat]) -> List<Incident> {
  proved require boats.size == 6
  claim every gap: Gap { not is_forced(boats, gap) }
  claim every incident in result { incident is :rub(_, _) }

  // Each round joins one more gap, since none closes within a raft.
  var is_joined = [false; 7]
  while gaps.find_where(it => is_forced(boats, it)) is some(gap) {
    is_joined[gap] = true
    var first = gap, last = gap
    while first > 0 and is_joined[first - 1] { first -= 1 }
    while last < 6 and is_joined[last + 1] { last += 1 }

    edit raft = boats[max(first - 1, 0)..min(last + 1, 6)]
    momentum = raft.sum(boat => boat.berth.tonnes * boat.speed)
    speed = if first == 0 or last == 6 {
      0.0
    } else {
      momentum / raft.sum(boat => boat.berth.tonnes)
    }

    for edit boat in raft { boat.speed = speed }
  }

  quay.moorings
    .filter(end => is_joined[end.berth.gap(end.side)])
    .map(end => Incident.rub(end.berth, end.side))
}

// Hulls that have just met bounce apart. Each meeting goes by the speeds before any bounce.
fn collide(edit boats: [Boat]) -> List<Incident> {
  proved require boats.size == 6

  // Every meeting at 30 cm/s or more is a knock for the boats on both sides, and nothing else is.
  claim every end: Mooring {
    is_knocked(result, end)
      == (is_closed(old boats, gap_at(end)) and closing_speed(old boats, gap_at(end)) >= 0.3)
  }

  arriving = copy boats
  var incidents = List<Incident>()
  for gap in gaps {
    if not is_forced(arriving, gap) { continue }
    closing = closing_speed(arriving, gap)
    if gap > 0 { incidents.push(contact(Berth.all[gap - 1], :east, closing)) }
    if gap < 6 { incidents.push(contact(Berth.all[gap], :west, closing)) }
    rebound(edit boats, gap, (1.0 + bounce) * closing)
  }

  incidents
}

// Takes this much off a gap's closing speed. A light boat gives way most, and a pier not at all.
fn rebound(edit boats: [Boat], gap: Gap, change: F64) {
  match gap {
    0 => boats[0].speed += change
    6 => boats[5].speed -= change
    else => {
      (west, east) = (boats[gap - 1].berth.tonnes, boats[gap].berth.tonnes)
      boats[gap - 1].speed -= change * east / (west + east)
      boats[gap].speed += change * west / (west + east)
    }
  }
}

fn contact(berth: Berth, side: Side, speed: F64) -> Incident {
  // It's a knock from 30 cm/s, and a rub below that. Either one is this boat's.
  claim if speed < 0.3 {
    result == :rub(berth, side)
  } else {
    result is :knock(hit, end, centimeters) and hit == berth and end == side and centimeters >= 30
  }

  if speed < knock_speed { return :rub(berth, side) }
  :knock(berth, side, Size((speed * 100.0).to_int() else panic("a boat's speed is a number")))
}

// Moves overlapping boats apart: away from the west pier, and then back from the east one.
fn separate(edit boats: [Boat]) {
  require boats.all(boat => boat.x.abs() <= 1000.0)
  proved require is_whole_fleet(boats)
  claim is_whole_fleet(boats) and lie_apart(boats)

  // The first pass leaves room to the west of each boat for all the hulls that lie there, so the
  // second can't push the first boat back into her pier.
  var edge = 0.0
  for done, edit boat in boats {
    invariant is_whole_fleet(boats)
    invariant room_for(done, roundings: done) <= edge <= 1000.0 + 10.0 * F64(done)
    invariant every index in done..6 { boats[index].x.abs() <= 1000.0 }
    invariant every index in 0..done { leaves_room(boats[index]) }

    boat.x = max(boat.x, edge + boat.berth.length / 2.0)
    edge = boat.tip(:east)
    prove leaves_room(boat) by { cases boat.berth }
    prove room_for(done + 1, roundings: done + 1) <= edge <= 1000.0 + 10.0 * F64(done + 1) by {
      cases boat.berth
    }
  }

  edge = quay.length
  for left, edit boat in reverse boats {
    invariant is_whole_fleet(boats)
    invariant room_for(left, roundings: 20 - left) <= edge <= 2000.0
    invariant edge == if left == 6 { quay.length } else { boats[left].tip(:west) }
    invariant every index in 0..left { leaves_room(boats[index]) }
    invariant every index in left + 1..6 { is_clear_of(boats[index - 1], boats[index].tip(:west)) }
    invariant left == 6 or is_clear_of(boats[5], quay.length)

    prove leaves_room(boat)
    boat.x = min(boat.x, edge - boat.berth.length / 2.0)
    prove is_clear_of(boat, edge) by { cases boat.berth }
    edge = boat.tip(:west)
    prove room_for(left, roundings: 20 - left) <= edge <= 2000.0 by { cases boat.berth }
  }
}

// The length of the first `count` hulls, less what this many roundings could lose.
spec fn room_for(count: Int, roundings: Int) -> F64 {
  require 0 <= count <= 6, 0 <= roundings <= 20

  hull_totals[count] - F64(roundings) * 1e-9
}

const hull_totals: List<F64> =
  List.filled_by(7, count => Berth.all[..count].sum(berth => berth.length))

spec fn leaves_room(boat: Boat) -> Bool {
  room_for(Int(boat.berth), roundings: 10) + boat.berth.length / 2.0 <= boat.x <= 1500.0
}

fn Harbor.load_on(self, berth: Berth, side: Side, conditions: Weather, now: Tick) -> Load {
  Load { sea: conditions.sea(@boat(berth).cleat(side).x, now), rope: @force_on(berth, side) }
}

// The pull on one end of a boat, from its own line and from a neighbor that's tied to it.
fn Harbor.force_on(self, berth: Berth, side: Side) -> Force {
  own = @force_of(Mooring { berth, side })
  tied = quay.moorings.first_where(other => other.neighbor() == berth and other.side != side)
  if tied is some(other) { own.plus(@force_of(other).reversed()) } else { own }
}

fn Harbor.force_of(self, mooring: Mooring) -> Force {
  // The force on the boat keeps the line's own rule: it's nothing unless the line is used up, and
  // it's never away from the line's other end.
  spec span = @span(mooring)
  claim if span.length() <= @line(mooring).paid_out { result == Force {} }
  claim is_toward(result.across, span.across) and is_toward(result.up, span.up)

  pull = @line(mooring).pull(@span(mooring))
  strength = stiffness * mooring.berth.tonnes
  Force { across: strength * F64(pull.across), up: strength * F64(pull.up) }
}

spec fn is_toward(force: F64, offset: Int) -> Bool {
  force == 0.0 or (force > 0.0 and offset > 0) or (force < 0.0 and offset < 0)
}
