// How the hulls meet one another and the piers, and the proof that none passes through.
import ./boat { Boat, Load }
import ./incident { Incident }
import ./quay { Berth, Gap, Mooring, Side, gaps }

// Hulls that meet more slowly than this, in meters per second, only rub.
const knock_speed = 0.3
const bounce = 0.3

// A thousandth of a millimeter, which allows for the rounding of floats. Hulls this close touch.
const rounding = 1e-6

// There are six boats, listed in the order of their berths.
pub spec fn is_whole_fleet(boats: [Boat]) -> Bool {
  boats.size == 6 and every index in 0..6 { Int(boats[index].berth) == index }
}

// They lie between the piers, and each is wholly to the west of the next.
pub spec fn lie_apart(boats: [Boat]) -> Bool {
  require boats.size == 6

  boats[0].tip(:west) >= -rounding
    and every index in 1..6 { is_clear_of(boats[index - 1], boats[index].tip(:west)) }
    and is_clear_of(boats[5], quay.length)
}

spec fn is_clear_of(boat: Boat, edge: F64) -> Bool { boat.tip(:east) <= edge + rounding }

// Moves the boats on by a tick, and returns their rubs and knocks.
pub fn move_boats(edit boats: [Boat], loads: [[Load; 2]]) -> List<Incident> {
  proved require is_whole_fleet(boats)
  claim is_whole_fleet(boats) and lie_apart(boats)

  claim every incident in result { incident is :rub(_, _) | :knock(_, _, _) }
  claim every end: Mooring {
    if is_knocked(result, end) { have_met(old boats, boats, end) }
  }

  for index, edit boat in boats { boat.bear(loads[index]) }
  rubs = press(edit boats)
  for edit boat in boats { boat.drift() }
  separate(edit boats)
  rubs + collide(edit boats)
}

// That end of a boat was clear of what lies beside it, and now touches it.
pub spec fn have_met(before: [Boat], after: [Boat], end: Mooring) -> Bool {
  not is_closed(before, gap_at(end)) and is_closed(after, gap_at(end))
}

spec fn gap_at(end: Mooring) -> Gap { Int(end.berth) + Int(end.side) }

pub spec fn is_knocked(incidents: [Incident], end: Mooring) -> Bool {
  any incident in incidents {
    incident is :knock(berth, side, _) and berth == end.berth and side == end.side
  }
}

fn is_closed(boats: [Boat], gap: Gap) -> Bool {
  west = if gap == quay.west_pier { 0.0 } else { boats[gap - 1].tip(:east) }
  east = if gap == quay.east_pier { quay.length } else { boats[gap].tip(:west) }
  east - west <= rounding
}

fn closing_speed(boats: [Boat], gap: Gap) -> F64 {
  west = if gap == quay.west_pier { 0.0 } else { boats[gap - 1].speed }
  east = if gap == quay.east_pier { 0.0 } else { boats[gap].speed }
  west - east
}

// Whether the hulls there are touching, and moving into each other.
fn is_forced(boats: [Boat], gap: Gap) -> Bool {
  is_closed(boats, gap) and closing_speed(boats, gap) > 0.0
}

// Boats that lean on one another rub, and move as one raft, which a pier holds still. Otherwise
// they'd gather speed where they lay, and it would be taken for a knock.
fn press(edit boats: [Boat]) -> List<Incident> {
  proved require boats.size == 6
  claim every gap: Gap { not is_forced(boats, gap) }
  claim every incident in result { incident is :rub(_, _) }

  // Each round joins one more gap, since none closes within a raft.
  var is_joined = [false; 7]
  while gaps.find_where(it => is_forced(boats, it)) is some(gap) {
    is_joined[gap] = true
    var first = gap, last = gap
    while first != quay.west_pier and is_joined[first - 1] { first -= 1 }
    while last != quay.east_pier and is_joined[last + 1] { last += 1 }

    edit raft = boats[max(first - 1, 0)..min(last + 1, boats.size)]
    momentum = raft.sum(boat => boat.berth.tonnes * boat.speed)
    speed = if quay.is_at_pier(first) or quay.is_at_pier(last) {
      0.0
    } else {
      momentum / raft.sum(boat => boat.berth.tonnes)
    }

    for edit boat in raft { boat.speed = speed }
  }

  quay.moorings
    .filter(end => is_joined[end.berth.gap(end.side)])
    .map(end => Incident.rub(end.berth, end.side))
}

// Hulls that have just met bounce apart. Each meeting goes by the speeds before any bounce.
fn collide(edit boats: [Boat]) -> List<Incident> {
  proved require boats.size == 6

  // Every meeting at 30 cm/s or more is a knock for the boats on both sides, and nothing else is.
  claim every end: Mooring {
    is_knocked(result, end)
      == (is_closed(old boats, gap_at(end)) and closing_speed(old boats, gap_at(end)) >= 0.3)
  }

  arriving = copy boats
  var incidents = List<Incident>()
  for gap in gaps {
    if not is_forced(arriving, gap) { continue }
    closing = closing_speed(arriving, gap)
    if gap != quay.west_pier { incidents.push(contact(Berth.all[gap - 1], :east, closing)) }
    if gap != quay.east_pier { incidents.push(contact(Berth.all[gap], :west, closing)) }
    rebound(edit boats, gap, (1.0 + bounce) * closing)
  }

  incidents
}

// Takes this much off a gap's closing speed. A light boat gives way most, and a pier not at all.
fn rebound(edit boats: [Boat], gap: Gap, change: F64) {
  match gap {
    quay.west_pier => boats[0].speed += change
    quay.east_pier => boats[5].speed -= change
    else => {
      (west, east) = (boats[gap - 1].berth.tonnes, boats[gap].berth.tonnes)
      boats[gap - 1].speed -= change * east / (west + east)
      boats[gap].speed += change * west / (west + east)
    }
  }
}

fn contact(berth: Berth, side: Side, speed: F64) -> Incident {
  // It's a knock from 30 cm/s, and a rub below that. Either one is this boat's.
  claim if speed < 0.3 {
    result == :rub(berth, side)
  } else {
    result is :knock(hit, end, centimeters) and hit == berth and end == side and centimeters >= 30
  }

  if speed < knock_speed { return :rub(berth, side) }
  :knock(berth, side, Size((speed * 100.0).to_int() else panic("a boat's speed is a number")))
}

// A boat is never more than a kilometer from the quay, which is checked on every call.
const farthest = 1000.0

// Moves overlapping boats apart: away from the west pier, and then back from the east one.
fn separate(edit boats: [Boat]) {
  require boats.all(boat => boat.x.abs() <= farthest)
  proved require is_whole_fleet(boats)
  claim is_whole_fleet(boats) and lie_apart(boats)

  // The first pass leaves room to the west of each boat for all the hulls that lie there, so the
  // second can't push the first boat back into her pier.
  var edge = 0.0
  for done, edit boat in boats {
    invariant is_whole_fleet(boats)
    invariant room_for(done, roundings: done) <= edge <= east_limit(done)
    invariant every index in done..6 { boats[index].x.abs() <= farthest }
    invariant every index in 0..done { leaves_room(boats[index]) }

    boat.x = max(boat.x, edge + boat.berth.length / 2.0)
    edge = boat.tip(:east)
    prove leaves_room(boat) by { cases boat.berth }
    prove room_for(done + 1, roundings: done + 1) <= edge <= east_limit(done + 1) by {
      cases boat.berth
    }
  }

  edge = quay.length
  for left, edit boat in reverse boats {
    invariant is_whole_fleet(boats)
    invariant room_for(left, roundings: 2 * pass_roundings - left) <= edge <= east_limit(6)
    invariant edge == if left == 6 { quay.length } else { boats[left].tip(:west) }
    invariant every index in 0..left { leaves_room(boats[index]) }
    invariant every index in left + 1..6 { is_clear_of(boats[index - 1], boats[index].tip(:west)) }
    invariant left == 6 or is_clear_of(boats[5], quay.length)

    prove leaves_room(boat)
    boat.x = min(boat.x, edge - boat.berth.length / 2.0)
    prove is_clear_of(boat, edge) by { cases boat.berth }
    edge = boat.tip(:west)
    prove room_for(left, roundings: 2 * pass_roundings - left) <= edge <= east_limit(6) by {
      cases boat.berth
    }
  }
}

// The rest is for the proof of `separate`. Placing a hull loses less than `rounding_loss` to the
// rounding of floats, and each of the two passes places six. All twelve losses together are far
// less than `rounding`, which is the overlap that the claim allows.
const rounding_loss = 1e-9
const pass_roundings = 6

// A larger float is rounded by more, so the proof needs some bound to the east too. This is how far
// the first `count` hulls can reach, since each is less than 10 m long.
spec fn east_limit(count: Int) -> F64 { farthest + 10.0 * F64(count) }

// The length of the first `count` hulls, less what this many roundings could lose.
spec fn room_for(count: Int, roundings: Int) -> F64 {
  require 0 <= count <= 6, 0 <= roundings <= 2 * pass_roundings

  hull_totals[count] - F64(roundings) * rounding_loss
}

const hull_totals: List<F64> =
  List.filled_by(7, count => Berth.all[..count].sum(berth => berth.length))

// She lies far enough east for all the hulls to her west, as the first pass leaves every boat.
spec fn leaves_room(boat: Boat) -> Bool {
  room_for(Int(boat.berth), roundings: pass_roundings) + boat.berth.length / 2.0
    <= boat.x
    <= east_limit(6)
}
