// The boats and the lines between them, moved on together a tick at a time.
import random
import ./boat { Boat, Force, Load }
import ./quay { Berth, Mooring, Point, Side }
import ./rope { Length, Line, Offset, Span }
import ./weather { Tick, Weather }

const line_length = 14_000

// A line's force for each millimeter of stretch and each tonne of its boat. Heavier boats have
// thicker lines, so strain looks the same on all of them.
const stiffness = 0.015

// Hulls that meet more slowly than this, in meters per second, only rub.
const knock_speed = 0.3
const bounce = 0.3

// Something that happened during a tick. A knock's speed is in centimeters per second.
pub type Incident =
  | knock(berth: Berth, side: Side, speed: Size)
  | rub(Berth)
  | hang(Berth)
  | jam(Mooring)
  | part(Mooring)

pub type Harbor { pub readonly boats: List<Boat>, pub readonly lines: List<Line> }

// The owners have gone home, and each has left a different amount of slack.
pub fn Harbor.new(seed: Int) -> Harbor {
  var rng = random.stream(seed, 1)
  var harbor = Harbor { boats: Berth.all.map(berth => Boat(berth)), lines: [] }
  for mooring in quay.moorings {
    span = harbor.span(mooring)
    slack = if mooring.neighbor() is none { rng.between(150, 700) } else { rng.between(600, 2400) }
    harbor.lines.push(Line(line_length, span.length() + slack, span))
  }

  harbor
}

pub fn Harbor.boat(self, berth: Berth) -> read Boat { @boats[Int(berth)] }

pub fn Harbor.line(self, mooring: Mooring) -> read Line { @lines[mooring.index()] }

pub fn Harbor.pay_out(edit self, mooring: Mooring, length: Length) {
  @lines[mooring.index()].pay_out(length)
}

pub fn Harbor.take_in(edit self, mooring: Mooring, length: Length) {
  @lines[mooring.index()].take_in(length)
}

pub fn Harbor.mend(edit self, mooring: Mooring) { @lines[mooring.index()].mend() }

// A line's end on its own boat, and its other end.
pub fn Harbor.ends(self, mooring: Mooring) -> (Point, Point) {
  other = if mooring.neighbor() is some(berth) {
    @boat(berth).cleat(mooring.side.opposite())
  } else {
    mooring.post()
  }

  (@boat(mooring.berth).cleat(mooring.side), other)
}

// How much longer a line is than it would need to be with every boat at rest in her berth, in
// meters. Unlike its slack, this holds steady while the boats swing, so it's what to plan by.
pub fn Harbor.spare(self, mooring: Mooring, tide: F64) -> F64 {
  at_rest = Harbor { boats: Berth.all.map(berth => Boat(berth, tide)), lines: [] }
  F64(@line(mooring).paid_out - at_rest.span(mooring).length()) / 1000.0
}

fn Harbor.span(self, mooring: Mooring) -> Span {
  (near, far) = @ends(mooring)
  Span { across: millimeters(far.x - near.x), up: millimeters(far.y - near.y) }
}

fn millimeters(meters: F64) -> Offset {
  whole = (meters * 1000.0).round().to_int() else panic("a boat's position is always a number")
  Offset(whole)
}

// A boat is hanging when rope carries more than half the weight of either end.
pub fn Harbor.is_hanging(self, berth: Berth) -> Bool {
  Side.all.any(side => @force_on(berth, side).up > @boat(berth).weight() / 4.0)
}

pub fn Harbor.step(edit self, conditions: Weather, now: Tick) -> List<Incident> {
  loads = Berth.all.map(berth => [
    @load_on(berth, :west, conditions, now),
    @load_on(berth, :east, conditions, now),
  ])

  for index, edit boat in @boats { boat.drift(loads[index]) }
  var incidents = collide(edit @boats)
  separate(edit @boats)

  for mooring in quay.moorings {
    before = @line(mooring).condition
    @lines[mooring.index()].bear(@span(mooring))
    match (before, @line(mooring).condition) {
      (:running, :jammed) => incidents.push(:jam(mooring))
      (:jammed, :parted) => incidents.push(:part(mooring))
      else => {}
    }
  }

  for berth in Berth.all {
    if @is_hanging(berth) { incidents.push(:hang(berth)) }
  }

  incidents
}

fn collide(edit boats: [Boat]) -> List<Incident> {
  var incidents = hit_pier(edit boats[0], :west, 0.0)
  for index in 1..boats.size {
    incidents.append(hit_neighbor(edit boats[index - 1], edit boats[index]))
  }

  incidents + hit_pier(edit boats[boats.size - 1], :east, quay.length)
}

fn hit_pier(edit boat: Boat, side: Side, pier: F64) -> List<Incident> {
  closing = boat.speed * side.sign
  if (boat.tip(side) - pier) * side.sign <= 0.0 or closing <= 0.0 { return [] }
  boat.speed *= -bounce
  [contact(boat.berth, side, closing)]
}

fn hit_neighbor(edit west: Boat, edit east: Boat) -> List<Incident> {
  closing = west.speed - east.speed
  if west.tip(:east) <= east.tip(:west) or closing <= 0.0 { return [] }
  change = (1.0 + bounce) * closing / (west.berth.tonnes + east.berth.tonnes)
  west.speed -= change * east.berth.tonnes
  east.speed += change * west.berth.tonnes
  [contact(west.berth, :east, closing), contact(east.berth, :west, closing)]
}

fn contact(berth: Berth, side: Side, speed: F64) -> Incident {
  if speed < knock_speed { return :rub(berth) }
  :knock(berth, side, Size((speed * 100.0).to_int() else panic("a boat's speed is a number")))
}

// Moves overlapping boats apart: away from the west pier, and then back from the east one.
fn separate(edit boats: [Boat]) {
  var edge = 0.0
  for edit boat in boats {
    boat.x = max(boat.x, edge + boat.berth.length / 2.0)
    edge = boat.tip(:east)
  }

  edge = quay.length
  for edit boat in reverse boats {
    boat.x = min(boat.x, edge - boat.berth.length / 2.0)
    edge = boat.tip(:west)
  }
}

fn Harbor.load_on(self, berth: Berth, side: Side, conditions: Weather, now: Tick) -> Load {
  Load { sea: conditions.sea(@boat(berth).cleat(side).x, now), rope: @force_on(berth, side) }
}

// The pull on one end of a boat, from its own line and from a neighbor that's tied to it.
fn Harbor.force_on(self, berth: Berth, side: Side) -> Force {
  own = @force_of(Mooring { berth, side })
  tied = quay.moorings.first_where(other => other.neighbor() == berth and other.side != side)
  if tied is some(other) { own.plus(@force_of(other).reversed()) } else { own }
}

fn Harbor.force_of(self, mooring: Mooring) -> Force {
  pull = @line(mooring).pull(@span(mooring))
  strength = stiffness * mooring.berth.tonnes
  Force { across: strength * F64(pull.across), up: strength * F64(pull.up) }
}
