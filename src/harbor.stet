// The boats and the lines between them, moved on together a tick at a time.
import arrays
import random
import ./boat { Boat, Force, Load }
import ./quay { Berth, Mooring, Point, Side }
import ./rope { Length, Line, Offset, Span }
import ./weather { Tick, Weather }

const line_length = 14_000

// A line's force for each millimeter of stretch and each tonne of its boat. Heavier boats have
// thicker lines, so strain looks the same on all of them.
const stiffness = 0.015

pub type Harbor { pub readonly boats: List<Boat>, pub readonly lines: List<Line> }

// The owners have gone home, and each has left a different amount of slack.
pub fn Harbor.new(seed: Int) -> Harbor {
  var rng = random.stream(seed, 1)
  var harbor = Harbor { boats: Berth.all.map(berth => Boat(berth)), lines: [] }
  for mooring in quay.moorings {
    span = harbor.span(mooring)
    slack = if mooring.neighbor() is none { rng.between(150, 700) } else { rng.between(600, 2400) }
    harbor.lines.push(Line(line_length, span.length() + slack, span))
  }

  harbor
}

pub fn Harbor.boat(self, berth: Berth) -> read Boat { @boats[Int(berth)] }

pub fn Harbor.line(self, mooring: Mooring) -> read Line { @lines[mooring.index()] }

pub fn Harbor.pay_out(edit self, mooring: Mooring, length: Length) {
  @lines[mooring.index()].pay_out(length)
}

pub fn Harbor.take_in(edit self, mooring: Mooring, length: Length) {
  @lines[mooring.index()].take_in(length)
}

pub fn Harbor.mend(edit self, mooring: Mooring) { @lines[mooring.index()].mend() }

// A line's end on its own boat, and its other end.
pub fn Harbor.ends(self, mooring: Mooring) -> (Point, Point) {
  other = if mooring.neighbor() is some(berth) {
    @boat(berth).cleat(mooring.side.opposite())
  } else {
    mooring.post()
  }

  (@boat(mooring.berth).cleat(mooring.side), other)
}

fn Harbor.span(self, mooring: Mooring) -> Span {
  (near, far) = @ends(mooring)
  Span { across: millimeters(far.x - near.x), up: millimeters(far.y - near.y) }
}

fn millimeters(meters: F64) -> Offset {
  whole = (meters * 1000.0).round().to_int() else panic("a boat's position is always a number")
  Offset(whole)
}

pub fn Harbor.step(edit self, conditions: Weather, now: Tick) {
  loads = Berth.all.map(berth => arrays.map([Side.west, Side.east], side => Load {
    sea: conditions.sea(@boat(berth).cleat(side).x, now),
    rope: @force_on(berth, side),
  }))

  for index, edit boat in @boats { boat.drift(loads[index]) }
  for mooring in quay.moorings { @lines[mooring.index()].bear(@span(mooring)) }
}

// The pull on one end of a boat, from its own line and from a neighbor that's tied to it.
fn Harbor.force_on(self, berth: Berth, side: Side) -> Force {
  own = @force_of(Mooring { berth, side })
  tied = quay.moorings.first_where(other => other.neighbor() == berth and other.side != side)
  if tied is some(other) { own.plus(@force_of(other).reversed()) } else { own }
}

fn Harbor.force_of(self, mooring: Mooring) -> Force {
  pull = @line(mooring).pull(@span(mooring))
  strength = stiffness * mooring.berth.tonnes
  Force { across: strength * F64(pull.across), up: strength * F64(pull.up) }
}
