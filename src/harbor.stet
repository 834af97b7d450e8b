// The boats and the lines between them, moved on together a tick at a time.
import random
import ./boat { Boat, Force, Load }
import ./hulls { have_met, is_knocked, is_whole_fleet, lie_apart }
import ./incident { Incident }
import ./quay { Berth, Mooring, Point, Side }
import ./rigging
import ./rope { Length, Line }
import ./weather { Tick, Weather }

const line_length = 14_000

pub type Harbor { pub readonly boats: List<Boat>, pub readonly lines: List<Line> }
  // No boat passes through another or a pier.
  claim is_whole_fleet(@boats) and lie_apart(@boats)
  // Every line always has its 14 m, out or on the coil.
  claim @lines.size == 12 and every line in @lines { line.paid_out + line.coil == 14_000 }

// This is a constant so that the prover can see at once that they lie apart.
const berthed_boats: List<Boat> = Berth.all.map(berth => Boat(berth))

// The owners have gone home, and each has left a different amount of slack.
pub fn Harbor.new(seed: Int) -> Harbor {
  var rng = random.stream(seed, 1)
  var lines = List<Line>()
  for mooring in quay.moorings {
    span = rigging.span(berthed_boats, mooring)
    slack = if mooring.neighbor() is none { rng.between(150, 700) } else { rng.between(600, 2400) }
    lines.push(Line(line_length, span.length() + slack, span))
  }

  Harbor { boats: berthed_boats, lines }
}

pub fn Harbor.boat(self, berth: Berth) -> read Boat { @boats[Int(berth)] }

pub fn Harbor.line(self, mooring: Mooring) -> read Line { @lines[mooring.index()] }

pub fn Harbor.pay_out(edit self, mooring: Mooring, length: Length) {
  @lines[mooring.index()].pay_out(length)
}

pub fn Harbor.take_in(edit self, mooring: Mooring, length: Length) {
  @lines[mooring.index()].take_in(length)
}

pub fn Harbor.mend(edit self, mooring: Mooring) { @lines[mooring.index()].mend() }

// A line's end on its own boat, and its other end.
pub fn Harbor.ends(self, mooring: Mooring) -> (Point, Point) { rigging.ends(@boats, mooring) }

// How much longer a line is than it would need to be with every boat at rest in her berth, in
// meters. Unlike its slack, this holds steady while the boats swing, so it's what to plan by.
pub fn Harbor.spare(self, mooring: Mooring, tide: F64) -> F64 {
  at_rest = Berth.all.map(berth => Boat(berth, tide))
  F64(@line(mooring).paid_out - rigging.span(at_rest, mooring).length()) / 1000.0
}

// A boat is hanging when rope carries more than half the weight of either end.
pub fn Harbor.is_hanging(self, berth: Berth) -> Bool {
  Side.all.any(side => @force_on(berth, side).up > @boat(berth).weight() / 4.0)
}

pub fn Harbor.step(edit self, conditions: Weather, now: Tick) -> List<Incident> {
  claim every index in 0..12 { rope.gives_warning((old @lines)[index], @lines[index]) }
  claim every index in 0..12 { not rope.was_worked((old @lines)[index], @lines[index]) }

  // It reports just the boats that hang and the lines that part, and no knock unless hulls met.
  claim every berth: Berth { result.has(:hang(berth)) == @is_hanging(berth) }
  claim every mooring: Mooring {
    result.has(:part(mooring))
      == (@line(mooring).condition == :parted and (old self).line(mooring).condition != :parted)
  }

  claim every end: Mooring {
    if is_knocked(result, end) { have_met(old @boats, @boats, end) }
  }

  loads = Berth.all.map(berth => [
    @load_on(berth, :west, conditions, now),
    @load_on(berth, :east, conditions, now),
  ])

  var incidents = hulls.move_boats(edit @boats, loads)

  for done, mooring in quay.moorings {
    // Each line bears the tick once, so none uses up its warning faster than the clock.
    invariant every index in 0..done { rope.gives_warning((old @lines)[index], @lines[index]) }
    invariant every index in done..12 { @lines[index] == (old @lines)[index] }

    before = @line(mooring).condition
    @lines[mooring.index()].bear(rigging.span(@boats, mooring))
    match (before, @line(mooring).condition) {
      (:running, :jammed) => incidents.push(:jam(mooring))
      (:jammed, :parted) => incidents.push(:part(mooring))
      else => {}
    }
  }

  for done, berth in Berth.all {
    invariant every other: Berth {
      incidents.has(:hang(other)) == (Int(other) < done and @is_hanging(other))
    }

    if @is_hanging(berth) { incidents.push(:hang(berth)) }
  }

  incidents
}

fn Harbor.load_on(self, berth: Berth, side: Side, conditions: Weather, now: Tick) -> Load {
  Load { sea: conditions.sea(@boat(berth).cleat(side).x, now), rope: @force_on(berth, side) }
}

fn Harbor.force_on(self, berth: Berth, side: Side) -> Force {
  rigging.force_on(@boats, @lines, berth, side)
}
