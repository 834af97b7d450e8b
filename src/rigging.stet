// Where each line's ends are, and the force that it puts on the boats.
import ./boat { Boat, Force }
import ./quay { Berth, Mooring, Point, Side }
import ./rope { Line, Offset, Span }

// A line's force for each millimeter of stretch and each tonne of its boat. Heavier boats have
// thicker lines, so strain looks the same on all of them.
const stiffness = 0.015

// A line's end on its own boat, and its other end.
pub fn ends(boats: [Boat], mooring: Mooring) -> (Point, Point) {
  other = if mooring.neighbor() is some(berth) {
    boats[Int(berth)].cleat(mooring.side.opposite())
  } else {
    mooring.post()
  }

  (boats[Int(mooring.berth)].cleat(mooring.side), other)
}

pub fn span(boats: [Boat], mooring: Mooring) -> Span {
  (near, far) = ends(boats, mooring)
  Span { across: millimeters(far.x - near.x), up: millimeters(far.y - near.y) }
}

fn millimeters(meters: F64) -> Offset {
  whole = (meters * 1000.0).round().to_int() else panic("a boat's position is always a number")
  Offset(whole)
}

// The pull on one end of a boat, from its own line and from a neighbor that's tied to it.
pub fn force_on(boats: [Boat], lines: [Line], berth: Berth, side: Side) -> Force {
  own = force_of(boats, lines, Mooring { berth, side })
  tied = quay.moorings.first_where(other => other.neighbor() == berth and other.side != side)
  if tied is some(other) { own.plus(force_of(boats, lines, other).reversed()) } else { own }
}

// The pull of a line on its own boat.
pub fn force_of(boats: [Boat], lines: [Line], mooring: Mooring) -> Force {
  // The force on the boat keeps the line's own rule: it's nothing unless the line is used up, and
  // it's never away from the line's other end.
  spec apart = span(boats, mooring)
  claim if apart.length() <= lines[mooring.index()].paid_out { result == Force {} }
  claim is_toward(result.across, apart.across) and is_toward(result.up, apart.up)

  pull = lines[mooring.index()].pull(span(boats, mooring))
  strength = stiffness * mooring.berth.tonnes
  Force { across: strength * F64(pull.across), up: strength * F64(pull.up) }
}

spec fn is_toward(force: F64, offset: Int) -> Bool {
  force == 0.0 or (force > 0.0 and offset > 0) or (force < 0.0 and offset < 0)
}
