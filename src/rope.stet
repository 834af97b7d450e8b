// One mooring line: how much of it is out, how hard it pulls, and when it jams or parts.
//
// Lengths are whole millimeters, so that no rope is ever lost to rounding.

// A kilometer, which is far more than the length of the quay.
const farthest = 1_000_000

pub type Length = Int where 0 <= it <= 2 * farthest
pub type Offset = Int where -farthest <= it <= farthest

// Where a line's other end is, as seen from the boat that it holds.
pub data Span { across: Offset, up: Offset }

// The pull on the boat, as millimeters of stretch. The line's other end feels the opposite.
pub data Pull { across: Int = 0, up: Int = 0 }

pub fn Span.length(self) -> Length {
  claim result * result <= squared(self) < (result + 1) * (result + 1)

  (@across * @across + @up * @up).isqrt()
}

spec fn squared(span: Span) -> Int { span.across * span.across + span.up * span.up }

pub type Line {
  pub readonly total: Length,
  pub readonly paid_out: Length,
  pub readonly coil: Length,
}
  // Rope paid out plus rope on the coil stays constant.
  claim @paid_out + @coil == @total
  claim every pub method { @total == old @total }

pub fn Line.new(total: Length, paid_out: Length) -> Line {
  require paid_out <= total
  claim result.total == total and result.paid_out == paid_out

  Line { total, paid_out, coil: total - paid_out }
}

pub fn Line.pull(self, span: Span) -> Pull {
  // It pulls only when the distance between its ends uses up its length.
  claim if squared(span) <= @paid_out * @paid_out { result == Pull {} }

  // It does pull then, give or take rounding.
  claim if squared(span) >= (@paid_out + 2) * (@paid_out + 2) { result != Pull {} }

  // It never pushes: the pull is toward the other end, both along the quay and up it.
  claim result.across == 0 or result.across.sign() == span.across.sign()
  claim result.up == 0 or result.up.sign() == span.up.sign()

  distance = span.length()
  stretch = distance - @paid_out
  prove if squared(span) >= (@paid_out + 2) * (@paid_out + 2) { stretch >= 2 }
  if stretch <= 0 { return Pull {} }

  // The longer side is at least half of the distance, so its share isn't rounded away.
  spec longer = max(span.across.abs(), span.up.abs())
  prove 2 * longer >= distance
  prove if stretch >= 2 { longer * stretch >= distance }
  Pull { across: span.across * stretch / distance, up: span.up * stretch / distance }
}

// Lets out this much rope, or all that's on the coil.
pub fn Line.pay_out(edit self, wanted: Length) {
  claim @paid_out == old @paid_out + min(wanted, old @coil)

  moved = min(wanted, @coil)
  @coil -= moved
  @paid_out += moved
}

// Takes in this much rope, or all that's out.
pub fn Line.take_in(edit self, wanted: Length) {
  claim @paid_out == old @paid_out - min(wanted, old @paid_out)

  moved = min(wanted, @paid_out)
  @paid_out -= moved
  @coil += moved
}
