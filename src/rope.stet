// One mooring line: how much of it is out, how hard it pulls, and when it jams or parts.
//
// Lengths are whole millimeters, so that no rope is ever lost to rounding.
import ./ticks

// A kilometer, which is far more than the length of the quay.
const farthest = 1_000_000

// How far a line stretches before it shows strain, and before that strain is heavy.
const strain_stretch = 50
const heavy_stretch = 100

// The most stretch that a person can put in a line by hauling on it.
const hauling_stretch = 40

// How long a line shows strain before it can jam, and how much longer before it can part.
const ticks_to_jam = 4 * ticks.per_second
const ticks_to_part = 20 * ticks.per_second

pub type Length = Int where 0 <= it <= 2 * farthest
pub type Offset = Int where -farthest <= it <= farthest

// Where a line's other end is, as seen from the boat that it holds.
pub data Span { across: Offset, up: Offset }

// The pull on the boat, as millimeters of stretch. The line's other end feels the opposite.
pub data Pull { across: Int = 0, up: Int = 0 }

pub fn Span.length(self) -> Length {
  claim result * result <= squared(self) < (result + 1) * (result + 1)

  (@across * @across + @up * @up).isqrt()
}

spec fn squared(span: Span) -> Int { span.across * span.across + span.up * span.up }

pub type Condition = running | jammed | parted

// What the player sees of a line. `straining` is a jammed line that's on its way to parting.
pub table Look | shows_strain: Bool {
  slack        | false
  taut         | false
  strained     | true
  jammed       | false
  straining    | true
  parted       | false
}

pub type Line {
  pub readonly total: Length,
  pub readonly paid_out: Length,
  pub readonly coil: Length,
  pub readonly condition: Condition = :running,
  // How far apart the ends were at the last tick.
  pub readonly distance: Length,
  // For how many ticks in a row it has shown strain, since its condition last changed.
  pub readonly strained_ticks: Size = 0,
}
  // Rope paid out plus rope on the coil stays constant.
  claim @paid_out + @coil == @total
  claim every pub method { @total == old @total }
  // Nothing but a tick's load can jam a line, part it or count toward either.
  claim every pub method except [bear] {
    (@condition == old @condition or @condition == :running)
      and @strained_ticks <= old @strained_ticks
  }
  // Any tick that counts as a warning is one that the player can see.
  claim if @strained_ticks > 0 {
    @condition != :parted and @distance - @paid_out >= strain_stretch
  }

pub fn Line.new(total: Length, paid_out: Length, span: Span) -> Line {
  require paid_out <= total
  claim result.total == total and result.paid_out == paid_out
  claim result.condition == :running and result.strained_ticks == 0

  Line { total, paid_out, coil: total - paid_out, distance: span.length() }
}

// The rope to spare, which is negative when the line is stretched.
pub fn Line.slack(self) -> Int { @paid_out - @distance }

pub fn Line.look(self) -> Look {
  claim if @strained_ticks > 0 { result.shows_strain }

  // A line shows strain just when it's stretched by 5 cm, so there are no false alarms.
  claim result.shows_strain == (@condition != :parted and @distance - @paid_out >= 50)

  is_strained = @slack() <= -strain_stretch
  match @condition {
    :parted => :parted
    :jammed => if is_strained { :straining } else { :jammed }
    :running => if is_strained { :strained } else if @slack() <= 0 { :taut } else { :slack }
  }
}

pub fn Line.pull(self, span: Span) -> Pull {
  // It pulls only when the distance between its ends uses up its length.
  claim if squared(span) <= @paid_out * @paid_out { result == Pull {} }

  // It does pull then, give or take rounding, unless it has parted.
  claim if squared(span) >= (@paid_out + 2) * (@paid_out + 2) {
    (result == Pull {}) == (@condition == :parted)
  }

  // It never pushes: the pull is toward the other end, both along the quay and up it.
  claim result.across == 0 or result.across.sign() == span.across.sign()
  claim result.up == 0 or result.up.sign() == span.up.sign()

  distance = span.length()
  stretch = distance - @paid_out
  if stretch <= 0 or @condition is :parted { return Pull {} }

  // The longer side is at least half of the distance, so its share isn't rounded away.
  spec longer = max(span.across.abs(), span.up.abs())
  prove 2 * longer >= distance
  Pull { across: span.across * stretch / distance, up: span.up * stretch / distance }
}

// Bears one tick's load, with its ends this far apart.
pub fn Line.bear(edit self, span: Span) {
  claim @paid_out == old @paid_out
  claim @strained_ticks <= old @strained_ticks + 1

  // A line always shows strain before it jams or parts: for 4 seconds, and then for 20 more.
  claim if @condition != old @condition {
    @strained_ticks == 0 and match @condition {
      :jammed => old @condition == :running and old @strained_ticks >= 4 * ticks.per_second
      :parted => old @condition == :jammed and old @strained_ticks >= 20 * ticks.per_second
      :running => false
    }
  }

  // A line under heavy strain does jam, once it has given that warning.
  claim if old @condition == :running and old @strained_ticks >= ticks_to_jam {
    (@condition == :jammed) == (span.length() - @paid_out >= heavy_stretch)
  }

  // It parts likewise, and every tick of strain counts toward both, so neither is put off forever.
  claim if old @condition == :jammed and old @strained_ticks >= ticks_to_part {
    (@condition == :parted) == (span.length() - @paid_out >= heavy_stretch)
  }

  claim @distance == span.length()
  claim if @condition == old @condition and @look().shows_strain {
    @strained_ticks == old @strained_ticks + 1
  }

  @distance = span.length()
  stretch = @distance - @paid_out
  if stretch >= heavy_stretch and failure_after(@condition, @strained_ticks) is some(failure) {
    @condition = failure
    @strained_ticks = 0
  } else if stretch >= strain_stretch and @condition is not :parted {
    @strained_ticks += 1
  } else {
    @strained_ticks = 0
  }
}

// What one tick may do to a line. It adds at most one to the count of ticks under strain, and it
// jams the line only after 80 of those, or parts it only after 400 more.
pub spec fn gives_warning(before: Line, after: Line) -> Bool {
  after.strained_ticks <= before.strained_ticks + 1
    and (after.condition == before.condition or match after.condition {
      :running => true
      :jammed =>
        before.condition == :running and before.strained_ticks >= 80 and after.strained_ticks == 0
      :parted => before.condition == :jammed and before.strained_ticks >= 400
    })
}

// It was let out, taken in, freed or knotted.
pub spec fn was_worked(before: Line, after: Line) -> Bool {
  after.paid_out != before.paid_out
    or (after.condition == :running and before.condition != :running)
}

// What heavy strain does to a line that has given this much warning.
fn failure_after(condition: Condition, strained_ticks: Size) -> Condition? {
  match condition {
    :running if strained_ticks >= ticks_to_jam => :jammed
    :jammed if strained_ticks >= ticks_to_part => :parted
    else => none
  }
}

// Lets out this much rope, or all that's on the coil. Only a running line moves.
pub fn Line.pay_out(edit self, wanted: Length) {
  claim @paid_out == old @paid_out + if @condition == :running { min(wanted, old @coil) } else { 0 }

  if @condition is not :running { return }
  @let_out(min(wanted, @coil))
}

// Takes in this much rope, or as much as a person can against the boat's weight.
pub fn Line.take_in(edit self, wanted: Length) {
  claim old @paid_out - wanted <= @paid_out <= old @paid_out
  claim if @condition == :running and wanted <= old @slack() { @paid_out == old @paid_out - wanted }
  claim if @condition != :running { @paid_out == old @paid_out }

  // Hauling stops short of strain, with the boat where she is. She may then swing and strain it.
  claim @look().shows_strain == (old self).look().shows_strain

  if @condition is not :running { return }
  shortest = max(@distance - hauling_stretch, 0)
  if @paid_out <= shortest { return }
  moved = min(wanted, @paid_out - shortest)
  @paid_out -= moved
  @coil += moved
}

// A parted line can be knotted only if there's enough of it to reach the boat.
pub fn Line.can_mend(self) -> Bool {
  match @condition {
    :running => false
    :jammed => true
    :parted => @distance <= @total
  }
}

// Frees a jam, or knots a parted line. Either way, rope runs out until the load is off it.
pub fn Line.mend(edit self) {
  claim if (old self).can_mend() { @condition == :running } else { self == old self }

  // Just enough runs out to take the load off, or all of it if that isn't enough.
  claim if (old self).can_mend() { @paid_out == max(old @paid_out, min(@distance, @total)) }
  claim @distance == old @distance

  if not @can_mend() { return }
  @strained_ticks = 0
  @condition = :running
  if @slack() < 0 { @let_out(min(-@slack(), @coil)) }
}

fn Line.let_out(edit self, moved: Length) {
  require moved <= @coil

  @coil -= moved
  @paid_out += moved
  if @distance - @paid_out < strain_stretch { @strained_ticks = 0 }
}
