// The harbor hand, who carries out its orders in turn. It runs between the posts, and works one
// line at a time.
import ./fender { Fenders }
import ./harbor { Harbor }
import ./orders { Job, Orders }
import ./quay { Gap, Mooring, Side }
import ./rope
import ./ticks

// In meters for each tick.
const stride = 0.8
const climb = 0.5

// One press moves 30 cm of rope, over three ticks.
const rope_per_tick = 100
const ticks_per_armful = 3

const ticks_to_free = 3 * ticks.per_second / 2
const ticks_to_knot = 3 * ticks.per_second
const ticks_to_shift_fender = ticks.per_second

pub type Activity = standing | running(Side) | working(Job)

pub type Hand {
  pub readonly x: F64,
  pub readonly y: F64 = 0.0,  // below 0 on a ladder
  // The line that the hand is at, or was at last.
  pub readonly at: Mooring,
  orders: Orders = Orders(),
  worked_ticks: Size = 0,
  // What was wrong with the line that the hand is mending, or mended last.
  worked_on: rope.Condition = :running,
}
  // Unless it's running, the hand really is at that line's post, so no line is worked from afar.
  claim @orders.waiting.first() is some(:run(_, _)) or @x == @at.post().x

pub fn Hand.new(at: Mooring) -> Hand { Hand { x: at.post().x, at } }

// The line that a job which is ordered now would be done on.
pub fn Hand.destination(self) -> Mooring { @orders.destination() else @at }

// The gap that the hand's post serves.
pub fn Hand.gap(self) -> Gap { @at.berth.gap(@at.side) }

pub fn Hand.activity(self) -> Activity {
  match @orders.waiting.first() {
    none => :standing
    some(:run(mooring, _)) => :running(if mooring.post().x < @x { :west } else { :east })
    some(:work(job)) => :working(job)
  }
}

// Runs any distance, as a boat's number asks.
pub fn Hand.run_to(edit self, mooring: Mooring) { @orders.add(:number(mooring), @x) }

// Runs one post further, as an arrow asks, if the quay has another.
pub fn Hand.run_toward(edit self, side: Side) {
  next = quay.moorings.get(@destination().index() + if side is :west { -1 } else { 1 }) else return
  @orders.add(:arrow(side, next), @x)
}

pub fn Hand.work(edit self, job: Job) { @orders.add(:work(job), @x) }

// How much of the current job is done, from 0 to 1.
pub fn Hand.progress(self, moored: Harbor) -> F64 {
  :working(job) = @activity() else return 0.0
  F64(@worked_ticks) / F64(ticks_for(job, moored.line(@at)))
}

fn ticks_for(job: Job, line: rope.Line) -> Int {
  match job {
    :pay_out | :take_in => ticks_per_armful
    :mend => if line.condition is :parted { ticks_to_knot } else { ticks_to_free }
    :shift_fender => ticks_to_shift_fender
  }
}

// What came of one of the hand's ticks.
pub data Turn {
  // F came up with no fender to hang. That takes no time, so the next order had the tick.
  missed_fender: Bool,
  // A line was let out, taken in, freed or knotted.
  worked_line: Bool,
}

pub fn Hand.step(edit self, edit moored: Harbor, edit fenders: Fenders) -> Turn {
  // The hand moves no boat, and works no line but the one that it's at.
  claim identical(moored.boats, (old moored).boats)
  claim every mooring: Mooring {
    if mooring != old @at { moored.line(mooring) == (old moored).line(mooring) }
  }

  // It changes a line only by working it, and one that it frees or knots has all its warning to
  // give.
  claim every index in 0..12 {
    (before, after) = ((old moored).lines[index], moored.lines[index])
    (after == before or rope.was_worked(before, after))
      and (after.condition == before.condition or after.strained_ticks == 0)
  }

  // F touches no line, and nothing else moves a fender. It moves none but at the hand's own post.
  claim if (old self).activity() == :working(:shift_fender) and not result.missed_fender {
    identical(moored, old moored)
  } else {
    fenders == old fenders
  }

  claim every gap: Gap {
    if gap != Int((old @at).berth) + Int((old @at).side) {
      fenders.is_hung_in(gap) == (old fenders).is_hung_in(gap)
    }
  }

  claim result.missed_fender
    == ((old self).activity() == :working(:shift_fender)
      and not (old fenders).can_shift((old self).gap()))

  missed_fender = @activity() == :working(:shift_fender) and not fenders.can_shift(@gap())
  if missed_fender { @end_order() }
  (mooring, before) = (@at, moored.line(@at))
  @carry_on(edit moored, edit fenders)
  Turn { missed_fender, worked_line: moored.line(mooring) != before }
}

// Gives the tick to the first order, if there is one.
fn Hand.carry_on(edit self, edit moored: Harbor, edit fenders: Fenders) {
  order = @orders.waiting.first() else return
  is_done = match order {
    :run(mooring, _) => @run_on(mooring)
    :work(job) => @work_on(job, edit moored, edit fenders)
  }

  if is_done { @end_order() }
}

// A fender has burst in this gap. If it was being taken back, that job is over.
pub fn Hand.lose_fender(edit self, gap: Gap) {
  has_begun = @activity() == :working(:shift_fender) and @worked_ticks > 0
  if has_begun and @gap() == gap { @end_order() }
}

fn Hand.end_order(edit self) {
  proved require @x == @at.post().x

  @orders.remove_first()
  @worked_ticks = 0
}

// Returns whether the hand has arrived.
fn Hand.run_on(edit self, mooring: Mooring) -> Bool {
  proved require @orders.waiting.first() is some(:run(_, _))

  has_arrived = approach(edit @y, 0.0, climb) and approach(edit @x, mooring.post().x, stride)
  if has_arrived { @at = mooring }
  has_arrived
}

// Returns whether the job is over.
fn Hand.work_on(edit self, job: Job, edit moored: Harbor, edit fenders: Fenders) -> Bool {
  if job is :mend and not moored.line(@at).can_mend() { return true }

  // If a line parts while it's being freed, the knot starts from nothing.
  condition = moored.line(@at).condition
  if job is :mend and condition != @worked_on { (@worked_on, @worked_ticks) = (condition, 0) }

  // A line between two boats is worked from the foot of a ladder, but a fender takes no climb.
  if @at.neighbor() is not none and job is not :shift_fender {
    (_, cleat) = moored.ends(@at)
    if not approach(edit @y, cleat.y, climb) { return false }
  }

  @worked_ticks += 1
  is_done = @worked_ticks >= ticks_for(job, moored.line(@at))
  match job {
    :pay_out => moored.pay_out(@at, rope_per_tick)
    :take_in => moored.take_in(@at, rope_per_tick)
    :mend => if is_done { moored.mend(@at) }
    :shift_fender => if is_done { fenders.shift(@gap()) }
  }

  is_done
}

// Moves `position` at most `step` toward `goal`, and returns whether it's there.
fn approach(edit position: F64, goal: F64, step: F64) -> Bool {
  position = goal.clamp(position - step, position + step)
  position == goal
}
