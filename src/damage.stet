// What the night has done to each boat, and what that will cost its owner, in pounds.
import ./incident { Incident, is_rubbed }
import ./quay { Berth, Gap }
import ./ticks

const parted_line_cost = 40
const hanging_cost_per_second = 4
const rubbing_cost_per_second = 4

pub data Damage {
  knocks: Size = 0,
  knock_cost: Size = 0,
  rubbed_ticks: Size = 0,
  hung_ticks: Size = 0,
  parted_lines: Size = 0,
}

pub fn Damage.rubbed_seconds(self) -> Size { @rubbed_ticks / ticks.per_second }

pub fn Damage.hung_seconds(self) -> Size { @hung_ticks / ticks.per_second }

pub fn Damage.cost(self) -> Int {
  // A boat costs nothing exactly when her report has nothing to list.
  claim result >= 0
  claim if (@knocks == 0) == (@knock_cost == 0) {
    (result == 0) == (@knocks + @rubbed_seconds() + @hung_seconds() + @parted_lines == 0)
  }

  @knock_cost
    + @rubbed_seconds() * rubbing_cost_per_second
    + @hung_seconds() * hanging_cost_per_second
    + @parted_lines * parted_line_cost
}

// The harm in a knock grows with the square of its speed: £6 at 30 cm/s, and £25 at 1 m/s.
fn cost_of_knock(speed: Size) -> Int { 5 + speed * speed / 500 }

pub type Ledger {
  pub readonly boats: [Damage; 6] = [Damage {}; 6],
  // What's been paid for the knocks in each gap, by the boats on both sides.
  pub readonly paid_in_gaps: [Size; 7] = [0; 7],
  // The knocks that fenders took, and what the owners would have paid for them.
  pub readonly fended_knocks: Size = 0,
  pub readonly saved: Size = 0,
}
  claim every boat in @boats { (boat.knocks == 0) == (boat.knock_cost == 0) }

pub fn Ledger.new() -> Ledger {
  claim every berth: Berth { result.of(berth) == Damage {} }

  Ledger {}
}

pub fn Ledger.of(self, berth: Berth) -> Damage { @boats[Int(berth)] }

pub fn Ledger.total(self) -> Int { @boats.sum(boat => boat.cost()) }

// The gap where most was paid for knocks, or the westernmost of those, if any was paid.
pub fn Ledger.dearest_gap(self) -> Gap? {
  claim (result is none) == every gap: Gap { @paid_in_gaps[gap] == 0 }
  claim if result is some(chosen) {
    every gap: Gap {
      @paid_in_gaps[gap] < @paid_in_gaps[chosen]
        or (@paid_in_gaps[gap] == @paid_in_gaps[chosen] and gap >= chosen)
    }
  }

  var dearest: Gap = 0
  for gap in quay.gaps {
    if @paid_in_gaps[gap] > @paid_in_gaps[dearest] { dearest = gap }
  }

  if @paid_in_gaps[dearest] > 0 { dearest } else { none }
}

spec fn victim(incident: Incident) -> Berth {
  match incident {
    :knock(berth, _, _) | :rub(berth, _) | :hang(berth) => berth
    :jam(mooring) | :part(mooring) => mooring.berth
  }
}

spec fn is_harmed(berth: Berth, incidents: [Incident]) -> Bool {
  any incident in incidents { victim(incident) == berth and incident is not :jam(_) }
}

// Rubbing and hanging are billed by time, so a tick counts once, however many sides it's on.
pub fn Ledger.record_tick(edit self, incidents: [Incident]) {
  claim every berth: Berth { is_tally((old self).of(berth), @of(berth), berth, incidents) }
  claim every berth: Berth {
    if @of(berth) != (old self).of(berth) { is_harmed(berth, incidents) }
  }

  for done, incident in incidents {
    invariant every berth: Berth {
      if @of(berth) != (old self).of(berth) { is_harmed(berth, incidents[..done]) }
    }

    invariant every berth: Berth {
      is_tally((old self).of(berth), @of(berth), berth, incidents[..done])
    }

    earlier = incidents[..done]
    is_counted = match incident {
      :rub(berth, _) => earlier.has(:rub(berth, :west)) or earlier.has(:rub(berth, :east))
      :hang(_) => earlier.has(incident)
      else => false
    }

    if not is_counted { @record(incident) }
  }
}

// A boat's damage has gained each of her knocks and parted lines, and one tick of anything else.
spec fn is_tally(before: Damage, after: Damage, berth: Berth, incidents: [Incident]) -> Bool {
  after.knocks - before.knocks == incidents.count(it => it is :knock(hit, _, _) and hit == berth)
    and after.parted_lines - before.parted_lines
      == incidents.count(it => it is :part(line) and line.berth == berth)
    and after.rubbed_ticks - before.rubbed_ticks
      == (if is_rubbed(incidents, berth) { 1 } else { 0 })
    and after.hung_ticks - before.hung_ticks == (if incidents.has(:hang(berth)) { 1 } else { 0 })
}

pub fn Ledger.record(edit self, incident: Incident) {
  // An owner is billed only for what happened to their own boat.
  claim every berth: Berth {
    if victim(incident) != berth { @of(berth) == (old self).of(berth) }
  }

  // A bill never goes down, and a knock or a parted line always adds to it.
  claim every berth: Berth { @of(berth).cost() >= (old self).of(berth).cost() }
  claim if incident is :knock(_, _, _) | :part(_) {
    @of(victim(incident)).cost() > (old self).of(victim(incident)).cost()
  }

  // The slowest knock costs £6, a parted line costs £40, and a jam is free.
  claim if incident is :knock(berth, _, speed) and speed >= 30 {
    @of(berth).cost() >= (old self).of(berth).cost() + 6
  }

  claim if incident is :part(line) {
    @of(line.berth).cost() == (old self).of(line.berth).cost() + 40
  }

  claim if incident is :jam(_) { self == old self }

  match incident {
    :knock(berth, side, speed) => {
      @paid_in_gaps[berth.gap(side)] += cost_of_knock(speed)
      @boats[Int(berth)].knock_cost += cost_of_knock(speed)
      @boats[Int(berth)].knocks += 1
    }
    :rub(berth, _) => @boats[Int(berth)].rubbed_ticks += 1
    :hang(berth) => @boats[Int(berth)].hung_ticks += 1
    :part(mooring) => @boats[Int(mooring.berth)].parted_lines += 1
    :jam(_) => {}  // It costs the hand time, and the owner nothing.
  }
}

// Counts a knock that a fender took.
pub fn Ledger.record_fended(edit self, gap: Gap, speed: Size) {
  claim @boats == old @boats  // Nobody is billed for it.

  owners = if quay.is_at_pier(gap) { 1 } else { 2 }
  @saved += owners * cost_of_knock(speed)
  @fended_knocks += 1
}
