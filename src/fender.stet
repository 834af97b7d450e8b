// The hand's three fenders: where each of them is, and what it has borne.
import ./incident { Incident }
import ./quay { Gap }

// Wear is counted in ticks of rubbing. A knock does as much as this many.
const knock_wear = 40
const bursting_wear = 2 * knock_wear

pub type Place = carried | hung(Gap) | burst

pub data Fender { place: Place = :carried, wear: Size = 0 }

pub fn Fender.is_worn(self) -> Bool { @wear >= knock_wear }

// A fender took a knock of this speed in place of the hulls, or it burst.
pub type FenderEvent = fend(gap: Gap, speed: Size) | burst(gap: Gap, is_from_knock: Bool)

pub type Fenders { pub readonly all: [Fender; 3] = [Fender {}; 3] }
  // There are always three, and no gap has two.
  claim is_apart(@all[0], @all[1]) and is_apart(@all[0], @all[2]) and is_apart(@all[1], @all[2])
  // One has burst just when it has had two knocks' worth of wear.
  claim every fender in @all { (fender.place == :burst) == (fender.wear >= 80) }

spec fn is_apart(one: Fender, other: Fender) -> Bool {
  one.place is not :hung(_) or one.place != other.place
}

// Those that are carried, the gaps that have one, and those that have burst come to three.
pub proof fn come_to_three(fenders: Fenders) {
  claim fenders.carried()
      + quay.gaps.count(gap => fenders.is_hung_in(gap))
      + fenders.all.count(fender => fender.place == :burst)
    == 3
}

pub fn Fenders.new() -> Fenders {
  claim every fender in result.all { fender.place == :carried and fender.wear == 0 }

  Fenders {}
}

pub fn Fenders.carried(self) -> Size { @all.count(fender => fender.place is :carried) }

pub fn Fenders.is_hung_in(self, gap: Gap) -> Bool { @all.any(fender => fender.place == :hung(gap)) }

// Whether there's a fender to take back from this gap, or one to hang in it.
pub fn Fenders.can_shift(self, gap: Gap) -> Bool { @is_hung_in(gap) or @carried() > 0 }

// Takes back the gap's fender, or else hangs the least worn one that's carried.
pub fn Fenders.shift(edit self, gap: Gap) {
  claim @is_hung_in(gap) == (not (old self).is_hung_in(gap) and (old self).carried() > 0)

  // Wear stays with a fender, and none moves but out of this gap, or into it from the hand.
  claim every index in 0..3 {
    (before, after) = ((old @all)[index], @all[index])
    after.wear == before.wear
      and (after.place == before.place
        or (before.place, after.place) == (:hung(gap), :carried)
        or (before.place, after.place) == (:carried, :hung(gap)))
  }

  claim every hung in @all {
    if hung.place == :hung(gap) {
      every other in old @all {
        if other.place == :carried { hung.wear <= other.wear }
      }
    }
  }

  if @all.find_where(fender => fender.place == :hung(gap)) is some(index) {
    @all[index].place = :carried
  } else if @least_worn_in_hand() is some(index) {
    @all[index].place = :hung(gap)
  }
}

fn Fenders.least_worn_in_hand(self) -> Int? {
  [0, 1, 2].filter(index => @all[index].place is :carried).min_by(index => @all[index].wear)
}

// Takes the knocks in their gaps out of a tick's incidents. Returns what became of the fenders,
// and the incidents that are left.
pub fn Fenders.bear(edit self, incidents: [Incident]) -> (List<FenderEvent>, List<Incident>) {
  // Every knock in a gap that has a fender is taken out, and nothing else is, or is put in.
  claim every incident: Incident {
    result.1.has(incident) == (incidents.has(incident) and not is_taken(old self, incident))
  }

  claim every index in 0..3 { has_borne((old @all)[index], @all[index], incidents) }

  left = incidents.filter(
    incident => not (incident is :knock(berth, side, _) and @is_hung_in(berth.gap(side)))
  )

  var events = List<FenderEvent>()
  for edit fender in @all { events.append(fender.bear(incidents)) }
  (events, left)
}

spec fn is_taken(fenders: Fenders, incident: Incident) -> Bool {
  incident is :knock(berth, side, _)
    and any fender in fenders.all { fender.place == :hung(Int(berth) + Int(side)) }
}

// A fender that hangs gains 40 for a knock in its own gap and 1 for a rub there, and stays until it
// bursts. Any other is left alone.
spec fn has_borne(before: Fender, after: Fender, incidents: [Incident]) -> Bool {
  :hung(gap) = before.place else return after == before
  is_knocked = any it in incidents {
    it is :knock(berth, side, _) and Int(berth) + Int(side) == gap
  }

  is_rubbed = any it in incidents { it is :rub(berth, side) and Int(berth) + Int(side) == gap }
  after.wear == before.wear + (if is_knocked { 40 } else { 0 }) + (if is_rubbed { 1 } else { 0 })
    and after.place == if after.wear >= 80 { Place.burst } else { before.place }
}

// Both hulls report a knock or a rub, but the fender between them feels it once.
fn Fender.bear(edit self, incidents: [Incident]) -> List<FenderEvent> {
  claim has_borne(old self, self, incidents)

  :hung(gap) = @place else return []
  var events = List<FenderEvent>()
  knock = incidents.first_where(it => it is :knock(berth, side, _) and berth.gap(side) == gap)
  if knock is some(:knock(_, _, speed)) {
    @wear += knock_wear
    events.push(:fend(gap, speed))
  }

  if incidents.any(it => it is :rub(berth, side) and berth.gap(side) == gap) { @wear += 1 }
  if @wear >= bursting_wear {
    @place = :burst
    events.push(:burst(gap, knock is not none))
  }

  events
}
