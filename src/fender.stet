// The hand's three fenders: where each of them is, and what it has borne.
import ./harbor { Incident }
import ./quay { Gap }

// Wear is counted in ticks of rubbing. A knock does as much as this many.
const knock_wear = 40
const bursting_wear = 2 * knock_wear

pub type Place = carried | hung(Gap) | burst

pub data Fender { place: Place = :carried, wear: Size = 0 }

pub fn Fender.is_worn(self) -> Bool { @wear >= knock_wear }

pub type Fenders { pub readonly all: [Fender; 3] = [Fender {}; 3] }

pub fn Fenders.new() -> Fenders { Fenders {} }

pub fn Fenders.carried(self) -> Size { @all.count(fender => fender.place is :carried) }

pub fn Fenders.is_hung_in(self, gap: Gap) -> Bool { @all.any(fender => fender.place == :hung(gap)) }

// Whether there's a fender to take back from this gap, or one to hang in it.
pub fn Fenders.can_shift(self, gap: Gap) -> Bool { @is_hung_in(gap) or @carried() > 0 }

// Takes back the gap's fender, or else hangs the least worn one that's carried.
pub fn Fenders.shift(edit self, gap: Gap) {
  if @all.find_where(fender => fender.place == :hung(gap)) is some(index) {
    @all[index].place = :carried
  } else if @least_worn_in_hand() is some(index) {
    @all[index].place = :hung(gap)
  }
}

fn Fenders.least_worn_in_hand(self) -> Int? {
  [0, 1, 2].filter(index => @all[index].place is :carried).min_by(index => @all[index].wear)
}

// Takes the knocks in their gaps out of a tick's incidents. Returns what became of the fenders,
// and then all that's left.
pub fn Fenders.bear(edit self, incidents: [Incident]) -> List<Incident> {
  left = incidents.filter(
    incident => not (incident is :knock(berth, side, _) and @is_hung_in(berth.gap(side)))
  )

  var borne = List<Incident>()
  for edit fender in @all { borne.append(fender.bear(incidents)) }
  borne + left
}

// Both hulls report a knock or a rub, but the fender between them feels it once.
fn Fender.bear(edit self, incidents: [Incident]) -> List<Incident> {
  :hung(gap) = @place else return []
  var borne = List<Incident>()
  knock = incidents.first_where(it => it is :knock(berth, side, _) and berth.gap(side) == gap)
  if knock is some(:knock(_, _, speed)) {
    @wear += knock_wear
    borne.push(:fend(gap, speed))
  }

  if incidents.any(it => it is :rub(berth, side) and berth.gap(side) == gap) { @wear += 1 }
  if @wear >= bursting_wear {
    @place = :burst
    borne.push(:burst(gap, knock is not none))
  }

  borne
}
