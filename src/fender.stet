// The hand's three fenders, and where each of them is.
import ./quay { Gap }

pub type Place = carried | hung(Gap)

pub data Fender { place: Place = :carried }

pub type Fenders { pub readonly all: [Fender; 3] = [Fender {}; 3] }

pub fn Fenders.new() -> Fenders { Fenders {} }

pub fn Fenders.carried(self) -> Size { @all.count(fender => fender.place is :carried) }

pub fn Fenders.in_gap(self, gap: Gap) -> Fender? {
  @all.first_where(fender => fender.place == :hung(gap))
}

// Whether there's a fender to take back from this gap, or one to hang in it.
pub fn Fenders.can_shift(self, gap: Gap) -> Bool { @in_gap(gap) is not none or @carried() > 0 }

// Takes back the gap's fender, or else hangs one that's carried.
pub fn Fenders.shift(edit self, gap: Gap) {
  if @all.find_where(fender => fender.place == :hung(gap)) is some(index) {
    @all[index].place = :carried
  } else if @all.find_where(fender => fender.place is :carried) is some(index) {
    @all[index].place = :hung(gap)
  }
}
