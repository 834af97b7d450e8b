// The quay and the boats that lie along it.
//
// Distances are in meters. `x` runs east from the west pier, and `y` runs up from the quay's top.

pub const length = 58.0

// The water between two boats, or a boat and a pier, when each is in the middle of its berth.
const gap_width = 3.2

// How far a post stands beyond the end of its berth, and how high a line is tied on it.
const post_offset = 1.0
const post_height = 0.2

pub data Point { x: F64, y: F64 }

pub table Side | sign: F64 {
  west         | -1.0
  east         | 1.0
}

pub fn Side.opposite(self) -> Side {
  if self is :west { :east } else { :west }
}

// The boats, from west to east. `windage` is how readily the wind moves one.
pub table Berth | boat: Str  | owner: Str         | length: F64 | tonnes: F64 | windage: F64 {
  marigold      | "Marigold" | "Mrs Trewin"       | 6.8         | 3.0         | 1.0
  pip           | "Pip"      | "young Tam Trewin" | 4.4         | 1.2         | 1.2
  osprey        | "Osprey"   | "Commodore Hale"   | 7.2         | 2.5         | 1.1
  provider      | "Provider" | "Skipper Okafor"   | 6.4         | 3.5         | 0.6
  wren          | "Wren"     | "Reverend Ash"     | 4.4         | 1.2         | 1.3
  gin_fizz      | "Gin Fizz" | "Dr Lindqvist"     | 6.4         | 2.5         | 1.0
}

// The middle of the berth.
pub fn Berth.x(self) -> F64 {
  var x = gap_width
  for other in Berth.all[..Int(self)] { x += other.length + gap_width }
  x + @length / 2.0
}

// Each boat has a line at each end, and this names one of them.
pub data Mooring { berth: Berth, side: Side }

// All of them, from west to east.
pub const moorings: List<Mooring> =
  Berth.all.flat_map(berth => Side.all.map(side => Mooring { berth, side }))

pub fn Mooring.index(self) -> Int { 2 * Int(@berth) + Int(@side) }

// A gap has the number of the boat to its east, and the last is at the east pier.
pub type Gap = Int where 0 <= it <= 6

pub const gaps: List<Gap> = [0, 1, 2, 3, 4, 5, 6]
pub const west_pier: Gap = 0
pub const east_pier: Gap = 6

pub fn is_at_pier(gap: Gap) -> Bool { gap == west_pier or gap == east_pier }

// The gap at this end of her.
pub fn Berth.gap(self, side: Side) -> Gap { Int(self) + Int(side) }

// The boat that this line is tied to, or none if it goes to the wall.
pub fn Mooring.neighbor(self) -> Berth? {
  match (@berth, @side) {
    (:pip, :west) => :marigold
    (:wren, :west) => :provider
    else => none
  }
}

// Where the line is worked: its post, or the top of a ladder if it's tied to a neighbor.
pub fn Mooring.post(self) -> Point {
  Point { x: @berth.x() + @side.sign * (@berth.length / 2.0 + post_offset), y: post_height }
}

// The height of the harbor's bed. A mud bank at the west end dries out before low water.
pub fn bed(x: F64) -> F64 { -6.4 - 0.6 * max(x - 10.0, 0.0) }

test "the berths fill the quay" {
  expect Berth.marigold.x().is_near(6.6, 0.001)
  expect (Berth.gin_fizz.x() + Berth.gin_fizz.length / 2.0 + gap_width).is_near(length, 0.001)
}

test "the moorings are numbered from west to east" {
  for index, mooring in moorings { expect mooring.index() == index }
  expect moorings.map(mooring => mooring.post().x)
    == moorings.map(mooring => mooring.post().x).sorted_by(x => x)
}
