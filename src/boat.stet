// How one boat moves. It slides along the quay as a whole, and each end rises and falls by itself,
// so that one tight line tips it.
import ./quay { Berth, Side }
import ./ticks
import ./weather { Sea }

// Gravity is gentle, which makes the boats look heavy and keeps a tick's step stable.
const gravity = 6.0
const draft = 0.6
const freeboard = 0.8
const cleat_inset = 1.0

// Accelerations, for each knot of wind and for each meter that a keel has sunk into the mud.
const wind_push = 0.011
const mud_support = 40.0

// The share of its speed that a boat loses each second.
const water_drag = 0.6
const mud_drag = 8.0
const heave_drag = 3.0

// Forces are in tonnes times meters per second squared.
pub data Force { across: F64 = 0.0, up: F64 = 0.0 }

pub fn Force.plus(self, other: Force) -> Force {
  Force { across: @across + other.across, up: @up + other.up }
}

pub fn Force.reversed(self) -> Force { Force { across: -@across, up: -@up } }

// All that acts on one end of a boat during a tick.
pub data Load { sea: Sea, rope: Force = Force {} }

// `y` is the height of the painted waterline at this end.
type End { y: F64, speed: F64 = 0.0 }

pub type Boat { pub readonly berth: Berth, pub x: F64, pub speed: F64 = 0.0, ends: [End; 2] }

// A boat at rest in the middle of her berth, afloat or on the mud.
pub fn Boat.new(berth: Berth, tide: F64 = weather.high_water) -> Boat {
  Boat {
    berth,
    x: berth.x(),
    ends: [End { y: resting_keel(quay.bed(berth.x()), tide) + draft }; 2],
  }
}

// A keel sinks until the water, the mud or both together carry the boat's weight.
fn resting_keel(bed: F64, tide: F64) -> F64 {
  water_support = gravity / draft
  afloat = tide - draft
  dried_out = bed - gravity / mud_support
  awash = (water_support * tide + mud_support * bed - gravity) / (water_support + mud_support)
  max(max(afloat, dried_out), awash)
}

pub fn Boat.weight(self) -> F64 { gravity * @berth.tonnes }

// Where its bow or its stern is.
pub fn Boat.tip(self, side: Side) -> F64 { @x + side.sign * @berth.length / 2.0 }

// The harbor's claim finds a hull by its tips, so it would share a slip in them. This is a lemma
// because a claim on `tip` itself slows that proof down.
pub proof fn tips_span_the_hull(boat: Boat) {
  require boat.x.abs() <= 1000.0
  claim (boat.x - boat.tip(:west)).is_near(boat.berth.length / 2.0, 1e-9)
  claim (boat.tip(:east) - boat.x).is_near(boat.berth.length / 2.0, 1e-9)

  cases boat.berth
}

pub fn Boat.waterline(self, side: Side) -> F64 { @ends[Int(side)].y }

// The height of the waterline anywhere along her, which slopes if she's tipped.
pub fn Boat.waterline_at(self, x: F64) -> F64 {
  (west, east) = (@cleat(:west).x, @cleat(:east).x)
  @waterline(:west) + (@waterline(:east) - @waterline(:west)) * (x - west) / (east - west)
}

pub fn Boat.cleat(self, side: Side) -> quay.Point {
  quay.Point { x: @tip(side) - side.sign * cleat_inset, y: @waterline(side) + freeboard }
}

// Takes a tick's loads on its west and east ends, which raise or lower them and change its speed.
pub fn Boat.bear(edit self, loads: [Load; 2]) {
  dt = ticks.to_seconds(1)
  half_mass = @berth.tonnes / 2.0
  var push = 0.0
  for side in Side.all {
    Load { sea, rope } = loads[Int(side)]
    bed = quay.bed(@cleat(side).x)
    edit end = @ends[Int(side)]
    keel = end.y - draft
    in_water = max(sea.level - keel, 0.0) / draft
    in_mud = max(bed - keel, 0.0)

    lift = gravity * (in_water - 1.0) + mud_support * in_mud + rope.up / half_mass
    end.speed += (lift - heave_drag * end.speed) * dt
    end.y += end.speed * dt

    drag = if in_mud > 0.0 { mud_drag } else { water_drag }
    weather_push = sea.wind * @berth.windage * wind_push + sea.surge * min(in_water, 1.0)
    push += (weather_push + rope.across / half_mass - drag * @speed) / 2.0
  }

  @speed += push * dt
}

// Moves along the quay for a tick.
pub fn Boat.drift(edit self) { @x += @speed * ticks.to_seconds(1) }
