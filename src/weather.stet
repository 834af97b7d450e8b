// The tide, the wind and the ferries. All are settled by a seed before the night begins.
import math { pi, tau }
import random
import ./quay { Side }
import ./ticks

// The night runs from 23:00, just after high water, to low water at 05:30, in just under four
// minutes.
pub const ticks_per_minute = 12
const high_water_minute = 23 * 60
pub const night_ticks = 390 * ticks_per_minute

pub type Tick = Int where 0 <= it <= night_ticks

pub const high_water = -1.6
pub const low_water = -7.6

// The ebb is already running as the night begins, since slack water gives the player nothing to do.
const first_phase = 0.2 * pi

// The wind holds for a spell, and takes the first few seconds of the next one to change.
const spell_ticks = 30 * ticks.per_second
const shift_ticks = 5 * ticks.per_second
const shift_warning_ticks = 8 * ticks.per_second

// For the first half of the night the wind blows one way, at no less than this. Only then does a
// line that's let out for low water leave its boat room to hit anything, and a weak or fickle wind
// wouldn't carry her that far. These spells end at 02:20, as the night's `late_watch` begins, but
// the two needn't agree. This one makes loose lines costly, and that one is a rule for winning.
const steady_spells = 4
const steady_knots = 12.0

// A ferry is sighted this far before the quay, and its wake trails behind it at the same speed.
const ferry_approach = 32.0
const ferry_speed = 4.5
const wavelength = 18.0
const wake_length = 2.0 * wavelength

pub table Forecast | title: Str      | knots: F64 | ferries: Int | wake: F64 {
  calm             | "Gentle breeze" | 12.0       | 3            | 0.7
  fresh            | "Fresh breeze"  | 21.0       | 4            | 0.9
  gale             | "Gale warning"  | 34.0       | 5            | 1.0
}

pub data Ferry { sighted: Int, heading: Side }

// What the water and the air are doing at one place.
pub data Sea {
  level: F64,
  wind: F64 = 0.0,   // in knots, toward the east
  surge: F64 = 0.0,  // how hard a wake shoves a boat east, in meters per second squared
}

pub type Weather {
  pub readonly forecast: Forecast,
  winds: List<F64>,  // one for each spell
  ferries: List<Ferry>,
}

pub fn Weather.new(forecast: Forecast, seed: Int) -> Weather {
  var rng = random.new(seed), winds = List<F64>(), ferries = List<Ferry>()

  // The wind gets up to its forecast toward morning, as the tide eases off. A gentle breeze is the
  // exception, since its steady spells already blow that hard.
  spells = night_ticks / spell_ticks + 1
  var direction = if rng.chance(0.5) { 1.0 } else { -1.0 }
  for spell in 0..spells {
    is_steady = spell < steady_spells
    if rng.chance(0.6) and not is_steady { direction = -direction }
    rise = 0.4 + 0.6 * F64(spell) / F64(spells - 1)
    knots = forecast.knots * rise * (0.75 + 0.25 * rng.float())
    winds.push(direction * if is_steady { max(knots, steady_knots) } else { knots })
  }

  // The first half minute is quiet, and the last wake has passed by morning.
  first = 30 * ticks.per_second
  interval = (night_ticks - first - 10 * ticks.per_second) / forecast.ferries
  for crossing in 0..forecast.ferries {
    sighted = first + crossing * interval + rng.below(interval - 28 * ticks.per_second)
    ferries.push(Ferry { sighted, heading: if rng.chance(0.5) { :east } else { :west } })
  }

  Weather { forecast, winds, ferries }
}

// The time on the harbor's clock, such as "02:15".
pub fn clock(now: Tick) -> Text {
  minute = high_water_minute + now / ticks_per_minute
  "{(minute / 60 % 24).zero_pad(2)}:{(minute % 60).zero_pad(2)}"
}

// The height of the water without waves. Like a real ebb, it runs fastest in the middle.
pub fn tide(now: Tick) -> F64 {
  phase = first_phase + (pi - first_phase) * F64(now) / F64(night_ticks)
  ebbed = (first_phase.cos() - phase.cos()) / (first_phase.cos() + 1.0)
  high_water + (low_water - high_water) * ebbed
}

// The wind without its gusts, in knots toward the east.
pub fn Weather.wind(self, now: Tick) -> F64 {
  spell = now / spell_ticks
  before = if spell == 0 { 0.0 } else { @winds[spell - 1] }
  shifted = F64(min(now % spell_ticks, shift_ticks)) / F64(shift_ticks)
  before + (@winds[spell] - before) * shifted
}

// Whether the wind is about to turn around.
pub fn Weather.is_wind_turning(self, now: Tick) -> Bool {
  soon = min(now + shift_warning_ticks, night_ticks)
  @wind(now) * @winds[soon / spell_ticks] < 0.0
}

// The ferry that's in sight, or whose wake is still on the quay.
pub fn Weather.ferry(self, now: Tick) -> Ferry? {
  @ferries.first_where(
    ferry => now >= ferry.sighted and ferry.progress(now) <= quay.length + wake_length
  )
}

// How far the ferry has come past the first end of the quay.
fn Ferry.progress(self, now: Tick) -> F64 {
  ferry_speed * ticks.to_seconds(now - @sighted) - ferry_approach
}

// Where its stern is, which is where its wake begins.
pub fn Ferry.x(self, now: Tick) -> F64 {
  match @heading {
    :east => @progress(now)
    :west => quay.length - @progress(now)
  }
}

pub fn Weather.sea(self, x: F64, now: Tick) -> Sea {
  // Gusts run along the quay, so that neighbors don't feel them together.
  seconds = ticks.to_seconds(now)
  gust = 1.0 + 0.8 * (0.7 * seconds - 0.22 * x).sin()
  var sea = Sea { level: tide(now), wind: @wind(now) * gust }

  ferry = @ferry(now) else return sea
  behind = (ferry.x(now) - x) * ferry.heading.sign
  if 0.0 < behind < wake_length {
    strength = @forecast.wake * (pi * behind / wake_length).sin()
    phase = tau * behind / wavelength
    sea.level += 0.3 * strength * phase.sin()
    sea.surge = 2.0 * strength * phase.cos() * ferry.heading.sign
  }

  sea
}
