// What's behind the boats: the sky, the town, the wall, the mud and the water.
import ./camera { Camera }
import ./picture { Picture, Pixel, Rgb, rgb }
import ./quay { Point }
import ./weather { Tick, Weather }

const night_sky = rgb(0x0a1030)
const night_horizon = rgb(0x24305c)
const dawn_sky = rgb(0x3c5a96)
const dawn_horizon = rgb(0xe8946a)
const starlight = rgb(0x9aa6d0)
const moonlight = rgb(0xe8e4c0)
const roofs = rgb(0x0c0e1c)
const lamplight = rgb(0xb08a3c)

const coping = rgb(0x6a6a72)
const dry_stone = rgb(0x44444e)
const weed = rgb(0x22402c)
const wet_stone = rgb(0x23292e)
const pier = rgb(0x7c7868)
const mud = rgb(0x54422e)

// These stay blue on a terminal that has only 256 colors.
pub const water = rgb(0x042c80)
const deep_water = rgb(0x001058)
const ripple = rgb(0x5c9cc8)
const spray = rgb(0x60709c)

// With fewer pixels of sky than this, the moon would be among the roofs.
const sky_for_moon = 14

// In braille dots.
const streak_length = 4

pub fn draw(view: Camera, columns: Size, rows: Size, conditions: Weather, now: Tick) -> Picture {
  levels = List.filled_by(columns, x => conditions.sea(view.point(x, 0).x, now).level)
  var picture = Picture(columns, rows, (x, y) => {
    (east, down) = view.place(x, y)
    point = view.point(x, y)
    if down < 0 {
      sky(east, -down, now)
    } else if point.y < levels[x] {
      Pixel { color: water.toward(deep_water, min((levels[x] - point.y) / 5.0, 1.0)) }
    } else {
      shore(east, down, point)
    }
  })

  draw_stars(edit picture, view, now)
  if view.quay_top >= sky_for_moon { draw_moon(edit picture, now) }
  draw_wind(edit picture, view, conditions.wind(now), now)
  for x, level in levels {
    for dot in [2 * x, 2 * x + 1] { picture.dot(dot, view.y(level, 2), ripple) }
  }

  picture
}

// From 0 for most of the night, up to 1 at the end.
fn daylight(now: Tick) -> F64 { max(F64(now) / F64(weather.night_ticks) - 0.8, 0.0) / 0.2 }

// The same scattered number from 0 to 99 every time, for a place.
fn scatter(a: Int, b: Int) -> Int {
  mixed = (u32.wrap(a) *% 0x9e3779b1) ^ (u32.wrap(b) *% 0x85ebca6b)
  Int(((mixed ^ (mixed >> 15)) *% 0x2c1b3c6d) >> 16) % 100
}

const house_width = 11

// How many pixels the town rises above the quay.
fn skyline(east: Int) -> Int {
  house = east.floor_div(house_width)
  from_ridge = (east.floor_mod(house_width) - house_width / 2).abs()
  if scatter(house, 0) < 30 { 0 } else { 6 + scatter(house, 1) % 3 - (from_ridge + 1) / 2 }
}

fn sky(east: Int, up: Int, now: Tick) -> Pixel {
  if up <= skyline(east) {
    is_window = 3 <= up <= 4 and east.floor_mod(house_width) is 3 | 7 and scatter(east, 2) < 25
    return Pixel { color: if is_window { roofs.toward(lamplight, 0.6) } else { roofs } }
  }

  high = night_sky.toward(dawn_sky, daylight(now))
  low = night_horizon.toward(dawn_horizon, daylight(now))
  Pixel { color: low.toward(high, min(F64(up) / 18.0, 1.0)) }
}

fn draw_stars(edit picture: Picture, view: Camera, now: Tick) {
  if daylight(now) > 0.5 { return }
  for y in 0..view.quay_top by 2 {
    for x in 0..picture.columns {
      (east, down) = view.place(x, y)
      if -down > skyline(east) + 3 and scatter(east, down) < 2 {
        picture.dot(2 * x, 2 * y, starlight)
      }
    }
  }
}

// The full moon that makes the tide so large. It crosses to the west, too far off to scroll.
fn draw_moon(edit picture: Picture, now: Tick) {
  left = picture.columns * (4 * weather.night_ticks - 3 * now) / (5 * weather.night_ticks)
  for index, row in [".oo.", "oooo", "oooo", ".oo."] {
    for column, letter in row.bytes {
      if letter == 'o' {
        picture.set(left + column, 1 + index, Pixel { color: moonlight, is_solid: true })
      }
    }
  }
}

// Spray blows along the quay, with a streak for every two knots.
fn draw_wind(edit picture: Picture, view: Camera, knots: F64, now: Tick) {
  width = 2 * picture.columns + streak_length
  height = view.y(weather.tide(now), 2)
  for streak in 0..(knots.abs() / 2.0).to_int_clamped(0, 100) {
    blown = now * (3 + streak % 3) * if knots < 0.0 { -1 } else { 1 }
    head = (width * scatter(streak, 3) / 100 + blown).floor_mod(width)
    for x in head - streak_length..head { picture.dot(x, height * scatter(streak, 4) / 100, spray) }
  }
}

fn shore(east: Int, down: Int, point: Point) -> Pixel {
  if point.x < 0.0 or point.x > quay.length {
    return Pixel { color: weathered(pier, east, down), is_solid: true }
  }

  if point.y < quay.bed(point.x) { return Pixel { color: mud, is_solid: true } }
  if down < 2 { return Pixel { color: coping } }

  // Weed grows below high water, and thins out lower down.
  depth = weather.high_water - point.y
  stone = if depth < 0.0 { dry_stone } else { weed.toward(wet_stone, min(depth / 3.0, 1.0)) }
  Pixel { color: weathered(stone, east, down) }
}

// Each block of stone is a slightly different shade.
fn weathered(stone: Rgb, east: Int, down: Int) -> Rgb {
  course = down / 2
  block = (east + 3 * course).floor_div(6)
  stone.toward(roofs, F64(scatter(block, course)) / 350.0)
}
