// Which part of the harbor is on the screen. We look at the quay from across the water.
import ./quay

pub const meters_per_pixel = 0.4

// The pixels that the scene needs below the top of the quay, and how much shows of each pier.
const depth = 26
const pier_width = 1.6

// `left` is the picture's left edge, in pixels from the west pier. `quay_top` is the picture's
// first row of pixels that's below the top of the quay.
pub type Camera { left: Int, pub readonly quay_top: Int }

// Centers on `focus` as far as the quay allows, or on the quay if all of it fits.
pub fn Camera.new(columns: Size, rows: Size, focus: F64) -> Camera {
  half = F64(columns) * meters_per_pixel / 2.0
  reach = max(quay.length / 2.0 + pier_width - half, 0.0)
  center = focus.clamp(quay.length / 2.0 - reach, quay.length / 2.0 + reach)

  // Most spare rows go to the sky, and a short picture loses water. The quay's top is always
  // between two rows.
  spare_rows = max(rows - depth / 2, 3)
  Camera {
    left: floor((center - half) / meters_per_pixel),
    quay_top: 2 * (spare_rows - spare_rows / 4),
  }
}

fn floor(number: F64) -> Int { number.floor().to_int_clamped(-100_000, 100_000) }

// The pixel that holds a point, or with 2 `per_pixel`, its braille dot.
pub fn Camera.x(self, meters: F64, per_pixel: Int = 1) -> Int {
  floor(F64(per_pixel) * meters / meters_per_pixel) - per_pixel * @left
}

pub fn Camera.y(self, meters: F64, per_pixel: Int = 1) -> Int {
  floor(F64(per_pixel) * -meters / meters_per_pixel) + per_pixel * @quay_top
}

// A pixel's place in the harbor, in pixels east of the west pier and below the top of the quay.
pub fn Camera.place(self, x: Int, y: Int) -> (Int, Int) { (x + @left, y - @quay_top) }

// The middle of a pixel, in meters.
pub fn Camera.point(self, x: Int, y: Int) -> quay.Point {
  (east, down) = @place(x, y)
  quay.Point { x: (F64(east) + 0.5) * meters_per_pixel, y: -(F64(down) + 0.5) * meters_per_pixel }
}

test "the post that's in focus is on the screen" {
  x = each(quay.moorings).post().x
  expect 3 <= Camera(80, 16, x).x(x) < 77
}

test "a wide screen shows the whole quay, and holds still" {
  expect Camera(160, 30, 2.0) == Camera(160, 30, 56.0)
  expect Camera(160, 30, 2.0).x(0.0) > 0 and Camera(160, 30, 2.0).x(quay.length) < 160
}
