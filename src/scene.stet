// The picture of the harbor.
import extra/tui { Frame }
import ./backdrop
import ./boat { Boat }
import ./camera { Camera }
import ./night { Night }
import ./palette
import ./picture { Picture, Pixel, Rgb }
import ./quay { Mooring, Point, Side }
import ./rope { Look }
import ./sprites { Pose }
import ./weather

const splinter_ticks = 12

// In meters above the waterline.
const fender_height = 0.4

pub fn draw(edit frame: Frame, game: Night) {
  view = Camera(frame.columns, frame.rows, game.hand.x)
  var canvas = backdrop.draw(view, frame.columns, frame.rows, game.weather, game.now)
  for mooring in quay.moorings {
    if mooring.neighbor() is not none { draw_ladder(edit canvas, view, mooring, game) }
  }

  for hull in game.harbor.boats { draw_boat(edit canvas, view, hull, game) }
  for mooring in quay.moorings { draw_line(edit canvas, view, mooring, game) }
  draw_hand(edit canvas, view, game)
  for hull in game.harbor.boats { draw_name(edit canvas, view, hull, game) }
  draw_knocks(edit canvas, view, game)
  draw_fenders(edit canvas, view, game)
  draw_ferry(edit canvas, view, game)
  canvas.paint(edit frame)
}

// The name goes under the boat, and follows the tide but not the waves.
fn draw_name(edit canvas: Picture, view: Camera, hull: Boat, game: Night) {
  (text, color) = if game.harbor.is_hanging(hull.berth) {
    ("{hull.berth.boat} hangs!", palette.danger)
  } else {
    ("{Int(hull.berth) + 1} {hull.berth.boat}", palette.iron)
  }

  surface = max(weather.tide(game.now), quay.bed(hull.x))
  canvas.write(view.x(hull.x) - text.size / 2, view.y(surface) + 4, text, color)
}

// Splinters fly up from where a boat was hit.
fn draw_knocks(edit canvas: Picture, view: Camera, game: Night) {
  for item in game.news {
    :incident(:knock(berth, side, _)) = item.story else continue
    age = game.now - item.at
    if age > splinter_ticks { continue }
    hull = game.harbor.boat(berth)
    (x, y) = (view.x(hull.tip(side)), view.y(hull.cleat(side).y))
    for direction in -1..=1 {
      canvas.write(x + direction * (1 + age / 4), y - 1 - age / 3, "*", palette.caution)
    }
  }
}

// A fender is drawn midway between what lies on either side of it, just above their waterlines.
fn draw_fenders(edit canvas: Picture, view: Camera, game: Night) {
  boats = game.harbor.boats
  for fender in game.fenders.all {
    :hung(gap) = fender.place else continue
    (west, east) = match gap {
      quay.west_pier => (Point { ..hull_end(boats[0], :west), x: 0.0 }, hull_end(boats[0], :west))
      quay.east_pier =>
        (hull_end(boats[5], :east), Point { ..hull_end(boats[5], :east), x: quay.length })
      else => (hull_end(boats[gap - 1], :east), hull_end(boats[gap], :west))
    }

    (mark, color) = palette.of_fender(fender)
    middle = Point { x: (west.x + east.x) / 2.0, y: (west.y + east.y) / 2.0 }
    canvas.write(view.x(middle.x), view.y(middle.y + fender_height), mark, color)
  }
}

fn hull_end(hull: Boat, side: Side) -> Point {
  Point { x: hull.tip(side), y: hull.waterline(side) }
}

fn draw_ladder(edit canvas: Picture, view: Camera, mooring: Mooring, game: Night) {
  x = mooring.post().x
  for y in view.quay_top..view.y(game.weather.sea(x, game.now).level) - 1 by 2 {
    canvas.write(view.x(x), y, "╫", palette.iron)
  }
}

fn draw_line(edit canvas: Picture, view: Camera, mooring: Mooring, game: Night) {
  line = game.harbor.line(mooring)
  look = line.look()
  is_chosen = mooring == game.hand.destination()
  color = if is_chosen and look is :slack | :taut { palette.chosen } else { palette.of_look(look) }
  (cleat, other) = game.harbor.ends(mooring)

  if look is :parted {
    draw_rope(
      edit canvas,
      view,
      other,
      Point { x: other.x + 0.2, y: other.y - 2.0 },
      0.0,
      color,
      game,
    )
  } else {
    // A rope that hangs as a parabola sags by this much for its slack.
    slack = F64(max(line.slack(), 0)) / 1000.0
    sag = max((3.0 * F64(line.distance) / 1000.0 * slack / 8.0).sqrt(), slack / 2.0)
    draw_rope(edit canvas, view, other, cleat, sag, color, game)
  }

  post = mooring.post()
  canvas.write(view.x(post.x), view.y(post.y), post_mark(look), color)
}

table post_mark(look: Look) -> Str {
  :slack or :taut         => "┳"
  :strained or :straining => "!"
  :jammed                 => "#"
  :parted                 => "x"
}

fn draw_rope(
  edit canvas: Picture,
  view: Camera,
  from: Point,
  to: Point,
  sag: F64,
  color: Rgb,
  game: Night,
) {
  steps = 100
  for step in 0..=steps {
    along = F64(step) / F64(steps)
    x = from.x + (to.x - from.x) * along
    y = from.y + (to.y - from.y) * along - 4.0 * sag * along * (1.0 - along)

    // Rope floats, and is drawn just above the ripples.
    floating = max(y, game.weather.sea(x, game.now).level + 0.2)
    canvas.dot(view.x(x, 2), view.y(floating, 2), color)
  }
}

fn draw_hand(edit canvas: Picture, view: Camera, game: Night) {
  is_off_beat = game.now / 2 % 2 == 0
  toward_boat = game.hand.at.side.opposite()
  (pose, facing) = match game.hand.activity() {
    :standing => (Pose.standing, toward_boat)
    :running(side) => (if is_off_beat { Pose.striding } else { Pose.gathered }, side)
    :working(_) => (if is_off_beat { Pose.heaving } else { Pose.standing }, toward_boat)
  }

  rows = sprites.hand(pose)
  back = view.x(game.hand.x) + if facing is :east { -1 } else { 1 }
  draw_sprite(edit canvas, rows, back, view.y(game.hand.y) - rows.size, facing)
}

// Each column of the sprite is raised or lowered by itself, which tips the boat.
fn draw_boat(edit canvas: Picture, view: Camera, hull: Boat, game: Night) {
  rows = sprites.boat(hull.berth)
  left = view.x(hull.tip(:west) + camera.meters_per_pixel / 2.0)
  for column in 0..rows[0].size {
    x = view.point(left + column, 0).x
    sea_level = game.weather.sea(x, game.now).level
    waterline = view.y(hull.waterline_at(x) - camera.meters_per_pixel / 2.0)
    for index, row in rows {
      color = sprites.paint(row[column]) else continue
      y = waterline + sprites.rows_under_water - rows.size + index
      is_solid = view.point(0, y).y >= sea_level
      shade = if is_solid { color } else { color.toward(backdrop.water, 0.75) }
      canvas.set(left + column, y, Pixel { color: shade, is_solid })
    }
  }
}

// The ferry passes in front of everything, along the bottom of the picture.
fn draw_ferry(edit canvas: Picture, view: Camera, game: Night) {
  ferry = game.weather.ferry(game.now) else return
  top = 2 * canvas.rows - sprites.ferry.size
  draw_sprite(edit canvas, sprites.ferry, view.x(ferry.x(game.now)), top, ferry.heading)
}

// `back` is where the sprite's first column goes, which is on the right if it faces west.
fn draw_sprite(edit canvas: Picture, rows: [Str], back: Int, top: Int, facing: Side) {
  for index, row in rows {
    for column, letter in row.bytes {
      color = sprites.paint(letter) else continue
      x = if facing is :east { back + column } else { back - column }
      canvas.set(x, top + index, Pixel { color, is_solid: true })
    }
  }
}
