// The picture of the harbor.
import extra/tui { Frame }
import ./backdrop
import ./boat { Boat }
import ./camera { Camera }
import ./night { Night }
import ./picture { Picture, Pixel, rgb }
import ./sprites

pub fn draw(edit frame: Frame, game: Night) {
  view = Camera(frame.columns, frame.rows, game.hand.x)
  var canvas = backdrop.draw(view, frame.columns, frame.rows, game.weather, game.now)
  for hull in game.harbor.boats { draw_boat(edit canvas, view, hull, game) }
  draw_ferry(edit canvas, view, game)
  canvas.paint(edit frame)
}

// Each column of the sprite is raised or lowered by itself, which tips the boat.
fn draw_boat(edit canvas: Picture, view: Camera, hull: Boat, game: Night) {
  rows = sprites.boat(hull.berth)
  left = view.x(hull.tip(:west) + camera.meters_per_pixel / 2.0)
  for column in 0..rows[0].size {
    x = view.point(left + column, 0).x
    sea_level = game.weather.sea(x, game.now).level
    waterline = view.y(hull.waterline_at(x) - camera.meters_per_pixel / 2.0)
    for index, row in rows {
      color = sprites.paint(row[column]) else continue
      y = waterline + sprites.rows_under_water - rows.size + index
      is_solid = view.point(0, y).y >= sea_level
      shade = if is_solid { color } else { color.toward(backdrop.water, 0.75) }
      canvas.set(left + column, y, Pixel { color: shade, is_solid })
    }
  }
}

// The ferry passes in front of everything, along the bottom of the picture.
fn draw_ferry(edit canvas: Picture, view: Camera, game: Night) {
  ferry = game.weather.ferry(game.now) else return
  stern = view.x(ferry.x(game.now))
  top = 2 * canvas.rows - sprites.ferry.size
  for index, row in sprites.ferry {
    for column, letter in row.bytes {
      color = sprites.paint(letter) else continue
      x = if ferry.heading is :east { stern + column } else { stern - column }
      canvas.set(x, top + index, Pixel { color, is_solid: true })
    }
  }
}
