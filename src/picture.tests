const black = rgb(0x000000)
const red = rgb(0xff0000)
const solid = Pixel { color: red, is_solid: true }

fn blank() -> Picture { Picture(4, 1, (_, _) => Pixel { color: black }) }

fn Picture.text(self) -> Text {
  var frame = Frame.new((@columns, @rows))
  @paint(edit frame)
  frame.text().trim_end()
}

test "solid pixels are drawn as half and whole blocks" {
  var picture = blank()
  for (x, y) in [(0, 0), (1, 1), (2, 0), (2, 1)] { picture.set(x, y, solid) }
  expect picture.text() == "▀▄█"
}

test "dots in one cell join up, and pass behind pixels and letters" {
  var picture = blank()
  picture.set(1, 0, solid)
  picture.write(2, 1, "!", red)
  for x in 0..8 { picture.dot(x, 3, red) }
  expect picture.text() == "⣀▀!⣀"
}

test "a solid pixel covers a letter" {
  var picture = blank()
  picture.write(0, 0, "ab", red)
  picture.set(0, 0, solid)
  expect picture.text() == "▀b"
}

test "what falls outside is clipped" {
  var picture = blank()
  (x, y) = each((-1, 0), (4, 0), (0, -1), (0, 2))
  picture.set(x, y, solid)
  picture.dot(2 * x, 2 * y, red)
  picture.write(x, y, "!", red)
  expect picture.text() == ""
}

test "colors blend" { expect black.toward(rgb(0x204080), 0.5) == rgb(0x102040) }
