// A picture made of terminal cells. Each cell holds two pixels, one above the other, or else a
// character or a patch of braille dots on their color.
import extra/tui { Color, Frame, Style }

pub data Rgb { red: u8, green: u8, blue: u8 }

pub fn rgb(hex: u32) -> Rgb {
  Rgb { red: u8.wrap(hex >> 16), green: u8.wrap(hex >> 8), blue: u8.wrap(hex) }
}

// The color that's this share of the way to `other`.
pub fn Rgb.toward(self, other: Rgb, share: F64) -> Rgb {
  Rgb {
    red: mix(@red, other.red, share),
    green: mix(@green, other.green, share),
    blue: mix(@blue, other.blue, share),
  }
}

fn mix(from: u8, to: u8, share: F64) -> u8 {
  u8((F64(from) + (F64(to) - F64(from)) * share).to_int_clamped(0, 255))
}

pub fn Rgb.color(self) -> Color { :rgb(@red, @green, @blue) }

// Solid pixels are always drawn as ink and never as background, so they show without color.
pub data Pixel { color: Rgb, is_solid: Bool = false }

type Overlay = nothing | dots(u8, Rgb) | letter(Char, Rgb)
type Cell { pixels: [Pixel; 2], overlay: Overlay = :nothing }

pub type Picture { pub readonly columns: Size, pub readonly rows: Size, cells: List<Cell> }

// `backdrop` gives the pixel at each x and y.
pub fn Picture.new(columns: Size, rows: Size, backdrop: fn(Int, Int) -> Pixel) -> Picture {
  var cells = List<Cell>()
  for row in 0..rows {
    for x in 0..columns {
      cells.push(Cell { pixels: [backdrop(x, 2 * row), backdrop(x, 2 * row + 1)] })
    }
  }

  Picture { columns, rows, cells }
}

// Whatever is drawn outside the picture is clipped.
fn Picture.cell(self, column: Int, row: Int) -> edit Cell? {
  if 0 <= column < @columns and 0 <= row < @rows { @cells[row * @columns + column] } else { none }
}

pub fn Picture.set(edit self, x: Int, y: Int, pixel: Pixel) {
  edit cell = @cell(x, y.floor_div(2)) else return
  cell.pixels[y.floor_mod(2)] = pixel
  if pixel.is_solid { cell.overlay = :nothing }
}

// There are two dots to a pixel, each way. They pass behind anything solid.
pub fn Picture.dot(edit self, x: Int, y: Int, color: Rgb) {
  edit cell = @cell(x.floor_div(2), y.floor_div(4)) else return
  bit = braille_bits[y.floor_mod(4)][x.floor_mod(2)]
  match cell.overlay {
    :nothing => cell.overlay = :dots(bit, color)
    :dots(bits, _) => cell.overlay = :dots(bits | bit, color)
    :letter(_, _) => {}
  }
}

const braille_blank: u32 = 0x2800
const braille_bits: [[u8; 2]; 4] = [[0x01, 0x08], [0x02, 0x10], [0x04, 0x20], [0x40, 0x80]]

// Writes over the cells that hold the pixels from (x, y) rightward.
pub fn Picture.write(edit self, x: Int, y: Int, text: Str, color: Rgb) {
  for offset, char in text.char_list() {
    if edit @cell(x + offset, y.floor_div(2)) is some(cell) { cell.overlay = :letter(char, color) }
  }
}

pub fn Picture.paint(self, edit frame: Frame) {
  for index, cell in @cells {
    (char, ink, paper) = cell.glyph()
    style = Style { color: ink.color(), background: paper.color() }
    frame.put(index % @columns, index / @columns, "{char}", style)
  }
}

// The cell's character, with its color and its background.
fn Cell.glyph(self) -> (Char, Rgb, Rgb) {
  [top, bottom] = @pixels
  blend = top.color.toward(bottom.color, 0.5)
  match @overlay {
    :letter(char, ink) => (char, ink, blend)
    :dots(bits, ink) if not top.is_solid and not bottom.is_solid =>
      (Char.of(braille_blank + bits) else panic("every braille pattern is a character"), ink, blend)
    _ if top.is_solid and top == bottom => ('█', top.color, top.color)
    _ if top.is_solid => ('▀', top.color, bottom.color)
    _ if bottom.is_solid => ('▄', bottom.color, top.color)
    else => (' ', blend, blend)
  }
}
