// The two rows above the picture that show every boat and every line. The picture scrolls, so
// this is what makes sure that no line is ever strained out of sight.
import extra/tui { Frame, Style }
import ./night { Night }
import ./palette
import ./picture { Rgb }
import ./quay { Berth, Mooring, Side }
import ./rope
import ./weather

pub const rows = 2

const reading_width = 6
const card_width = 2 * reading_width + 1

// Whether a line has the right amount of rope to spare.
pub type Trim = short | good | loose

pub fn trim(game: Night, mooring: Mooring) -> Trim {
  tenths = spare_tenths(game, mooring)
  if tenths < 2 { :short } else if tenths > 10 { :loose } else { :good }
}

fn spare_tenths(game: Night, mooring: Mooring) -> Int {
  spare = game.harbor.spare(mooring, weather.tide(game.now))
  (spare * 10.0).round().to_int() else panic("a line's length is a number")
}

pub fn draw(edit frame: Frame, game: Night) {
  pitch = max(frame.columns / Berth.all.size, card_width)
  for index, berth in Berth.all {
    left = index * pitch + (pitch - card_width) / 2 + 1
    name = name_text(game, berth)
    frame.put(left + (card_width - 1 - name.size) / 2, 0, name, name_style(game, berth))

    if index > 0 {
      for row in 0..rows { frame.put(index * pitch, row, "│", Style { dim: true }) }
    }

    for side in Side.all {
      mooring = Mooring { berth, side }
      (text, color) = reading(game, mooring)
      style = Style {
        color: color.color(),
        bold: true,
        reverse: mooring == game.hand.destination(),
      }

      frame.put(left + Int(side) * reading_width, 1, text, style)
    }
  }

  // A fender takes the place of its gap's divider, or goes at a pier's end of the row.
  for fender in game.fenders.all {
    :hung(gap) = fender.place else continue
    column = if gap == quay.east_pier { frame.columns - 1 } else { gap * pitch }
    (mark, color) = palette.of_fender(fender)
    frame.put(column, 0, mark, Style { color: color.color() })
  }
}

// The name is centered, so a mark on each side doesn't move it.
fn name_text(game: Night, berth: Berth) -> Text {
  name = "{Int(berth) + 1} {berth.boat}"
  if game.has_just_rubbed(berth) { "~{name}~" } else { name }
}

// A boat's name lights up in red while she hangs and after a knock, or else in yellow for a rub.
fn name_style(game: Night, berth: Berth) -> Style {
  claim result.reverse == night.is_in_trouble(game, berth)

  if game.was_just_knocked(berth) or game.harbor.is_hanging(berth) {
    lit_in(palette.danger)
  } else if game.has_just_rubbed(berth) {
    lit_in(palette.caution)
  } else {
    Style {}
  }
}

fn lit_in(color: Rgb) -> Style { Style { color: color.color(), bold: true, reverse: true } }

// What's wrong with a line, or else how much it has to spare and which way to change that.
fn reading(game: Night, mooring: Mooring) -> (Text, Rgb) {
  // Any tick that counts toward a jam or a parting reads as an alarm, whatever else is going on.
  spec line = game.harbor.line(mooring)
  claim if line.strained_ticks > 0 {
    result.0 == if line.condition == :jammed { "FRAYS!" } else { "TIGHT!" }
  }

  claim if line.condition == :parted { result.0 == "BROKE " }

  look = game.harbor.line(mooring).look()
  if alarm(look) is some(word) { return (word, palette.of_look(look)) }

  tenths = spare_tenths(game, mooring)
  digits = if tenths.abs() < 100 { (F64(tenths) / 10.0).to_fixed(1) } else { "{tenths / 10}" }
  (arrow, color) = match trim(game, mooring) {
    :short => ("↓", palette.caution)
    :good => (" ", palette.good)
    :loose => ("↑", palette.loose)
  }

  ("{digits.pad_start(4)}{arrow} ", color)
}

table alarm(look: rope.Look) -> Str? {
  :slack or :taut => none
  :strained       => "TIGHT!"
  :jammed         => " JAM  "
  :straining      => "FRAYS!"
  :parted         => "BROKE "
}
