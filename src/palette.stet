// The colors that mean something. None is the only sign of what it means.
import ./fender { Fender }
import ./picture { Rgb, rgb }
import ./rope { Look }

pub const chosen = rgb(0xffffff)
pub const iron = rgb(0x9098a4)
pub const good = rgb(0x60d070)
pub const loose = rgb(0x60b8ff)
pub const caution = rgb(0xffd830)
pub const danger = rgb(0xff5040)

pub table of_look(look: Look) -> Rgb {
  :slack                  => rgb(0xb89c68)
  :taut                   => rgb(0xe0cc90)
  :strained or :straining => danger
  :jammed                 => rgb(0xf070f0)
  :parted                 => iron
}

pub fn of_fender(fender: Fender) -> (Str, Rgb) {
  if fender.is_worn() { ("○", caution) } else { ("●", good) }
}
