// Whether the terminal has yet to take a frame that it was sent.
//
// term_ui holds its timers up for such a frame, but only for half a second. After that they fire
// with nothing drawn, so the view has to ask before it moves the night on.
import screen_io { ScreenIo }

type Count { frames: Size = 0 }

fn Count.add(edit self) { @frames += 1 }

fn Count.remove(edit self) { @frames -= 1 }

fn Count.is_behind(self) -> Bool { @frames > 0 }

pub shared port Backlog = Count { add, remove, is_behind }

pub fn empty() -> Count { Count {} }

// Passes each call on to the terminal, and keeps the backlog up to date.
pub data CountingScreen {}

pub CountingScreen is ScreenIo {
  forward size, palette, is_full_screen, hold, release, write, read, wait_for_resize, suspend

  fn draw(self, text: Str) -> ScreenIo.draw {
    Backlog.add()
    outcome = ScreenIo.draw(text)
    Backlog.remove()
    outcome
  }
}
