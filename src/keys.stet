// What each key does.
import extra/term_ui as ui
import extra/tui { Event, Key }
import ./app { App }
import ./hand { Hand }
import ./quay { Berth, Mooring }

pub fn handle(edit state: App) {
  ui.on_event(event => {
    keys = keys_in(event, is_in_play: state.phase is :playing)
    for key in keys { press(edit state, key) }
    not keys.is_empty()
  })
}

// For a window that's too small to play in.
pub fn handle_only_quit() {
  ui.on_event(event => {
    keys = keys_in(event, is_in_play: false)
    if keys.has(:char('q')) { ui.quit() }
    not keys.is_empty()
  })
}

// A terminal sends Alt with a key just as it does Esc and then that key, so it's taken for those
// two. But in play it's only the Esc, since that pauses, and one letter can then end the night.
// The game has no use for any other modifier, and Caps Lock may be on.
fn keys_in(event: Event, is_in_play: Bool) -> List<Key> {
  :key(typed, mods) = event else return []
  small = if typed is :char(letter) { Key.char(letter.lower_ascii()) } else { typed }
  match mods {
    :plain => [small]
    :alt if not is_in_play => [:escape, small]
    _ if mods.has_alt => [:escape]
    else => []
  }
}

fn press(edit state: App, key: Key) {
  match state.phase {
    :briefing => match key {
      :left | :char('a' | 'h') => state.change_forecast(-1)
      :right | :char('d' | 'l') => state.change_forecast(1)
      :enter | :char(' ') => state.start()
      :char('q') => ui.quit()
      else => {}
    }

    // q does nothing here, since it's next to W and A, which are held down.
    :playing => match key {
      :char('p') | :escape => state.pause()
      else => give_order(edit state.night.hand, key)
    }

    :paused => match key {
      :char('p') | :enter | :escape => state.resume()
      :char('r') => state.start()
      :char('n') => state.brief_next_night()
      :char('g') => state.go_home()
      :char('q') => ui.quit()
      else => {}
    }

    // Nothing here answers a key that the player may still be hammering as the night ends.
    :report => match key {
      :char('r') => state.start()
      :char('n') | :enter => state.brief_next_night()
      :char('q') => ui.quit()
      else => {}
    }
  }
}

fn give_order(edit worker: Hand, key: Key) {
  match key {
    :left | :char('a' | 'h') => worker.run_toward(:west)
    :right | :char('d' | 'l') => worker.run_toward(:east)
    :down | :char('s' | 'j') => worker.work(:pay_out)
    :up | :char('w' | 'k') => worker.work(:take_in)
    :char(' ') => worker.work(:mend)
    :char('f') => worker.work(:shift_fender)

    // A boat's number sends the hand to her west line, and then from one of her lines to the other.
    :char(digit) if digit is '1'..='6' => {
      west = Mooring { berth: Berth.all[Int(digit) - Int('1')], side: :west }
      worker.run_to(
        if worker.destination() == west { Mooring { ..west, side: :east } } else { west }
      )
    }
    else => {}
  }
}
