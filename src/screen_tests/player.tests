// The player that this folder's tests share, who presses keys and looks at the screen. A Session
// runs the view with no terminal.
import extra/term_ui as ui
import extra/tui { Frame }
import ../app { App }
import ../view
import ../weather { Forecast }

pub const up = "\x1b[A"
pub const down = "\x1b[B"
pub const right = "\x1b[C"
pub const left = "\x1b[D"

pub type Screen = briefing | playing | paused | morning | gone_home | too_small

pub data Player { state: App, session: ui.Session }

// A player in the smallest window, who has gone straight to this screen of this night.
pub fn Player.new(seed: u32, forecast: Forecast = :calm, on: Screen = :playing) -> Player {
  var player = Player { state: App(seed), session: ui.Session.new((80, 22)) }
  _ = player.frame()
  player.press(right.repeat(Int(forecast)))
  if on is not :briefing { player.press("\r") }
  match on {
    :briefing | :playing => {}
    :paused => player.press("\x1b")
    :morning => while player.state.phase is :playing { player.state.tick() }
    :gone_home => player.press("pg")
    :too_small => player.session.resize((79, 22))
  }

  _ = player.frame()
  player
}

pub fn Player.frame(edit self) -> Frame {
  @session.render((edit provider) => with ui.View = edit provider { view.show(edit @state) })
}

pub fn Player.screen(edit self) -> Text { @frame().text() }

pub fn Player.press(edit self, keys: Str) {
  @session.send_keys(keys)
  _ = @frame()
}
