// What each screen shows.
import extra/term_ui as ui
import extra/tui { Style }
import ./app { App }
import ./board
import ./keys
import ./night { Night }
import ./palette
import ./report
import ./scene
import ./status
import ./ticks
import ./weather { Forecast }

const min_columns = 80
const min_rows = 22

const briefing = """
  The year's biggest tide is going out, and you're the only hand on the quay.

  Tight lines hang a boat from the wall, and jam if they're left straining.
  Loose ones let the wind and the ferries swing her into her neighbors.
  Under each boat's name you'll see the meters that her two lines have to
  spare. Keep them green until morning, and no longer than they need to be.

  You carry three fenders. F hangs one in the gap at your post, or takes it
  back. Each soaks up two knocks and then bursts. Rubbing wears it out too.
  """

// The briefing's panel has no room for F's name beside these, so it explains F in its text.
const line_keys = "←→ run  1-6 go to a boat  ↓ let out  ↑ take in  Space mend"

// This runs again after every key or timer, so the state changes only inside a handler.
pub fn show(edit state: App, is_terminal_behind: Bool) {
  ui.with_size((columns, rows) => {
    // The night waits, since a line could otherwise jam without its strain being seen.
    if columns < min_columns or rows < min_rows {
      ui.text(
        "The tide will wait. Make the window at least {min_columns} by {min_rows}, or press q to quit."
      )
      keys.handle_only_quit()
      return
    }

    keys.handle(edit state)
    match state.phase {
      :briefing => show_briefing(state)
      :playing => show_playing(edit state, is_terminal_behind)
      :paused => show_paused(state)
      :report => show_report(state)
    }
  })
}

fn show_briefing(state: App) {
  ui.canvas((edit frame) => scene.draw(edit frame, state.night))
  ui.panel("Lines on a Falling Tide", () => ui.column(gap: 1, padding: (1, 0), () => {
    ui.text(briefing)
    ui.label("{line_keys}  p pause", style: Style { color: palette.caution.color() })
    ui.row(gap: 1, () => {
      ui.label("Forecast for night {state.seed}:")
      for forecast in Forecast.all {
        is_chosen = forecast == state.forecast()
        ui.label(" {forecast.title} ", style: Style { reverse: is_chosen, bold: is_chosen })
      }
    })
  }))

  show_keys("←→ choose a forecast   Enter begin   q quit")
}

fn show_playing(edit state: App, is_terminal_behind: Bool) {
  // No tick is played until the terminal has taken the last one's frame, so none goes unseen.
  if ui.every("tick", ticks.period) and not is_terminal_behind { state.tick() }

  show_night(state.night)
  show_keys("{line_keys}  f fender  p pause")
}

fn show_paused(state: App) {
  show_night(state.night)
  ui.label(
    " PAUSED   p carry on   r start again   n another night   g go home   q quit",
    style: Style { reverse: true },
  )
}

fn show_report(state: App) {
  ui.canvas((edit frame) => scene.draw(edit frame, state.night))
  ending = state.night.ending()
  var title = "Damage report for night {state.seed} ({state.forecast().title})"
  if ending is :went_home { title.add(", left at {weather.clock(state.night.now)}") }
  ui.panel(title, () => ui.column(padding: (1, 0), () => {
    report.show(state.night.ledger, ending)
  }))

  show_keys("r this night again   n another night   q quit")
}

fn show_night(game: Night) {
  status.show_weather(game)
  ui.canvas(height: :fixed(board.rows), (edit frame) => board.draw(edit frame, game))
  ui.canvas((edit frame) => scene.draw(edit frame, game))
  status.show_line(game)
}

fn show_keys(help: Str) { ui.label(" {help}", style: Style { dim: true }) }
