// What the screen shows, and what each key does.
import extra/term_ui as ui
import ./night { Night }
import ./scene
import ./ticks

// This runs again after every key or timer, so the state changes only inside a handler.
pub fn show(edit game: Night) {
  if ui.every("tick", ticks.period) { game.step() }
  if ui.is_pressed(:char('q'), help: "quit") { ui.quit() }
  ui.canvas((edit frame) => scene.draw(edit frame, game))
  ui.key_help()
}
