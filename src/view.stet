// What the screen shows, and what each key does.
import extra/term_ui as ui
import extra/tui { Key, Style }
import ./board
import ./hand { Hand }
import ./night { Night }
import ./quay { Berth, Mooring }
import ./report
import ./scene
import ./status
import ./ticks

const key_summary = " ←→ run   1-6 boat   ↓ let out   ↑ take in   Space mend   q quit"

// This runs again after every key or timer, so the state changes only inside a handler.
pub fn show(edit game: Night) {
  if ui.every("tick", ticks.period) { game.step() }
  if ui.is_pressed(:char('q')) { ui.quit() }
  give_orders(edit game.hand)
  if game.is_over() { return show_morning(game) }
  status.show_weather(game)
  ui.canvas(height: :fixed(board.rows), (edit frame) => board.draw(edit frame, game))
  ui.canvas((edit frame) => scene.draw(edit frame, game))
  status.show_line(game)
  ui.label(key_summary, style: Style { dim: true })
}

fn show_morning(game: Night) {
  ui.canvas((edit frame) => scene.draw(edit frame, game))
  ui.panel("Damage report", () => report.show(game.ledger))
}

fn give_orders(edit worker: Hand) {
  if is_any_pressed([:left, :char('a'), :char('h')]) { worker.run_toward(:west) }
  if is_any_pressed([:right, :char('d'), :char('l')]) { worker.run_toward(:east) }
  if is_any_pressed([:down, :char('s'), :char('j')]) { worker.work(:pay_out) }
  if is_any_pressed([:up, :char('w'), :char('k')]) { worker.work(:take_in) }
  if ui.is_pressed(:char(' ')) { worker.work(:mend) }

  // A boat's number sends the hand to her west line, and then from one of her lines to the other.
  for index, digit in "123456".char_list() {
    if ui.is_pressed(:char(digit)) {
      west = Mooring { berth: Berth.all[index], side: :west }
      worker.run_to(
        if worker.destination() == west { Mooring { ..west, side: :east } } else { west }
      )
    }
  }
}

fn is_any_pressed(keys: [Key]) -> Bool { keys.any(key => ui.is_pressed(key)) }
