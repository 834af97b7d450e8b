// The player that this folder's tests share, who presses keys and looks at the screen. A Session
// runs the view with no terminal.
//
// Time passes in two ways. A `draw_` method runs the view's own timer and draws every tick, as a
// terminal would. A `skip_` method plays its ticks with nothing drawn, which is far quicker.
import extra/term_ui as ui
import extra/tui { Frame }
import ../app { App }
import ../night { Night }
import ../view
import ../weather { Forecast }

pub const up = "\x1b[A"
pub const down = "\x1b[B"
pub const right = "\x1b[C"
pub const left = "\x1b[D"

// Not `ticks.period`, since these tests would then keep pace with a clock that ran fast.
const twentieth = 50ms

// For drawn runs of keys.
pub const order_keys: List<Char> = "adswf 123456".char_list()
pub type OrderIndex = Int where 0 <= it < 12
pub type TicksBetweenKeys = Int where 0 <= it <= 4

// Every width from 80 to 250, and every height from 22 to 80.
pub fn window_sizes() -> List<(Int, Int)> {
  widths = List.filled_by(171, extra => (80 + extra, 22))
  heights = List.filled_by(59, extra => (80, 22 + extra))
  widths + heights + [(250, 80)]
}

pub type Screen = briefing | playing | paused | morning | gone_home | too_small

pub data Player { state: App, session: ui.Session }

// A player in the smallest window, who has gone straight to this screen of this night.
pub fn Player.new(seed: u32, forecast: Forecast = :calm, on: Screen = :playing) -> Player {
  var player = Player { state: App(seed), session: ui.Session.new((80, 22)) }
  _ = player.frame()
  player.press(right.repeat(Int(forecast)))
  if on is not :briefing { player.press("\r") }
  match on {
    :briefing | :playing => {}
    :paused => player.press("\x1b")
    :morning => player.skip_to_report()
    :gone_home => player.press("pg")
    :too_small => player.session.resize((79, 22))
  }

  _ = player.frame()
  player
}

pub fn Player.frame(edit self) -> Frame {
  @session.render((edit provider) => with ui.View = edit provider {
    view.show(edit @state, is_terminal_behind: false)
  })
}

pub fn Player.screen(edit self) -> Text { @frame().text() }

pub fn Player.press(edit self, keys: Str) {
  @session.send_keys(keys)
  _ = @frame()
}

pub fn Player.draw_tick(edit self) -> Frame {
  @session.advance(twentieth)
  @frame()
}

pub fn Player.draw_ticks(edit self, count: Int) {
  for _ in 0..count { _ = @draw_tick() }
}

// The night has to be in play until then.
pub fn Player.draw_until(edit self, is_there: fn(Night) -> Bool) {
  while not is_there(@state.night) {
    expect @state.phase == :playing
    _ = @draw_tick()
  }
}

// Waits until the hand has carried out all of its orders.
pub fn Player.draw_until_standing(edit self) {
  @draw_until(game => game.hand.activity() is :standing)
}

pub fn Player.skip_ticks(edit self, count: Int) {
  for _ in 0..count { @state.tick() }
}

// The night has to be in play until then.
pub fn Player.skip_until(edit self, is_there: fn(Night) -> Bool) {
  while not is_there(@state.night) {
    expect @state.phase == :playing
    @state.tick()
  }
}

// Goes on to one of the twelve ticks of a minute, such as "02:15".
pub fn Player.skip_to(edit self, clock: Str, tick: Int = 0) {
  @skip_until(game => weather.clock(game.now) == clock)
  @skip_ticks(tick)
}

pub fn Player.skip_to_report(edit self) {
  while @state.phase is :playing { @state.tick() }
}

// Whether the screen says that the hand carries this many fenders.
pub fn Player.carries(edit self, count: Int) -> Bool { @screen().contains(" Fenders {count}\n") }

// What the ledger has for each boat, from west to east, whatever the screen says.
pub fn Player.bills(self) -> List<Int> { @state.night.ledger.boats.map(harm => harm.cost()) }

pub data Report {
  title: Text,
  // Each boat's two rows, from west to east: what was done to her, and what her owner says.
  entries: List<Text>,
  remarks: List<Text>,
  verdict: Text,
  total: Int,
  // The lines on knocks and fenders, below the total.
  footnotes: List<Text>,
}

pub fn Report.bills(self) -> List<Int> { @entries.map(entry => last_sum_in(entry)) }

// The report is a panel with its title in the top border. It holds two rows for each of six boats,
// a rule, a row with the verdict and the total, and any footnotes. The row of keys is below it.
pub fn Player.report(edit self) -> Report {
  screen = @screen()
  expect not screen.contains("…")
  rows = screen.lines().map(row => Text(row.replace("│", "").replace("─", "").trim()))
  top = rows.find_where(row => row.contains("Damage report")) else panic("there's no report")
  panel = rows[top..rows.size - 1]
  (border, inside) = (panel[0], panel[1..panel.size - 1])
  (boats, summary) = (inside[..2 * 6], inside[2 * 6 + 1..])
  (verdict, some(_)) = summary[0].cut_text("Total £") else panic("there's no total")

  // A space parts the title from each of the border's corners.
  [some(first), some(last)] = [border.find(' '), border.find_last(' ')] else panic("it's cut off")
  Report {
    title: border[first + 1..last],
    entries: List.filled_by(6, index => boats[2 * index]),
    remarks: List.filled_by(6, index => boats[2 * index + 1]),
    verdict: verdict.trim(),
    total: last_sum_in(summary[0]),
    footnotes: copy summary[1..],
  }
}

// The sum that ends a row, such as " £1,970".
pub fn last_sum_in(row: Str) -> Int {
  digits = row.split_text("£").last() else panic("a row has at least one part")
  sum = digits.replace(",", "").to_int() else panic("{row} doesn't end in a sum")
  expect row.ends_with(" £{sum.with_commas()}")
  sum
}
