// When the night moves on, and when it waits.
import ../night { Night }
import ../weather { Forecast }
import ./player { Player, down, left, right }

test "the night moves on by twenty ticks a second" {
  var player = Player(1)
  player.draw_ticks(20)
  expect player.state.night.now == 20
}

test "a tick takes 50 ms, and those that a slow terminal misses aren't made up for" {
  var player = Player(1)
  for (delay, now) in [(49ms, 0), (1ms, 1), (10s, 2)] {
    player.session.advance(delay)
    _ = player.screen()
    expect player.state.night.now == now
  }
}

test "the tide waits while a forecast is chosen" {
  var player = Player(1, on: :briefing)
  player.press("{left}{right}{right}{right}")
  player.draw_ticks(5)
  player.press("\r")
  expect player.state.phase == :playing and player.state.night == Night(:gale, 1)
}

test "a pause stops the night and the hand" {
  var player = Player(1)
  player.press(each("p", "\x1b"))
  player.press("{down}{right}")
  player.draw_ticks(20)
  expect player.screen().contains("PAUSED") and player.state.night == Night(:calm, 1)
  player.press("p")
  player.draw_ticks(20)
  expect player.state.night.now == 20
}

test "Enter carries on from the moment of the pause, in any night" (seed: u32, forecast: Forecast) {
  var player = Player(seed, forecast)
  player.draw_ticks(10)
  var unpaused = copy player
  player.press("P")
  player.draw_ticks(40)
  player.press("\r")
  expect player.state == unpaused.state
  expect player.draw_tick().runs() == unpaused.draw_tick().runs() and player.state.night.now == 11
}

test "the night waits while the window is too small to show every line" {
  var player = Player(1)
  player.session.resize(each((79, 24), (80, 21)))
  _ = player.screen()  // The event loop redraws at a resize.
  player.draw_ticks(20)
  expect player.screen().contains("at least 80 by 22") and player.state.night.now == 0
}
