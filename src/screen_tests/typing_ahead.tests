// Which keys are kept when they're typed ahead or held down.
import ../quay { Mooring }
import ./player { Player, down, left, right, up }

// Holds a key down for this many ticks, at 30 repeats a second.
fn Player.draw_holding(edit self, key: Str, count: Int) {
  for tick in 0..count {
    @press(key.repeat(2 - tick % 2))
    @draw_ticks(1)
  }
}

test "a ↓ that's held while the hand is busy lets out three presses' worth" {
  (first, line, before, after) = each(
    ("f", "Osprey's west line", "out  2.4 m", "out  3.3 m"),
    ("6", "Gin Fizz's west line", "out  2.6 m", "out  3.5 m"),
  )

  var player = Player(6)
  player.press(first)
  expect player.screen().contains(line) and player.screen().contains(before)
  player.draw_holding(down, 10)
  player.draw_until_standing()
  expect player.screen().contains(line) and player.screen().contains(after)
}

test "a ↑ that's held while the hand is busy takes in three presses' worth" {
  var player = Player(6)
  for _ in 0..10 {
    player.press(down)
    player.draw_until_standing()
  }

  expect player.screen().contains("out  5.4 m")
  player.press("f")
  player.draw_holding(up, 10)
  player.draw_until_standing()
  expect player.screen().contains("out  4.5 m")
}

test "three ↓ together with the hand standing let out two presses' worth" {
  var player = Player(6)
  player.press(down.repeat(3))
  player.draw_until_standing()
  expect player.screen().contains("out  3.0 m")
}

test "a ↓ is kept as the twelfth order, and dropped as the thirteenth" {
  (spaces, after) = each((10, "out  2.7 m"), (11, "out  2.4 m"))
  var player = Player(6)
  expect player.screen().contains("Osprey's west line") and player.screen().contains("out  2.4 m")
  player.press("F{" ".repeat(spaces)}{down}")
  player.draw_until_standing()
  expect player.screen().contains("Osprey's west line") and player.screen().contains(after)
}

test "an arrow after a far boat's number is kept, so the right line is let out" {
  var player = Player(6)
  player.press("6{right}{down}")
  player.draw_until_standing()
  expect player.screen().contains("Gin Fizz's east line") and player.screen().contains("out  2.9 m")
  player.press(left)
  player.draw_until_standing()
  expect player.screen().contains("Gin Fizz's west line") and player.screen().contains("out  2.6 m")
}

test "three arrows together run three posts, and so do four" {
  var player = Player(6)
  player.press(right.repeat(each(3, 4)))
  player.draw_until_standing()
  expect player.state.night.hand.at == Mooring { berth: :provider, side: :east }
}
