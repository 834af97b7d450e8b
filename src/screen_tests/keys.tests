// What each key does on each screen, in capitals and with Alt too.
import ../app
import ../night { Night }
import ../quay { Berth, Mooring }
import ../rope
import ./player { Player, Screen, TicksBetweenKeys, down, left, right, up }

test "the arrows, WASD and HJKL run and work the lines" {
  (west, east, out, back) =
    each((left, right, down, up), ("a", "d", "s", "w"), ("h", "l", "j", "k"))
  mooring = Mooring { berth: :osprey, side: :east }
  var player = Player(1)
  before = player.state.night.harbor.line(mooring).paid_out
  player.press("{east}{out}{out}{back}{west}")
  player.draw_ticks(40)
  expect player.state.night.harbor.line(mooring).paid_out == before + 300
  expect player.state.night.hand.at == Mooring { berth: :osprey, side: :west }
}

test "a boat's number goes to each of her lines in turn" {
  berth = each(Berth.all)
  var player = Player(1)
  player.press(right)  // The hand starts at a west line, from which that boat's number goes east.
  for side in [quay.Side.west, :east, :west] {
    player.press("{Int(berth) + 1}")
    expect player.state.night.hand.destination() == Mooring { berth, side }
  }
}

test "Space frees a jam in a second and a half, and knots a parted line in three" {
  (condition, taken) = each((rope.Condition.jammed, 30), (rope.Condition.parted, 60))
  mooring = Mooring { berth: :osprey, side: :west }
  var player = Player(1)
  player.skip_until(game => game.harbor.line(mooring).condition == condition)
  player.press(" ")
  player.draw_ticks(taken - 1)
  expect player.state.night.harbor.line(mooring).condition == condition
  player.draw_ticks(1)
  expect player.state.night.harbor.line(mooring).condition == :running
}

test "it takes a pause and then q to leave in the middle of a night" {
  var player = Player(1)
  player.press("qqp")
  expect player.state.phase == :paused and not player.session.has_quit()
  player.press("q")
  expect player.session.has_quit()
}

test "in a pause, r starts the night again and n offers the next" {
  (key, phase, seed) = each(("r", app.Phase.playing, 1), ("n", app.Phase.briefing, 2))
  var player = Player(1)
  player.draw_ticks(20)
  player.press("p{key}")
  expect player.state.phase == phase and player.state.night == Night(:calm, seed)
}

test "Space begins a night, and night 0 follows the last one with the same forecast" {
  var player = Player(4_294_967_295, on: :briefing)
  player.press("{right}{right} ")
  expect player.state.phase == :playing and player.state.night == Night(:gale, 4_294_967_295)
  player.press("PN")
  expect player.screen().contains("Forecast for night 0:")
  chosen = player.frame().runs().flat_map(row => row.filter(run => run.style.reverse))
  expect chosen.map(run => run.text) == [" Gale warning "]
}

test "q quits from the report, and from a window that's too small" {
  var reading = Player(1, on: :morning), cramped = Player(1, on: :too_small)
  reading.press("q")
  cramped.press("q")
  expect reading.session.has_quit() and cramped.session.has_quit()
}

type KeyIndex = Int where 0 <= it < 17

test "no keys make the game panic, or lose any rope" (presses: List<KeyIndex>) {
  keys = "adswf 123456pqrn\r".char_list()
  var player = Player(1)
  for index in presses.first_items(30) {
    player.press("{keys[index]}")
    player.draw_ticks(1)
    expect player.state.night.harbor.lines.all(line => line.paid_out + line.coil == 14_000)
  }
}

test "capital S and W work a line, and capital D runs to the next" {
  var player = Player(7)
  for (key, shown) in [
    ("", "out  2.7 m"),
    ("S", "out  3.0 m"),
    ("W", "out  2.7 m"),
    ("D", "Osprey's east line"),
  ] {
    player.press(key)
    player.draw_ticks(15)
    expect player.screen().contains(shown)
  }

  expect player.state.night.hand.at == Mooring { berth: :osprey, side: :east }
}

test "capitals choose a forecast, pause and start again" {
  var player = Player(1, on: :briefing)
  player.press("D")
  expect player.state.forecast().title == "Fresh breeze"
  player.press("\r")
  player.draw_ticks(20)
  player.press("P")
  expect player.state.phase == :paused
  player.press("R")
  expect player.state.phase == :playing and player.state.night == Night(:fresh, 1)
}

test "capital Q quits from a pause, the briefing or a small window" {
  var playing = Player(1), briefed = Player(1, on: :briefing), cramped = Player(1, on: :too_small)
  playing.press("QP")
  expect playing.state.phase == :paused and not playing.session.has_quit()
  playing.press("Q")
  briefed.press("Q")
  cramped.press("Q")
  expect playing.session.has_quit() and briefed.session.has_quit() and cramped.session.has_quit()
}

// Types these keys for one player as they are, and for the other with Caps Lock on.
fn expect_same_with_caps_lock(edit small: Player, edit capital: Player, keys: Str) {
  small.press(keys)
  capital.press(keys.upper_ascii())
  expect capital.state == small.state and capital.session.has_quit() == small.session.has_quit()
  expect capital.screen() == small.screen()
}

// The letters that do something on each screen.
table letters_of(screen: Screen) -> Str {
  :briefing              => "adhlq"
  :playing               => "adfhjklpsw"
  :paused                => "gnpqr"
  :morning or :gone_home => "nqr"
  :too_small             => "q"
}

test "on every screen, each capital does what its small letter does, and the rest do nothing" {
  screen = each(Screen.all)
  before = Player(1, :fresh, on: screen)  // The middle forecast has another on each side.
  for letter in "abcdefghijklmnopqrstuvwxyz".char_list() {
    var small = copy before, capital = copy before
    expect_same_with_caps_lock(edit small, edit capital, "{letter}")
    has_acted = capital.state != before.state or capital.session.has_quit()
    expect has_acted == letters_of(screen).contains("{letter}")
  }
}

type TypedIndex = Int where 0 <= it < 35

test "a night goes the same with Caps Lock on, whatever is typed" (
  screen: Screen,
  presses: List<(TypedIndex, TicksBetweenKeys)>,
) {
  keys = "abcdefghijklmnopqrstuvwxyz123456 \r\x1b".char_list()
  var small = Player(1, :fresh, on: screen), capital = copy small
  for (index, delay) in presses.first_items(30) {
    expect_same_with_caps_lock(edit small, edit capital, "{keys[index]}")
    small.draw_ticks(delay)
    capital.draw_ticks(delay)
    expect capital.state == small.state
  }
}

test "Esc with a key right behind it only pauses in play, and is two keys on every other screen" {
  screen = each(Screen.all)
  before = Player(1, :fresh, on: screen)
  for key in "adfgnpqrsNQ1 \r".char_list().map(char => "{char}") + [left, down, "\x01"] {
    var together = copy before, apart = copy before
    together.press("\x1b{key}")
    apart.press("\x1b")
    if screen is not :playing { apart.press(key) }
    expect together.state == apart.state and together.session.has_quit() == apart.session.has_quit()
  }
}
