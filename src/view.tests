// A Session runs the view with no terminal.

const up = "\x1b[A"
const down = "\x1b[B"
const right = "\x1b[C"
const left = "\x1b[D"

type Player { game: Night, session: ui.Session }

fn Player.new() -> Player {
  var player = Player { game: Night(:calm, 1), session: ui.Session.new((80, 24)) }
  _ = player.screen()
  player
}

fn Player.screen(edit self) -> Text {
  @session.render((edit provider) => with ui.View = edit provider { show(edit @game) }).text()
}

fn Player.press(edit self, keys: Str) {
  @session.send_keys(keys)
  _ = @screen()
}

fn Player.wait(edit self, count: Int) {
  for _ in 0..count {
    @session.advance(ticks.period)
    _ = @screen()
  }
}

test "the night moves on by twenty ticks a second" {
  var player = Player()
  player.wait(20)
  expect player.game.now == 20
}

test "the arrows, WASD and HJKL run and work the lines" {
  (west, east, out, back) =
    each((left, right, down, up), ("a", "d", "s", "w"), ("h", "l", "j", "k"))
  mooring = Mooring { berth: :osprey, side: :east }
  var player = Player()
  before = player.game.harbor.line(mooring).paid_out
  player.press("{east}{out}{out}{back}{west}")
  player.wait(40)
  expect player.game.harbor.line(mooring).paid_out == before + 300
  expect player.game.hand.at == Mooring { berth: :osprey, side: :west }
}

test "a boat's number goes to each of her lines in turn" {
  var player = Player()
  for side in [quay.Side.west, :east, :west] {
    player.press("6")
    expect player.game.hand.destination() == Mooring { berth: :gin_fizz, side }
  }
}

test "morning brings the report" {
  var player = Player()
  while not player.game.is_over() { player.game.step() }
  screen = player.screen()
  expect screen.contains("Damage report") and Berth.all.all(berth => screen.contains(berth.owner))
}
