// When a boat's name in the strip is lit or marked.
import extra/tui { Style }
import ../quay { Berth }
import ../strip { alarms_on, lit_names_on }
import ../weather { Forecast }
import ./alarms { alarms_due }
import ./player { Player, window_sizes }

const red = Style { color: :rgb(0xff, 0x50, 0x40), bold: true, reverse: true }
const yellow = Style { color: :rgb(0xff, 0xd8, 0x30), bold: true, reverse: true }

test "boats that rub are marked and yellow, and cost what they always did" {
  var player = Player(2)
  player.skip_to("01:40")
  expect lit_names_on(player.frame()) == [("~5 Wren~", yellow), ("~6 Gin Fizz~", yellow)]
  expect player.screen().lines()[1]
    == "  1 Marigold │   2 Pip    │  3 Osprey  │ 4 Provider │  ~5 Wren~  │~6 Gin Fizz~"
  player.skip_to("02:15")
  expect lit_names_on(player.frame()) == [
    ("~3 Osprey~", yellow),
    ("~4 Provider~", yellow),
    ("~5 Wren~", yellow),
    ("~6 Gin Fizz~", yellow),
  ]
  player.skip_to("02:30")
  expect player.screen().contains("Damage £1,419")
}

test "a boat that rubs after a knock is red, and keeps her marks" {
  var player = Player(2)
  player.skip_to("01:34")
  expect lit_names_on(player.frame()) == [("~5 Wren~", yellow), ("~6 Gin Fizz~", red)]
}

test "a boat that rubs as she hangs is red, and keeps her marks" {
  var player = Player(7)
  player.skip_to("01:20")
  expect lit_names_on(player.frame())
    == [("~2 Pip~", red), ("~3 Osprey~", yellow), ("~5 Wren~", red), ("~6 Gin Fizz~", yellow)]
}

test "a rub of a single tick is shown, and then goes" {
  var player = Player(2)
  player.skip_to("05:01")
  before = player.state.night.ledger
  player.skip_to("05:02")
  for berth in [Berth.pip, :osprey] {
    expect player.state.night.ledger.of(berth).rubbed_ticks == before.of(berth).rubbed_ticks + 1
  }

  expect lit_names_on(player.frame()) == [("~2 Pip~", yellow), ("~3 Osprey~", yellow)]
  player.skip_to("05:04")
  expect lit_names_on(player.frame()) == []
}

test "a pause holds the marks, and the next night begins without them" {
  var player = Player(2)
  player.skip_to("01:40")
  player.press("p")
  player.draw_ticks(100)
  expect lit_names_on(player.frame()) == [("~5 Wren~", yellow), ("~6 Gin Fizz~", yellow)]
  player.press(each("r", "R", "n\r"))
  expect player.state.phase == :playing and lit_names_on(player.frame()) == []
}

test "every night begins with no name lit" (seed: u32, forecast: Forecast) {
  var player = Player(seed, forecast)
  expect lit_names_on(player.frame()) == []
}

// Plays a night up to its last tick, by typing these keys over and over. In each tick it checks the
// strip against the bills, and it returns how many times a bill went up.
fn audit_names(forecast: Forecast, seed: u32, keys: [Char]) -> Int {
  var player = Player(seed, forecast), typed = 0, charges = 0

  // The last tick in which each name is due to be marked, or red for a knock.
  var marked_until = [0; 6], knocked_until = [0; 6]
  while player.state.night.now < weather.night_ticks - 1 {
    if player.state.night.hand.activity() is :standing and not keys.is_empty() {
      player.session.send_keys("{keys[typed % keys.size]}")
      typed += 1
    }

    before = player.state.night.ledger
    frame = player.draw_tick()
    (game, lit, alarms) = (player.state.night, lit_names_on(frame), alarms_on(frame))
    var due = List<(Text, Style)>()
    for index, berth in Berth.all {
      (was, now) = (before.of(berth), game.ledger.of(berth))
      if now.cost() > was.cost() {
        expect lit.any(((text, _)) => text.contains(berth.boat))
          or alarms[2 * index..2 * index + 2].has("BROKE")
        charges += 1
      }

      if now.rubbed_ticks > was.rubbed_ticks { marked_until[index] = game.now + 20 }
      if now.knocks > was.knocks { knocked_until[index] = game.now + 58 }
      is_marked = game.now <= marked_until[index]
      is_red = game.now <= knocked_until[index] or now.hung_ticks > was.hung_ticks
      mark = if is_marked { "~" } else { "" }
      if is_red or is_marked {
        due.push(("{mark}{index + 1} {berth.boat}{mark}", if is_red { red } else { yellow }))
      }
    }

    expect lit == due
  }

  charges
}

test "all night, each name is lit and marked just when it's due, and no bill goes up unseen" {
  set_time_limit(120s)
  (forecast, seed, keys) =
    each((Forecast.calm, u32(2), ""), (Forecast.gale, u32(1), "1sss 1sss 3ss 4w 6sss 6sss "))
  expect audit_names(forecast, seed, keys.char_list()) > 100
}

test "the marks fit every width to 250 and every height to 80, and move or cover nothing" {
  set_time_limit(120s)
  berth = each(Berth.all)
  var rubbing = Player(2), clear = Player(2)
  rubbing.skip_until(game => game.ledger.of(berth).rubbed_ticks > 0)

  for size in window_sizes() {
    rubbing.session.resize(size)
    clear.session.resize(size)
    frame = rubbing.frame()
    screen = frame.text()
    names = screen.lines()[1]
    expect names.contains("~{Int(berth) + 1} {berth.boat}~")
    expect names.replace("~", " ").trim_end() == clear.screen().lines()[1]
    expect alarms_on(frame) == alarms_due(rubbing.state.night)
      and not screen.lines()[2].contains("~")
  }
}
