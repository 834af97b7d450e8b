// The words around the picture: the tide above it, and the hand's line and some advice below.
import ./player { Player, down }

// The row for the line and the row of advice are the last two above the row of keys.
fn Player.line_row(edit self) -> Text { @screen().lines()[19].trim() }

fn Player.advice(edit self) -> Text { @screen().lines()[20].trim_suffix("Fenders 3").trim() }

test "the advice says when the tide is using a line up, and then when it's straining" {
  var player = Player(6)
  player.skip_to("23:10")
  expect player.advice() == "The tide is using this line up. Let some out with ↓."
  player.skip_to("23:55")
  expect player.advice() == "It's straining! Let it out with ↓ before it jams."
}

fn at_wrens_west_line() -> Player {
  var player = Player(6)
  player.press("5")
  expect player.line_row().starts_with("Wren's west line, to Provider")
  player
}

test "the advice tells of a loose line, of news from elsewhere, and of a boat that's dragged" {
  var player = at_wrens_west_line()
  for (clock, advice) in [
    ("23:30", "She has room to swing into something. Take some in with ↑."),
    ("23:59", "Osprey's east line has jammed."),
    ("00:33", "Crack! Osprey's east line has parted."),
    ("00:44", "She's being dragged against it. Look at her other line too."),
  ] {
    player.skip_to(clock)
    expect player.advice() == advice
  }
}

test "a knock is news as soon as the hulls meet" {
  var player = at_wrens_west_line()
  player.skip_until(game => game.ledger.of(:pip).knocks > 0)
  expect player.screen().starts_with(" 00:35")
  expect player.advice() == "Crunch! Osprey takes a knock."
}

test "the tide has more arrows the faster it falls, and none toward low water" {
  var player = Player(6)
  for (clock, arrows) in [("23:30", 2), ("01:00", 3), ("03:00", 2), ("04:30", 1), ("05:15", 0)] {
    player.skip_to(clock)
    expect player.screen().lines()[0].count("↓") == arrows
  }
}

test "README.md's example runs as shown, even for a player who's a little slow" {
  var player = Player(6)
  expect player.line_row().contains("out  2.4 m")
  for keys in [down, down, "P"] {
    player.draw_ticks(if keys == "P" { each(20, 60) } else { each(0, 5, 40) })
    player.press(keys)
  }

  expect player.screen().lines()[19..] == [
    " Osprey's west line, to the wall           out  3.0 m   coil 11.0 m       slack",
    " This one will do for now.                                            Fenders 3",
    " PAUSED   p carry on   r start again   n another night   g go home   q quit",
  ]
}
