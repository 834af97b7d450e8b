// Hanging fenders and taking them back, how they're shown, and what they save.
import extra/tui { Style }
import ../hand { Hand }
import ../quay { Berth }
import ../strip { gap_marks_on, lit_names_on }
import ../weather
import ./player { Player, window_sizes }

fn Player.gap_marks(edit self) -> Text { gap_marks_on(@frame()) }

// Presses nothing until morning, and returns each change of the gaps' marks with its time.
fn Player.skip_noting_marks(edit self) -> List<Text> {
  var changes = List<Text>(), shown = @gap_marks()
  while @state.phase is :playing {
    before = @state.night.fenders
    @skip_ticks(1)
    if @state.night.fenders != before and @gap_marks() != shown {
      shown = @gap_marks()
      changes.push("{weather.clock(@state.night.now)} {shown}")
    }
  }

  changes
}

test "F hangs a fender a second later, even as a capital or a double tap" {
  (first, second) = each(("f", ""), ("F", ""), ("ff", ""), ("f", "f"))
  var player = Player(6)
  player.press(first)
  player.draw_ticks(9)
  player.press(second)
  player.draw_ticks(10)
  expect player.gap_marks() == "│││││" and player.carries(3)
  for _ in 0..30 {
    player.draw_ticks(1)
    expect player.gap_marks() == "│●│││" and player.carries(2)
  }
}

test "the posts on both sides of a gap serve the same one" {
  var player = Player(6)
  for keys in ["f", "22f"] {
    player.press(keys)
    player.draw_until_standing()
  }

  expect player.gap_marks() == "│││││" and player.carries(3)
}

test "with no fender to hang, F takes no tick from the next order" {
  var asked = Player(7, :gale)
  asked.press("f55f66f")
  asked.draw_until_standing()
  expect asked.gap_marks() == "│●││●●" and asked.carries(0)
  var unasked = copy asked
  asked.press("1fs")
  asked.draw_until_standing()
  unasked.press("1s")
  unasked.draw_until_standing()
  expect asked.state.night.now == unasked.state.night.now
  expect asked.state.night.harbor == unasked.state.night.harbor
  expect asked.gap_marks() == "│●││●●" and asked.carries(0)
}

test "every night, new or started again, begins with three fenders in hand" {
  var player = Player(7, :gale)
  player.press("f55f66f")
  player.draw_until_standing()
  player.press("p")
  expect player.gap_marks() == "│●││●●" and player.carries(0)
  player.press(each("r", "n\r"))
  expect player.gap_marks() == "│││││" and player.carries(3)
}

test "a knock that a fender takes lights no name and raises no bill, and the third is paid for" {
  var player = Player(6), bare = Player(6)
  player.press("f")
  for (clock, marks, is_paid) in [
    ("00:35", "│○│││", false),
    ("00:38", "│││││", false),
    ("00:43", "│││││", true),
  ] {
    var before = copy player
    knocks = bare.state.night.ledger.of(:pip).knocks
    while bare.state.night.ledger.of(:pip).knocks == knocks {
      before = copy player
      bare.skip_ticks(1)
      player.skip_ticks(1)
    }

    expect player.screen().starts_with(" {clock}") and player.gap_marks() == marks
    for berth in [Berth.pip, :osprey] {
      (was, now) = (before.state.night.ledger.of(berth), player.state.night.ledger.of(berth))
      expect (now.cost() > was.cost()) == is_paid and (now.knocks > was.knocks) == is_paid
      expect lit_names_on(player.frame()).any(((name, _)) => name.contains(berth.boat)) == is_paid
    }
  }
}

test "one fender takes £62 off night 6, even after a double tap" {
  var player = Player(6), bare = Player(6)
  player.press(each("f", "F", "ff"))
  expect player.skip_noting_marks() == ["23:01 │●│││", "00:35 │○│││", "00:38 │││││"]
  expect player.bills()[1..3] == [429, 381] and player.report().total == 1908
  expect player.report().footnotes == [
    "Fenders took 2 knocks and saved £62.",
    "Most paid for knocks: between Pip and Osprey, £100.",
  ]
  expect bare.skip_noting_marks() == [] and bare.report().total == 1970
}

test "a fender that bursts while it's being taken back ends that job, and no other is hung" {
  var player = Player(6)
  player.press("f")
  player.skip_to("00:38")
  player.press("f")
  while player.gap_marks() == "│○│││" { player.draw_ticks(1) }
  expect player.state.night.hand.activity() == :standing
  expect player.gap_marks() == "│││││" and player.carries(2)
  expect player.skip_noting_marks() == [] and player.report().total == 1908
}

test "rubbing alone wears a fender and bursts it, and saves nothing" {
  var player = Player(2), bare = Player(2)
  player.press("f")
  expect player.skip_noting_marks() == ["23:01 │●│││", "03:00 │○│││", "03:04 │││││"]
  expect bare.skip_noting_marks() == [] and player.bills() == bare.bills()
  expect player.report().total == 2549 and not player.screen().contains("Fenders took")
}

test "rubbing bursts a fender that a knock has worn" {
  var player = Player(3), bare = Player(3)
  player.press("22f")
  player.draw_until_standing()
  expect player.skip_noting_marks() == ["00:46 │○│││", "00:50 │││││"]
  expect player.report().total == 1344
  expect player.report().footnotes == [
    "Fenders took 1 knock and saved £50.",
    "Most paid for knocks: between Marigold and Pip, £16.",
  ]
  expect bare.skip_noting_marks() == [] and bare.report().total == 1394
  expect bare.report().footnotes == ["Most paid for knocks: between Pip and Osprey, £66."]
}

test "three fenders that are typed ahead each wear by their own gap" {
  var player = Player(7, :gale)
  player.press("f55f66f")
  player.draw_until_standing()
  expect player.skip_noting_marks()
    == ["00:54 │●││○●", "00:58 │●│││●", "02:44 │○│││●", "03:22 │○│││○", "03:31 │○│││"]
  expect player.bills() == [328, 281, 504, 645, 742, 597]
  expect player.report().footnotes == [
    "Fenders took 4 knocks and saved £127.",
    "Most paid for knocks: between Wren and Gin Fizz, £330.",
  ]
}

test "a worn fender that's taken back stays worn, and is the last to be hung again" {
  var player = Player(7, :gale)
  player.press("f")
  player.skip_to("03:00")
  expect player.gap_marks() == "│○│││"
  for (keys, marks, carried) in [
    ("f", "│││││", 3),
    ("f", "│●│││", 2),
    ("1f", "●│●│││", 1),
    ("4f", "●│●○││", 0),
  ] {
    player.press(keys)
    player.draw_until_standing()
    expect player.gap_marks() == marks and player.carries(carried)
  }
}

test "a fender in any gap fits every size of window, and moves or covers nothing but a divider" {
  set_time_limit(120s)
  gap = each(quay.gaps)
  neighbor = Berth.all[min(gap, 5)]
  var player = Player(2)
  player.skip_until(game => game.ledger.of(neighbor).rubbed_ticks > 0)
  var bare = copy player
  player.state.night.hand = Hand(quay.moorings[min(2 * gap, 11)])
  bare.state.night.hand = player.state.night.hand
  player.press("f")
  player.draw_ticks(20)
  bare.draw_ticks(20)

  for (columns, rows) in window_sizes() {
    player.session.resize((columns, rows))
    bare.session.resize((columns, rows))
    (frame, plain) = (player.frame(), bare.screen())
    (screen, names) = (frame.text(), plain.lines()[1])
    var due = names.char_list()
    due.grow_to(columns, ' ')
    dividers = List.filled_by(columns, x => x).filter(x => due[x] == '│')
    column = ([0] + dividers + [columns - 1])[gap]
    expect due[column] is ' ' | '│' and names.contains("{neighbor.boat}~")
    due[column] = '●'
    expect screen.lines()[1] == due.map(char => "{char}").join("").trim_end()
    expect screen.lines()[0] == plain.lines()[0] and screen.lines()[2] == plain.lines()[2]
    expect screen.contains(" Fenders 2\n") and not screen.contains("…")
  }
}

test "a sound fender is green in the strip, and a worn one yellow" {
  var player = Player(6)
  player.press("f1f")
  player.draw_until_standing()
  player.skip_to("00:36")
  marks = player.frame().runs()[1].filter(run => run.text is "●" | "○")
  expect marks.map(run => (run.text, run.style)) == [
    ("●", Style { color: :rgb(0x60, 0xd0, 0x70) }),
    ("○", Style { color: :rgb(0xff, 0xd8, 0x30) }),
  ]
}
