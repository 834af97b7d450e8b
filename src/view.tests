import extra/tui { Frame }
import ./hand { Activity }
import ./rope
import ./screen_tests/player {
  OrderIndex, Player, Screen, TicksBetweenKeys, down, last_sum_in, left, order_keys, right, up,
  window_sizes,
}
import ./strip { alarms_on, gap_marks_on, lit_names_on }

test "morning brings the report, which a late key doesn't dismiss" {
  var player = Player(1, on: :morning)
  player.press(" {down}{left}s1")
  screen = player.screen()
  expect screen.contains("Damage report") and Berth.all.all(berth => screen.contains(berth.owner))
}

test "the last tick brings every owner's own bill for the night, and their total" {
  var player = Player(1, each(Forecast.all))
  player.session.resize(each((80, 22), (160, 40)))
  player.skip_to("05:29", tick: 11)
  expect player.screen().contains("Damage £{player.state.night.ledger.total().with_commas()}")
  player.draw_ticks(1)

  (report, bills) = (player.report(), player.bills())
  for index, berth in Berth.all {
    expect report.entries[index].starts_with(berth.boat)
    expect report.remarks[index].starts_with(berth.owner)
    expect bills[index] > 0 and not report.entries[index].contains("no damage")
  }

  expect report.bills() == bills and report.total == bills.sum()
}

test "after the report, r plays the same night again and n offers the next" {
  var again = Player(1, on: :morning), next = Player(1, on: :morning)
  again.press("r")
  expect again.state.phase == :playing and again.state.night == Night(:calm, 1)
  next.press("n")
  expect next.state.phase == :briefing and next.state.night == Night(:calm, 2)
}

// The alarm that a line should have. It's under strain once it's stretched by 5 cm.
fn alarm_for(line: rope.Line) -> Text {
  is_strained = line.distance - line.paid_out >= 50
  match line.condition {
    :running => if is_strained { "TIGHT!" } else { "" }
    :jammed => if is_strained { "FRAYS!" } else { "JAM" }
    :parted => "BROKE"
  }
}

fn alarms_due(game: Night) -> List<Text> { game.harbor.lines.map(line => alarm_for(line)) }

// A player who has pressed nothing until all four alarms are due at once.
fn in_trouble() -> Player {
  var player = Player(1, :gale)
  player.skip_until(game => Set.of(alarms_due(game).filter(alarm => alarm != "")).size == 4)
  player
}

test "the screen shows every line's alarm, at every width to 250 and every height to 80" {
  var player = in_trouble()
  for size in window_sizes() {
    player.session.resize(size)
    expect alarms_on(player.frame()) == alarms_due(player.state.night)
  }
}

test "the screen shows every line's alarm, wherever the hand is and whatever it's doing" {
  (keys, activity) = each<(Str, Activity)>(
    ("", :standing),
    ("p", :standing),
    (left, :running(:west)),
    (right, :running(:east)),
    (down, :working(:pay_out)),
    (up, :working(:take_in)),
    (" ", :working(:mend)),
    ("f", :working(:shift_fender)),
  )

  var player = in_trouble()
  player.session.resize(each((80, 22), (160, 40)))
  for mooring in quay.moorings {
    is_end_of_quay = (mooring.index(), keys) == (0, left) or (mooring.index(), keys) == (11, right)
    if is_end_of_quay { continue }
    player.state.resume()
    player.state.night.hand = Hand(mooring)
    _ = player.screen()
    player.press(keys)
    expect player.state.night.hand.activity() == activity
    expect alarms_on(player.frame()) == alarms_due(player.state.night)
  }
}

test "a player who never stops sees 4 seconds of strain before a jam, and 20 before a line parts" {
  set_time_limit(120s)
  var player = Player(1), warned = [0; 12], jams = 0, partings = 0
  while partings < 3 {
    expect player.state.phase == :playing
    if player.state.night.hand.activity() is :standing { player.press("1{up} 6{down}{up}") }

    before = player.state.night.harbor.lines
    alarms = alarms_on(player.draw_tick())
    expect alarms == alarms_due(player.state.night)
    for index, line in player.state.night.harbor.lines {
      if line.condition != before[index].condition {
        match line.condition {
          :jammed => {
            expect warned[index] >= 80
            jams += 1
          }
          :parted => {
            expect warned[index] >= 400
            partings += 1
          }
          :running => {}
        }

        warned[index] = 0
      } else {
        warned[index] = if alarms[index] is "TIGHT!" | "FRAYS!" { warned[index] + 1 } else { 0 }
      }
    }
  }

  expect jams >= partings
}

const red = Style { color: :rgb(0xff, 0x50, 0x40), bold: true, reverse: true }
const yellow = Style { color: :rgb(0xff, 0xd8, 0x30), bold: true, reverse: true }

test "boats that rub are marked and yellow, and cost what they always did" {
  var player = Player(2)
  player.skip_to("01:40")
  expect lit_names_on(player.frame()) == [("~5 Wren~", yellow), ("~6 Gin Fizz~", yellow)]
  expect player.screen().lines()[1]
    == "  1 Marigold │   2 Pip    │  3 Osprey  │ 4 Provider │  ~5 Wren~  │~6 Gin Fizz~"
  player.skip_to("02:15")
  expect lit_names_on(player.frame()) == [
    ("~3 Osprey~", yellow),
    ("~4 Provider~", yellow),
    ("~5 Wren~", yellow),
    ("~6 Gin Fizz~", yellow),
  ]
  player.skip_to("02:30")
  expect player.screen().contains("Damage £1,419")
}

test "a boat that rubs after a knock is red, and keeps her marks" {
  var player = Player(2)
  player.skip_to("01:34")
  expect lit_names_on(player.frame()) == [("~5 Wren~", yellow), ("~6 Gin Fizz~", red)]
}

test "a boat that rubs as she hangs is red, and keeps her marks" {
  var player = Player(7)
  player.skip_to("01:20")
  expect lit_names_on(player.frame())
    == [("~2 Pip~", red), ("~3 Osprey~", yellow), ("~5 Wren~", red), ("~6 Gin Fizz~", yellow)]
}

test "a rub of a single tick is shown, and then goes" {
  var player = Player(2)
  player.skip_to("05:01")
  before = player.state.night.ledger
  player.skip_to("05:02")
  for berth in [Berth.pip, :osprey] {
    expect player.state.night.ledger.of(berth).rubbed_ticks == before.of(berth).rubbed_ticks + 1
  }

  expect lit_names_on(player.frame()) == [("~2 Pip~", yellow), ("~3 Osprey~", yellow)]
  player.skip_to("05:04")
  expect lit_names_on(player.frame()) == []
}

test "a pause holds the marks, and the next night begins without them" {
  var player = Player(2)
  player.skip_to("01:40")
  player.press("p")
  player.draw_ticks(100)
  expect lit_names_on(player.frame()) == [("~5 Wren~", yellow), ("~6 Gin Fizz~", yellow)]
  player.press(each("r", "R", "n\r"))
  expect player.state.phase == :playing and lit_names_on(player.frame()) == []
}

test "every night begins with no name lit" (seed: u32, forecast: Forecast) {
  var player = Player(seed, forecast)
  expect lit_names_on(player.frame()) == []
}

// Plays a night up to its last tick, by typing these keys over and over. In each tick it checks the
// strip against the bills, and it returns how many times a bill went up.
fn audit_names(forecast: Forecast, seed: u32, keys: [Char]) -> Int {
  var player = Player(seed, forecast), typed = 0, charges = 0

  // The last tick in which each name is due to be marked, or red for a knock.
  var marked_until = [0; 6], knocked_until = [0; 6]
  while player.state.night.now < weather.night_ticks - 1 {
    if player.state.night.hand.activity() is :standing and not keys.is_empty() {
      player.session.send_keys("{keys[typed % keys.size]}")
      typed += 1
    }

    before = player.state.night.ledger
    frame = player.draw_tick()
    (game, lit, alarms) = (player.state.night, lit_names_on(frame), alarms_on(frame))
    var due = List<(Text, Style)>()
    for index, berth in Berth.all {
      (was, now) = (before.of(berth), game.ledger.of(berth))
      if now.cost() > was.cost() {
        expect lit.any(((text, _)) => text.contains(berth.boat))
          or alarms[2 * index..2 * index + 2].has("BROKE")
        charges += 1
      }

      if now.rubbed_ticks > was.rubbed_ticks { marked_until[index] = game.now + 20 }
      if now.knocks > was.knocks { knocked_until[index] = game.now + 58 }
      is_marked = game.now <= marked_until[index]
      is_red = game.now <= knocked_until[index] or now.hung_ticks > was.hung_ticks
      mark = if is_marked { "~" } else { "" }
      if is_red or is_marked {
        due.push(("{mark}{index + 1} {berth.boat}{mark}", if is_red { red } else { yellow }))
      }
    }

    expect lit == due
  }

  charges
}

test "all night, each name is lit and marked just when it's due, and no bill goes up unseen" {
  set_time_limit(120s)
  (forecast, seed, keys) =
    each((Forecast.calm, u32(2), ""), (Forecast.gale, u32(1), "1sss 1sss 3ss 4w 6sss 6sss "))
  expect audit_names(forecast, seed, keys.char_list()) > 100
}

test "the marks fit every width to 250 and every height to 80, and move or cover nothing" {
  set_time_limit(120s)
  berth = each(Berth.all)
  var rubbing = Player(2), clear = Player(2)
  rubbing.skip_until(game => game.ledger.of(berth).rubbed_ticks > 0)

  for size in window_sizes() {
    rubbing.session.resize(size)
    clear.session.resize(size)
    frame = rubbing.frame()
    screen = frame.text()
    names = screen.lines()[1]
    expect names.contains("~{Int(berth) + 1} {berth.boat}~")
    expect names.replace("~", " ").trim_end() == clear.screen().lines()[1]
    expect alarms_on(frame) == alarms_due(rubbing.state.night)
      and not screen.lines()[2].contains("~")
  }
}

fn Player.gap_marks(edit self) -> Text { gap_marks_on(@frame()) }

test "F hangs a fender a second later, even as a capital or a double tap" {
  (first, second) = each(("f", ""), ("F", ""), ("ff", ""), ("f", "f"))
  var player = Player(6)
  player.press(first)
  player.draw_ticks(9)
  player.press(second)
  player.draw_ticks(10)
  expect player.gap_marks() == "│││││" and player.carries(3)
  for _ in 0..30 {
    player.draw_ticks(1)
    expect player.gap_marks() == "│●│││" and player.carries(2)
  }
}

test "the posts on both sides of a gap serve the same one" {
  var player = Player(6)
  for keys in ["f", "22f"] {
    player.press(keys)
    player.draw_until_standing()
  }

  expect player.gap_marks() == "│││││" and player.carries(3)
}

test "with no fender to hang, F takes no tick from the next order" {
  var asked = Player(7, :gale)
  asked.press("f55f66f")
  asked.draw_until_standing()
  expect asked.gap_marks() == "│●││●●" and asked.carries(0)
  var unasked = copy asked
  asked.press("1fs")
  asked.draw_until_standing()
  unasked.press("1s")
  unasked.draw_until_standing()
  expect asked.state.night.now == unasked.state.night.now
  expect asked.state.night.harbor == unasked.state.night.harbor
  expect asked.gap_marks() == "│●││●●" and asked.carries(0)
}

test "every night, new or started again, begins with three fenders in hand" {
  var player = Player(7, :gale)
  player.press("f55f66f")
  player.draw_until_standing()
  player.press("p")
  expect player.gap_marks() == "│●││●●" and player.carries(0)
  player.press(each("r", "n\r"))
  expect player.gap_marks() == "│││││" and player.carries(3)
}

// Presses nothing until morning, and returns each change of the gaps' marks with its time.
fn Player.skip_noting_marks(edit self) -> List<Text> {
  var changes = List<Text>(), shown = @gap_marks()
  while @state.phase is :playing {
    before = @state.night.fenders
    @skip_ticks(1)
    if @state.night.fenders != before and @gap_marks() != shown {
      shown = @gap_marks()
      changes.push("{weather.clock(@state.night.now)} {shown}")
    }
  }

  changes
}

test "a knock that a fender takes lights no name and raises no bill, and the third is paid for" {
  var player = Player(6), bare = Player(6)
  player.press("f")
  for (clock, marks, is_paid) in [
    ("00:35", "│○│││", false),
    ("00:38", "│││││", false),
    ("00:43", "│││││", true),
  ] {
    var before = copy player
    knocks = bare.state.night.ledger.of(:pip).knocks
    while bare.state.night.ledger.of(:pip).knocks == knocks {
      before = copy player
      bare.skip_ticks(1)
      player.skip_ticks(1)
    }

    expect player.screen().starts_with(" {clock}") and player.gap_marks() == marks
    for berth in [Berth.pip, :osprey] {
      (was, now) = (before.state.night.ledger.of(berth), player.state.night.ledger.of(berth))
      expect (now.cost() > was.cost()) == is_paid and (now.knocks > was.knocks) == is_paid
      expect lit_names_on(player.frame()).any(((name, _)) => name.contains(berth.boat)) == is_paid
    }
  }
}

test "one fender takes £62 off night 6, even after a double tap" {
  var player = Player(6), bare = Player(6)
  player.press(each("f", "F", "ff"))
  expect player.skip_noting_marks() == ["23:01 │●│││", "00:35 │○│││", "00:38 │││││"]
  expect player.bills()[1..3] == [429, 381] and player.report().total == 1908
  expect player.report().footnotes == [
    "Fenders took 2 knocks and saved £62.",
    "Most paid for knocks: between Pip and Osprey, £100.",
  ]
  expect bare.skip_noting_marks() == [] and bare.report().total == 1970
}

test "a fender that bursts while it's being taken back ends that job, and no other is hung" {
  var player = Player(6)
  player.press("f")
  player.skip_to("00:38")
  player.press("f")
  while player.gap_marks() == "│○│││" { player.draw_ticks(1) }
  expect player.state.night.hand.activity() == :standing
  expect player.gap_marks() == "│││││" and player.carries(2)
  expect player.skip_noting_marks() == [] and player.report().total == 1908
}

test "rubbing alone wears a fender and bursts it, and saves nothing" {
  var player = Player(2), bare = Player(2)
  player.press("f")
  expect player.skip_noting_marks() == ["23:01 │●│││", "03:00 │○│││", "03:04 │││││"]
  expect bare.skip_noting_marks() == [] and player.bills() == bare.bills()
  expect player.report().total == 2549 and not player.screen().contains("Fenders took")
}

test "rubbing bursts a fender that a knock has worn" {
  var player = Player(3), bare = Player(3)
  player.press("22f")
  player.draw_until_standing()
  expect player.skip_noting_marks() == ["00:46 │○│││", "00:50 │││││"]
  expect player.report().total == 1344
  expect player.report().footnotes == [
    "Fenders took 1 knock and saved £50.",
    "Most paid for knocks: between Marigold and Pip, £16.",
  ]
  expect bare.skip_noting_marks() == [] and bare.report().total == 1394
  expect bare.report().footnotes == ["Most paid for knocks: between Pip and Osprey, £66."]
}

test "three fenders that are typed ahead each wear by their own gap" {
  var player = Player(7, :gale)
  player.press("f55f66f")
  player.draw_until_standing()
  expect player.skip_noting_marks()
    == ["00:54 │●││○●", "00:58 │●│││●", "02:44 │○│││●", "03:22 │○│││○", "03:31 │○│││"]
  expect player.bills() == [328, 281, 504, 645, 742, 597]
  expect player.report().footnotes == [
    "Fenders took 4 knocks and saved £127.",
    "Most paid for knocks: between Wren and Gin Fizz, £330.",
  ]
}

test "a worn fender that's taken back stays worn, and is the last to be hung again" {
  var player = Player(7, :gale)
  player.press("f")
  player.skip_to("03:00")
  expect player.gap_marks() == "│○│││"
  for (keys, marks, carried) in [
    ("f", "│││││", 3),
    ("f", "│●│││", 2),
    ("1f", "●│●│││", 1),
    ("4f", "●│●○││", 0),
  ] {
    player.press(keys)
    player.draw_until_standing()
    expect player.gap_marks() == marks and player.carries(carried)
  }
}

test "a fender in any gap fits every size of window, and moves or covers nothing but a divider" {
  set_time_limit(120s)
  gap = each(quay.gaps)
  neighbor = Berth.all[min(gap, 5)]
  var player = Player(2)
  player.skip_until(game => game.ledger.of(neighbor).rubbed_ticks > 0)
  var bare = copy player
  player.state.night.hand = Hand(quay.moorings[min(2 * gap, 11)])
  bare.state.night.hand = player.state.night.hand
  player.press("f")
  player.draw_ticks(20)
  bare.draw_ticks(20)

  for (columns, rows) in window_sizes() {
    player.session.resize((columns, rows))
    bare.session.resize((columns, rows))
    (frame, plain) = (player.frame(), bare.screen())
    (screen, names) = (frame.text(), plain.lines()[1])
    var due = names.char_list()
    due.grow_to(columns, ' ')
    dividers = List.filled_by(columns, x => x).filter(x => due[x] == '│')
    column = ([0] + dividers + [columns - 1])[gap]
    expect due[column] is ' ' | '│' and names.contains("{neighbor.boat}~")
    due[column] = '●'
    expect screen.lines()[1] == due.map(char => "{char}").join("").trim_end()
    expect screen.lines()[0] == plain.lines()[0] and screen.lines()[2] == plain.lines()[2]
    expect screen.contains(" Fenders 2\n") and not screen.contains("…")
  }
}

test "a sound fender is green in the strip, and a worn one yellow" {
  var player = Player(6)
  player.press("f1f")
  player.draw_until_standing()
  player.skip_to("00:36")
  marks = player.frame().runs()[1].filter(run => run.text is "●" | "○")
  expect marks.map(run => (run.text, run.style)) == [
    ("●", Style { color: :rgb(0x60, 0xd0, 0x70) }),
    ("○", Style { color: :rgb(0xff, 0xd8, 0x30) }),
  ]
}

test "in a pause, G brings the report for the damage so far, with the time in its title" {
  var player = Player(6)
  player.skip_to("00:39", tick: each(0..12))
  player.press("pg")
  report = player.report()
  expect report.title == "Damage report for night 6 (Gentle breeze), left at 00:39"
  expect report.bills() == [96, 35, 171, 96, 0, 92] and report.total == 490
  expect report.entries[2].starts_with("Osprey    2 knocks, hung 15 s, 2 lines parted  ")
  expect report.entries[4].starts_with("Wren      no damage  ")
  expect report.verdict == "They're all afloat, and you still have a job."
  expect report.footnotes == ["Most paid for knocks: between Pip and Osprey, £62."]
}

test "a capital G goes home too, and the report says what the fenders have saved" {
  var player = Player(6)
  player.press("f")
  player.skip_to("00:39", tick: each(0..12))
  player.press("pG")
  report = player.report()
  expect report.bills() == [96, 4, 140, 96, 0, 92] and report.total == 428
  expect report.footnotes == ["Fenders took 2 knocks and saved £62."]
}

test "no time and no key leads back into a night that was left" {
  var player = Player(7, :gale)
  player.skip_to("01:00", tick: each(0..12))
  player.press("\x1b")
  player.draw_ticks(200)
  player.press("g")
  report = player.report()
  expect report.title.ends_with("(Gale warning), left at 01:00")
  expect report.bills() == [156, 40, 116, 140, 49, 169] and report.total == 670
  expect report.verdict == "The harbor master would like a word."

  shown = player.frame().runs()
  player.draw_ticks(200)
  for key in ["", "g", "p", "\x1b"] {
    player.press(key)
    player.draw_ticks(2)
    expect player.frame().runs() == shown
  }
}

test "going home reports the latest pause, and not an earlier one" {
  var player = Player(3)
  tick = each(0..12)
  player.skip_to("00:51", tick: tick)
  player.press("p")
  player.press("p")
  player.skip_to("01:22", tick: tick)
  player.press("pg")
  report = player.report()
  expect report.title.ends_with("left at 01:22")
  expect report.bills() == [144, 217, 289, 136, 112, 132] and report.total == 1030
}

fn gone_home_from_night_6() -> Player {
  var player = Player(6)
  player.skip_to("00:39")
  player.press("pg")
  player
}

test "after going home, r plays the night again to morning, and G does nothing in play" {
  var player = gone_home_from_night_6()
  player.press("r")
  screen = player.screen()
  expect screen.starts_with(" 23:00") and screen.contains("Damage £0") and player.carries(3)
  expect player.state.night == Night(:calm, 6)

  player.skip_to("00:39")
  player.press("g")
  player.draw_ticks(12)
  expect player.screen().starts_with(" 00:40")
  player.skip_to_report()
  expect player.report().title == "Damage report for night 6 (Gentle breeze)"
  expect player.report().total == 1970
}

test "after going home, n or Enter offers the next night, where G does nothing" {
  var player = gone_home_from_night_6()
  player.press(each("n", "\r"))
  briefed = player.screen()
  player.press("g")
  expect briefed.contains("Forecast for night 7:") and player.screen() == briefed
}

test "going home just before morning costs what the whole night does" {
  var player = Player(2)
  player.skip_to("05:23", tick: each(0..12))
  player.press("pg")
  expect player.report().title.ends_with("left at 05:23") and player.report().total == 2549
}

type TickInPlay = Int where 0 <= it < weather.night_ticks

test "going home reports the damage that the pause showed, whatever the hand was doing" (
  seed: u32,
  forecast: Forecast,
  leaving_at: TickInPlay,
  presses: List<(OrderIndex, TicksBetweenKeys)>,
) {
  set_time_limit(120s)
  var player = Player(seed, forecast)
  player.skip_ticks(leaving_at)
  for (index, delay) in presses.first_items(30) {
    player.press("{order_keys[index]}")
    player.draw_ticks(min(delay, weather.night_ticks - 1 - player.state.night.now))
  }

  player.press("p")
  status_row = Text(player.screen().lines()[0])
  (paused, bills) = (copy player.state.night, player.bills())
  player.press("g")
  player.draw_ticks(5)
  report = player.report()
  expect report.bills() == bills and report.total == last_sum_in(status_row)
  expect report.title.ends_with(", left at{status_row[..6]}") and player.state.night == paused
}

test "going home drops the job that's under way and the orders typed ahead" {
  var player = Player(6)
  player.skip_to("00:39")
  player.press(each(" 1sf", "f6ss"))
  player.draw_ticks(19)
  expect player.state.night.hand.activity() is :working(:mend | :shift_fender)
  as_left = copy player.state.night
  player.press("pg")
  player.draw_ticks(100)
  expect player.state.night == as_left

  player.press(each("r", "n\r"))
  player.draw_ticks(20)
  var untouched = Player(player.state.seed)
  untouched.draw_ticks(20)
  expect player.state.night == untouched.state.night
}

test "the picture behind the report is the one that the pause showed" {
  var player = Player(6)
  player.skip_to("00:39")
  player.press("6s")
  player.draw_ticks(5)
  player.press("p")

  // The picture has all but 6 rows in a pause, and all but 18 behind this report.
  player.session.resize((120, 6 + 30))
  paused = copy player.frame().runs()[3..33]
  player.press("g")
  player.session.resize((120, 18 + 30))
  player.draw_ticks(40)
  expect player.frame().runs()[..30] == paused
}

test "going home in a night's last tick of play doesn't pass for morning" {
  var player = Player(2)
  player.skip_to("05:29", tick: 11)
  var stayed = copy player
  player.press("pg")
  stayed.draw_ticks(1)
  expect player.report().title == "Damage report for night 2 (Gentle breeze), left at 05:29"
  expect stayed.report().title == "Damage report for night 2 (Gentle breeze)"
}

test "no night is won by ignoring the lines and going home before the damage mounts" {
  var player = Player(each<u32>(2, 6, 7), each(Forecast.all))
  while player.state.night.ledger.total() < 100 {
    var leaver = copy player
    leaver.press("pg")
    expect leaver.report().verdict.starts_with("You went home before morning")
    player.skip_ticks(60)
  }
}

test "a night that's tended until morning is still won" {
  var player = Player(3)
  player.state.night = night.tended_night()
  player.draw_ticks(1)
  expect player.report().verdict.starts_with("Not a scratch.")
}

test "G does nothing in a pause while the window is too small" {
  var player = Player(1, :fresh, on: :paused)
  player.session.resize(each((79, 22), (80, 21)))
  _ = player.screen()
  player.press("gG")
  player.session.resize((80, 22))
  expect player.screen().contains("PAUSED")
}

const left_early = "You left the lines before 02:20, so the night isn't won."
const breakfast = "A good night's work. The harbor master buys you breakfast."

// Presses nothing until the report comes, and returns its verdict and its total.
fn Player.skip_to_outcome(edit self) -> (Text, Int) {
  @skip_to_report()
  report = @report()
  (report.verdict, report.total)
}

// Once the hand has arrived, presses ↓ until this many millimeters are out, and frees any jam.
fn Player.skip_letting_out(edit self, length: Int, ticks_per_key: Int) {
  loop {
    @skip_until(game => game.hand.activity() is :standing)
    line = @state.night.harbor.line(@state.night.hand.at)
    if line.paid_out >= length { return }
    @press(if line.can_mend() { " " } else { down })
    @skip_ticks(ticks_per_key)
  }
}

// Night 1, after one pass from west to east that gives each line a length of its own.
fn after_one_pass() -> Player {
  var player = Player(1)
  for index, tenths in [61, 55, 74, 69, 75, 73, 69, 76, 61, 75, 68, 79] {
    player.press(if index == 0 { "1" } else { right })
    player.skip_ticks(3)
    player.skip_letting_out(100 * tenths - 150, ticks_per_key: 3)
  }

  expect weather.clock(player.state.night.now).starts_with("23:")
  player
}

test "one pass can keep the bill under £100, but doesn't win the night" {
  var player = after_one_pass(), fidgety = copy player
  (verdict, total) = player.skip_to_outcome()
  expect total < 100 and verdict == left_early

  fidgety.skip_to("02:15")
  fidgety.press(down)
  fidgety.skip_to("05:20")
  fidgety.press("1f")
  expect fidgety.skip_to_outcome() == (left_early, total)
}

test "one more ↓ from 02:20 on wins that night, for the same total" {
  var player = after_one_pass(), absent = copy player
  player.skip_to(each("02:20", "02:21", "05:20"))
  player.press(down)
  expect player.skip_to_outcome() == (breakfast, absent.skip_to_outcome().1)
}

test "going home under £100 keeps its own verdict, whenever the lines were left" {
  var player = after_one_pass()
  player.skip_to("02:21")
  player.press(each("", down))
  player.skip_to("05:00")
  player.press("pg")
  expect player.report().verdict == "You went home before morning, so the night isn't won."
}

test "7 m on every line, out and back, doesn't win night 158" {
  var player = Player(158)
  player.skip_ticks(400)
  for mooring in quay.moorings.filter(it => it.side is :west)
      + quay.moorings.filter(it => it.side is :east).reversed() {
    while player.state.night.hand.destination() != mooring {
      player.press("{Int(mooring.berth) + 1}")
      player.skip_ticks(6)
    }

    player.skip_ticks(6)
    player.skip_letting_out(7000, ticks_per_key: 6)
  }

  expect weather.clock(player.state.night.now).starts_with("01:")
  (verdict, total) = player.skip_to_outcome()
  expect total < 100 and verdict == left_early
}

type TicksEarly = Int where 0 <= it <= 40

// Whether a tick let out, took in, freed or knotted any line.
fn was_worked(before: Night, after: Night) -> Bool {
  quay.moorings.any(mooring => {
    (was, now) = (before.harbor.line(mooring), after.harbor.line(mooring))
    now.paid_out != was.paid_out or (now.condition is :running and was.condition is not :running)
  })
}

// Comes back after the pass on night 1, this many ticks before 02:20, and types these keys with
// these delays after them, in ticks.
fn audit_verdict(ticks_early: Int, presses: [(Char, Int)]) {
  var player = after_one_pass(), has_worked_late = false, due = 2400 - ticks_early, typed = 0
  while player.state.phase is :playing {
    while player.state.night.now == due and presses.get(typed) is some((key, delay)) {
      player.press("{key}")
      (typed, due) = (typed + 1, due + delay)
    }

    before = copy player.state.night
    player.skip_ticks(1)
    is_late = "02:20" <= weather.clock(before.now) < "23:00"
    if is_late and was_worked(before, player.state.night) { has_worked_late = true }
  }

  (verdict, total) = player.skip_to_outcome()
  expect (verdict == left_early) == (total < 100 and not has_worked_late)
  expect (verdict == breakfast) == (total < 100 and has_worked_late)
}

test "no key wins a night, on either side of 02:20, unless it changes a line from then on" {
  set_time_limit(120s)
  audit_verdict(each(0, 2, 3), [(each("swf a1".char_list()), 0)])
}

test "a cheap night is won just when a line is worked from 02:20 on, whatever is typed" (
  ticks_early: TicksEarly,
  presses: List<(OrderIndex, TicksBetweenKeys)>,
) {
  set_time_limit(120s)
  audit_verdict(
    ticks_early,
    presses.first_items(12).map(((index, delay)) => (order_keys[index], Int(delay))),
  )
}
