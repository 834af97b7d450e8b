import ./screen_tests/player {
  OrderIndex, Player, Screen, TicksBetweenKeys, down, last_sum_in, left, order_keys, right, up,
  window_sizes,
}

test "morning brings the report, which a late key doesn't dismiss" {
  var player = Player(1, on: :morning)
  player.press(" {down}{left}s1")
  screen = player.screen()
  expect screen.contains("Damage report") and Berth.all.all(berth => screen.contains(berth.owner))
}

test "the last tick brings every owner's own bill for the night, and their total" {
  var player = Player(1, each(Forecast.all))
  player.session.resize(each((80, 22), (160, 40)))
  player.skip_to("05:29", tick: 11)
  expect player.screen().contains("Damage £{player.state.night.ledger.total().with_commas()}")
  player.draw_ticks(1)

  (report, bills) = (player.report(), player.bills())
  for index, berth in Berth.all {
    expect report.entries[index].starts_with(berth.boat)
    expect report.remarks[index].starts_with(berth.owner)
    expect bills[index] > 0 and not report.entries[index].contains("no damage")
  }

  expect report.bills() == bills and report.total == bills.sum()
}

test "after the report, r plays the same night again and n offers the next" {
  var again = Player(1, on: :morning), next = Player(1, on: :morning)
  again.press("r")
  expect again.state.phase == :playing and again.state.night == Night(:calm, 1)
  next.press("n")
  expect next.state.phase == :briefing and next.state.night == Night(:calm, 2)
}

test "in a pause, G brings the report for the damage so far, with the time in its title" {
  var player = Player(6)
  player.skip_to("00:39", tick: each(0..12))
  player.press("pg")
  report = player.report()
  expect report.title == "Damage report for night 6 (Gentle breeze), left at 00:39"
  expect report.bills() == [96, 35, 171, 96, 0, 92] and report.total == 490
  expect report.entries[2].starts_with("Osprey    2 knocks, hung 15 s, 2 lines parted  ")
  expect report.entries[4].starts_with("Wren      no damage  ")
  expect report.verdict == "They're all afloat, and you still have a job."
  expect report.footnotes == ["Most paid for knocks: between Pip and Osprey, £62."]
}

test "a capital G goes home too, and the report says what the fenders have saved" {
  var player = Player(6)
  player.press("f")
  player.skip_to("00:39", tick: each(0..12))
  player.press("pG")
  report = player.report()
  expect report.bills() == [96, 4, 140, 96, 0, 92] and report.total == 428
  expect report.footnotes == ["Fenders took 2 knocks and saved £62."]
}

test "no time and no key leads back into a night that was left" {
  var player = Player(7, :gale)
  player.skip_to("01:00", tick: each(0..12))
  player.press("\x1b")
  player.draw_ticks(200)
  player.press("g")
  report = player.report()
  expect report.title.ends_with("(Gale warning), left at 01:00")
  expect report.bills() == [156, 40, 116, 140, 49, 169] and report.total == 670
  expect report.verdict == "The harbor master would like a word."

  shown = player.frame().runs()
  player.draw_ticks(200)
  for key in ["", "g", "p", "\x1b"] {
    player.press(key)
    player.draw_ticks(2)
    expect player.frame().runs() == shown
  }
}

test "going home reports the latest pause, and not an earlier one" {
  var player = Player(3)
  tick = each(0..12)
  player.skip_to("00:51", tick: tick)
  player.press("p")
  player.press("p")
  player.skip_to("01:22", tick: tick)
  player.press("pg")
  report = player.report()
  expect report.title.ends_with("left at 01:22")
  expect report.bills() == [144, 217, 289, 136, 112, 132] and report.total == 1030
}

fn gone_home_from_night_6() -> Player {
  var player = Player(6)
  player.skip_to("00:39")
  player.press("pg")
  player
}

test "after going home, r plays the night again to morning, and G does nothing in play" {
  var player = gone_home_from_night_6()
  player.press("r")
  screen = player.screen()
  expect screen.starts_with(" 23:00") and screen.contains("Damage £0") and player.carries(3)
  expect player.state.night == Night(:calm, 6)

  player.skip_to("00:39")
  player.press("g")
  player.draw_ticks(12)
  expect player.screen().starts_with(" 00:40")
  player.skip_to_report()
  expect player.report().title == "Damage report for night 6 (Gentle breeze)"
  expect player.report().total == 1970
}

test "after going home, n or Enter offers the next night, where G does nothing" {
  var player = gone_home_from_night_6()
  player.press(each("n", "\r"))
  briefed = player.screen()
  player.press("g")
  expect briefed.contains("Forecast for night 7:") and player.screen() == briefed
}

test "going home just before morning costs what the whole night does" {
  var player = Player(2)
  player.skip_to("05:23", tick: each(0..12))
  player.press("pg")
  expect player.report().title.ends_with("left at 05:23") and player.report().total == 2549
}

type TickInPlay = Int where 0 <= it < weather.night_ticks

test "going home reports the damage that the pause showed, whatever the hand was doing" (
  seed: u32,
  forecast: Forecast,
  leaving_at: TickInPlay,
  presses: List<(OrderIndex, TicksBetweenKeys)>,
) {
  set_time_limit(120s)
  var player = Player(seed, forecast)
  player.skip_ticks(leaving_at)
  for (index, delay) in presses.first_items(30) {
    player.press("{order_keys[index]}")
    player.draw_ticks(min(delay, weather.night_ticks - 1 - player.state.night.now))
  }

  player.press("p")
  status_row = Text(player.screen().lines()[0])
  (paused, bills) = (copy player.state.night, player.bills())
  player.press("g")
  player.draw_ticks(5)
  report = player.report()
  expect report.bills() == bills and report.total == last_sum_in(status_row)
  expect report.title.ends_with(", left at{status_row[..6]}") and player.state.night == paused
}

test "going home drops the job that's under way and the orders typed ahead" {
  var player = Player(6)
  player.skip_to("00:39")
  player.press(each(" 1sf", "f6ss"))
  player.draw_ticks(19)
  expect player.state.night.hand.activity() is :working(:mend | :shift_fender)
  as_left = copy player.state.night
  player.press("pg")
  player.draw_ticks(100)
  expect player.state.night == as_left

  player.press(each("r", "n\r"))
  player.draw_ticks(20)
  var untouched = Player(player.state.seed)
  untouched.draw_ticks(20)
  expect player.state.night == untouched.state.night
}

test "the picture behind the report is the one that the pause showed" {
  var player = Player(6)
  player.skip_to("00:39")
  player.press("6s")
  player.draw_ticks(5)
  player.press("p")

  // The picture has all but 6 rows in a pause, and all but 18 behind this report.
  player.session.resize((120, 6 + 30))
  paused = copy player.frame().runs()[3..33]
  player.press("g")
  player.session.resize((120, 18 + 30))
  player.draw_ticks(40)
  expect player.frame().runs()[..30] == paused
}

test "going home in a night's last tick of play doesn't pass for morning" {
  var player = Player(2)
  player.skip_to("05:29", tick: 11)
  var stayed = copy player
  player.press("pg")
  stayed.draw_ticks(1)
  expect player.report().title == "Damage report for night 2 (Gentle breeze), left at 05:29"
  expect stayed.report().title == "Damage report for night 2 (Gentle breeze)"
}

test "no night is won by ignoring the lines and going home before the damage mounts" {
  var player = Player(each<u32>(2, 6, 7), each(Forecast.all))
  while player.state.night.ledger.total() < 100 {
    var leaver = copy player
    leaver.press("pg")
    expect leaver.report().verdict.starts_with("You went home before morning")
    player.skip_ticks(60)
  }
}

test "a night that's tended until morning is still won" {
  var player = Player(3)
  player.state.night = night.tended_night()
  player.draw_ticks(1)
  expect player.report().verdict.starts_with("Not a scratch.")
}

test "G does nothing in a pause while the window is too small" {
  var player = Player(1, :fresh, on: :paused)
  player.session.resize(each((79, 22), (80, 21)))
  _ = player.screen()
  player.press("gG")
  player.session.resize((80, 22))
  expect player.screen().contains("PAUSED")
}

const left_early = "You left the lines before 02:20, so the night isn't won."
const breakfast = "A good night's work. The harbor master buys you breakfast."

// Presses nothing until the report comes, and returns its verdict and its total.
fn Player.skip_to_outcome(edit self) -> (Text, Int) {
  @skip_to_report()
  report = @report()
  (report.verdict, report.total)
}

// Once the hand has arrived, presses ↓ until this many millimeters are out, and frees any jam.
fn Player.skip_letting_out(edit self, length: Int, ticks_per_key: Int) {
  loop {
    @skip_until(game => game.hand.activity() is :standing)
    line = @state.night.harbor.line(@state.night.hand.at)
    if line.paid_out >= length { return }
    @press(if line.can_mend() { " " } else { down })
    @skip_ticks(ticks_per_key)
  }
}

// Night 1, after one pass from west to east that gives each line a length of its own.
fn after_one_pass() -> Player {
  var player = Player(1)
  for index, tenths in [61, 55, 74, 69, 75, 73, 69, 76, 61, 75, 68, 79] {
    player.press(if index == 0 { "1" } else { right })
    player.skip_ticks(3)
    player.skip_letting_out(100 * tenths - 150, ticks_per_key: 3)
  }

  expect weather.clock(player.state.night.now).starts_with("23:")
  player
}

test "one pass can keep the bill under £100, but doesn't win the night" {
  var player = after_one_pass(), fidgety = copy player
  (verdict, total) = player.skip_to_outcome()
  expect total < 100 and verdict == left_early

  fidgety.skip_to("02:15")
  fidgety.press(down)
  fidgety.skip_to("05:20")
  fidgety.press("1f")
  expect fidgety.skip_to_outcome() == (left_early, total)
}

test "one more ↓ from 02:20 on wins that night, for the same total" {
  var player = after_one_pass(), absent = copy player
  player.skip_to(each("02:20", "02:21", "05:20"))
  player.press(down)
  expect player.skip_to_outcome() == (breakfast, absent.skip_to_outcome().1)
}

test "going home under £100 keeps its own verdict, whenever the lines were left" {
  var player = after_one_pass()
  player.skip_to("02:21")
  player.press(each("", down))
  player.skip_to("05:00")
  player.press("pg")
  expect player.report().verdict == "You went home before morning, so the night isn't won."
}

test "7 m on every line, out and back, doesn't win night 158" {
  var player = Player(158)
  player.skip_ticks(400)
  for mooring in quay.moorings.filter(it => it.side is :west)
      + quay.moorings.filter(it => it.side is :east).reversed() {
    while player.state.night.hand.destination() != mooring {
      player.press("{Int(mooring.berth) + 1}")
      player.skip_ticks(6)
    }

    player.skip_ticks(6)
    player.skip_letting_out(7000, ticks_per_key: 6)
  }

  expect weather.clock(player.state.night.now).starts_with("01:")
  (verdict, total) = player.skip_to_outcome()
  expect total < 100 and verdict == left_early
}

type TicksEarly = Int where 0 <= it <= 40

// Whether a tick let out, took in, freed or knotted any line.
fn was_worked(before: Night, after: Night) -> Bool {
  quay.moorings.any(mooring => {
    (was, now) = (before.harbor.line(mooring), after.harbor.line(mooring))
    now.paid_out != was.paid_out or (now.condition is :running and was.condition is not :running)
  })
}

// Comes back after the pass on night 1, this many ticks before 02:20, and types these keys with
// these delays after them, in ticks.
fn audit_verdict(ticks_early: Int, presses: [(Char, Int)]) {
  var player = after_one_pass(), has_worked_late = false, due = 2400 - ticks_early, typed = 0
  while player.state.phase is :playing {
    while player.state.night.now == due and presses.get(typed) is some((key, delay)) {
      player.press("{key}")
      (typed, due) = (typed + 1, due + delay)
    }

    before = copy player.state.night
    player.skip_ticks(1)
    is_late = "02:20" <= weather.clock(before.now) < "23:00"
    if is_late and was_worked(before, player.state.night) { has_worked_late = true }
  }

  (verdict, total) = player.skip_to_outcome()
  expect (verdict == left_early) == (total < 100 and not has_worked_late)
  expect (verdict == breakfast) == (total < 100 and has_worked_late)
}

test "no key wins a night, on either side of 02:20, unless it changes a line from then on" {
  set_time_limit(120s)
  audit_verdict(each(0, 2, 3), [(each("swf a1".char_list()), 0)])
}

test "a cheap night is won just when a line is worked from 02:20 on, whatever is typed" (
  ticks_early: TicksEarly,
  presses: List<(OrderIndex, TicksBetweenKeys)>,
) {
  set_time_limit(120s)
  audit_verdict(
    ticks_early,
    presses.first_items(12).map(((index, delay)) => (order_keys[index], Int(delay))),
  )
}
