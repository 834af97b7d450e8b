// Leaving a night early with G, and the report that it brings.
import ../night { Night }
import ../quay { Berth }
import ../weather { Forecast }
import ./player { OrderIndex, Player, TicksBetweenKeys, last_sum_in, order_keys }

test "in a pause, G brings the report for the damage so far, with the time in its title" {
  var player = Player(6)
  player.skip_to("00:39", tick: each(0..12))
  player.press("pg")
  report = player.report()
  expect report.title == "Damage report for night 6 (Gentle breeze), left at 00:39"
  expect report.bills() == [96, 35, 171, 96, 0, 92] and report.total == 490
  expect report.entries[2].starts_with("Osprey    2 knocks, hung 15 s, 2 lines parted  ")
  expect report.entries[4].starts_with("Wren      no damage  ")
  expect report.verdict == "They're all afloat, and you still have a job."
  expect report.footnotes == ["Most paid for knocks: between Pip and Osprey, £62."]
}

test "each owner's remark goes by their own bill" {
  var player = Player(6)
  player.skip_to("00:39")
  player.press("PG")
  report = player.report()
  for (berth, bill, remark) in [
    (Berth.wren, 0, `Reverend Ash: "Somebody was watching over her."`),
    (Berth.marigold, 96, `Mrs Trewin: "She's had worse from my husband."`),
    (Berth.osprey, 171, `Commodore Hale: "You'll hear from my solicitor."`),
  ] {
    expect report.bills()[Int(berth)] == bill and report.remarks[Int(berth)] == remark
  }
}

test "a capital G goes home too, and the report says what the fenders have saved" {
  var player = Player(6)
  player.press("f")
  player.skip_to("00:39", tick: each(0..12))
  player.press("pG")
  report = player.report()
  expect report.bills() == [96, 4, 140, 96, 0, 92] and report.total == 428
  expect report.footnotes == ["Fenders took 2 knocks and saved £62."]
}

test "G does nothing in a pause while the window is too small" {
  var player = Player(1, :fresh, on: :paused)
  player.session.resize(each((79, 22), (80, 21)))
  _ = player.screen()
  player.press("gG")
  player.session.resize((80, 22))
  expect player.screen().contains("PAUSED")
}

test "no time and no key leads back into a night that was left" {
  var player = Player(7, :gale)
  player.skip_to("01:00", tick: each(0..12))
  player.press("\x1b")
  player.draw_ticks(200)
  player.press("g")
  report = player.report()
  expect report.title.ends_with("(Gale warning), left at 01:00")
  expect report.bills() == [156, 40, 116, 140, 49, 169] and report.total == 670
  expect report.verdict == "The harbor master would like a word."

  shown = player.frame().runs()
  player.draw_ticks(200)
  for key in ["", "g", "p", "\x1b"] {
    player.press(key)
    player.draw_ticks(2)
    expect player.frame().runs() == shown
  }
}

test "going home reports the latest pause, and not an earlier one" {
  var player = Player(3)
  tick = each(0..12)
  player.skip_to("00:51", tick: tick)
  player.press("p")
  player.press("p")
  player.skip_to("01:22", tick: tick)
  player.press("pg")
  report = player.report()
  expect report.title.ends_with("left at 01:22")
  expect report.bills() == [144, 217, 289, 136, 112, 132] and report.total == 1030
}

fn gone_home_from_night_6() -> Player {
  var player = Player(6)
  player.skip_to("00:39")
  player.press("pg")
  player
}

test "after going home, r plays the night again to morning, and G does nothing in play" {
  var player = gone_home_from_night_6()
  player.press("r")
  screen = player.screen()
  expect screen.starts_with(" 23:00") and screen.contains("Damage £0") and player.carries(3)
  expect player.state.night == Night(:calm, 6)

  player.skip_to("00:39")
  player.press("g")
  player.draw_ticks(12)
  expect player.screen().starts_with(" 00:40")
  player.skip_to_report()
  expect player.report().title == "Damage report for night 6 (Gentle breeze)"
  expect player.report().total == 1970
}

test "after going home, n or Enter offers the next night, where G does nothing" {
  var player = gone_home_from_night_6()
  player.press(each("n", "\r"))
  briefed = player.screen()
  player.press("g")
  expect briefed.contains("Forecast for night 7:") and player.screen() == briefed
}

test "going home just before morning costs what the whole night does" {
  var player = Player(2)
  player.skip_to("05:23", tick: each(0..12))
  player.press("pg")
  expect player.report().title.ends_with("left at 05:23") and player.report().total == 2549
}

test "going home in a night's last tick of play doesn't pass for morning" {
  var player = Player(2)
  player.skip_to("05:29", tick: 11)
  var stayed = copy player
  player.press("pg")
  stayed.draw_ticks(1)
  expect player.report().title == "Damage report for night 2 (Gentle breeze), left at 05:29"
  expect stayed.report().title == "Damage report for night 2 (Gentle breeze)"
}

type TickInPlay = Int where 0 <= it < weather.night_ticks

test "going home reports the damage that the pause showed, whatever the hand was doing" (
  seed: u32,
  forecast: Forecast,
  leaving_at: TickInPlay,
  presses: List<(OrderIndex, TicksBetweenKeys)>,
) {
  set_time_limit(120s)
  var player = Player(seed, forecast)
  player.skip_ticks(leaving_at)
  for (index, delay) in presses.first_items(30) {
    player.press("{order_keys[index]}")
    player.draw_ticks(min(delay, weather.night_ticks - 1 - player.state.night.now))
  }

  player.press("p")
  status_row = Text(player.screen().lines()[0])
  (paused, bills) = (copy player.state.night, player.bills())
  player.press("g")
  player.draw_ticks(5)
  report = player.report()
  expect report.bills() == bills and report.total == last_sum_in(status_row)
  expect report.title.ends_with(", left at{status_row[..6]}") and player.state.night == paused
}

test "going home drops the job that's under way and the orders typed ahead" {
  var player = Player(6)
  player.skip_to("00:39")
  player.press(each(" 1sf", "f6ss"))
  player.draw_ticks(19)
  expect player.state.night.hand.activity() is :working(:mend | :shift_fender)
  as_left = copy player.state.night
  player.press("pg")
  player.draw_ticks(100)
  expect player.state.night == as_left

  player.press(each("r", "n\r"))
  player.draw_ticks(20)
  var untouched = Player(player.state.seed)
  untouched.draw_ticks(20)
  expect player.state.night == untouched.state.night
}

test "the picture behind the report is the one that the pause showed" {
  var player = Player(6)
  player.skip_to("00:39")
  player.press("6s")
  player.draw_ticks(5)
  player.press("p")

  // The picture has all but 6 rows in a pause, and all but 18 behind this report.
  player.session.resize((120, 6 + 30))
  paused = copy player.frame().runs()[3..33]
  player.press("g")
  player.session.resize((120, 18 + 30))
  player.draw_ticks(40)
  expect player.frame().runs()[..30] == paused
}
