import ./fender { FenderEvent }
import ./orders { Job }
import ./rope { Look }

fn screen(game: Night) -> Text {
  var session = ui.Session.new((80, 3))
  frame = session.render((edit provider) => with ui.View = edit provider {
    show_weather(game)
    show_line(game)
  })

  frame.text()
}

fn Night.wait_for(edit self, look: Look) {
  while @harbor.line(@hand.at).look() != look {
    expect not @is_over()
    @step()
  }
}

test "the night begins at high water, at one of Osprey's lines" {
  expect screen(Night(:calm, 1)).lines() == [
    " 23:00  Tide 6.0 m ↓↓   Wind  0 kn →                                  Damage £0",
    " Osprey's west line, to the wall           out  2.7 m   coil 11.3 m       slack",
    " This one will do for now.                                            Fenders 3",
  ]
}

// The length that follows this word on the screen, in tenths of a meter.
fn tenths_after(word: Str, text: Str) -> Int {
  words = text.lines()[1].words().list()
  at = words.find(word) else panic("the screen doesn't say {word}")
  words[at + 1].replace(".", "").to_int() else panic("{word} isn't followed by a length")
}

test "out and coil add up to 14 m on the screen, all the way out and back" {
  var game = Night(:calm, 1)
  game.hand.run_to(each(quay.moorings))
  while game.hand.activity() is not :standing { game.step() }

  var most_out = 0
  for job in [Job.pay_out, :take_in] {
    for _ in 0..160 {
      game.hand.work(job)
      game.step()
      text = screen(game)
      out = tenths_after("out", text)
      expect out + tenths_after("coil", text) == 140
      expect (100 * out - game.harbor.line(game.hand.at).paid_out).abs() <= 50
      most_out = max(most_out, out)
    }
  }

  expect most_out == 140
}

test "the advice follows a line from strain to mending" {
  var game = Night(:calm, 1)
  game.wait_for(:straining)
  expect screen(game).contains("it's going to part! Press Space")
  game.wait_for(:parted)
  expect screen(game).contains("Press Space to knot it")
  game.hand.work(:mend)
  for _ in 0..30 { game.step() }
  expect screen(game).contains("██████████░░░░░░░░░░")
}

test "Space is advised just when it would help" {
  var game = Night(:gale, 1), seen = Set<Look>(), was_out_of_reach = false
  while not game.is_over() {
    game.step()
    if game.now % 10 != 0 { continue }
    for mooring in quay.moorings {
      var visit = copy game
      visit.hand.run_to(mooring)
      line = game.harbor.line(mooring)
      is_in_reach = line.distance <= 14_000
      would_help = line.condition is :jammed or (line.condition is :parted and is_in_reach)
      expect screen(visit).contains("Press Space") == would_help
      seen.add(line.look())
      if not is_in_reach { was_out_of_reach = true }
    }
  }

  expect seen.size == Look.all.size and was_out_of_reach
}

test "the wind's arrow points the way that it drives the boats" {
  var arrows = Set<Text>()
  for seed in 0..6 {
    var game = Night(:calm, seed)
    for _ in 0..5 * ticks.per_second { game.step() }
    arrow = if game.harbor.boat(:osprey).x > quay.Berth.osprey.x() { "→" } else { "←" }
    expect screen(game).contains("Wind 12 kn {arrow}")
    arrows.add(arrow)
  }

  expect arrows.size == 2
}

test "a ferry is announced with its heading" {
  var game = Night(:calm, 1)
  while game.weather.ferry(game.now) is none { game.step() }
  is_eastbound = game.weather.ferry(game.now)?.heading == :east
  expect screen(game).contains(if is_eastbound { "FERRY WAKE →→→" } else { "FERRY WAKE ←←←" })
}

test "the screen warns of every turn of the wind for 8 seconds, and of every wake for 7" {
  var game = Night(each(weather.Forecast.all), each(0..3))
  var wind_notice = 0, ferry_notice = 0, last_wind = 0.0
  while not game.is_over() {
    top = Text(screen(game).lines()[0])
    wind = game.weather.wind(game.now)
    if wind * last_wind < 0.0 { expect wind_notice >= 8 * ticks.per_second }
    if wind != 0.0 {
      wind_notice = if top.contains("Wind turning") { wind_notice + 1 } else { 0 }
      last_wind = wind
    }

    ferry_notice = if top.contains("FERRY") { ferry_notice + 1 } else { 0 }
    if game.weather.ferry(game.now) is some(ferry) {
      expect top.contains(if ferry.heading is :east { "→→→" } else { "←←←" })
    }

    if [0.0, quay.length].any(x => game.weather.sea(x, game.now).surge != 0.0) {
      expect ferry_notice > 7 * ticks.per_second
    }

    expect not top.contains("…")
    game.step()
  }
}

test "nothing is cut short in 80 columns" {
  var game = Night(:gale, 1)
  while not game.is_over() {
    if game.now % 20 == 0 {
      game.hand.run_to(quay.moorings[game.now / 100 % 12])
      expect not screen(game).contains("…")
    }

    game.step()
  }
}

// The row of advice, without the count of fenders that ends it.
fn advice_on(game: Night) -> Text {
  row = Text(screen(game).lines()[2])
  words = row.strip_suffix(" Fenders {game.fenders.carried()}") else panic("{row} has no count")
  expect not words.contains("…")
  Text(words.trim())
}

fn Night.finish(edit self) {
  while @hand.activity() is not :standing { @step() }
}

fn Night.shift_fender_at(edit self, mooring: Mooring) {
  @hand.run_to(mooring)
  @hand.work(:shift_fender)
  @finish()
}

test "F's progress is shown as a knot's is, both hanging and taking back" {
  var game = Night(:calm, 1)
  for _ in 0..2 {
    game.hand.work(:shift_fender)
    for done in 0..20 {
      expect advice_on(game) == "Working on it {"█".repeat(done)}{"░".repeat(20 - done)}"
      game.step()
    }

    expect not advice_on(game).contains("Working")
  }
}

const no_fender = "There's no fender to hang."

// Night 7's gale, with fenders between Pip and Osprey, between Wren and Gin Fizz and at the east
// pier.
fn with_all_hung() -> Night {
  var game = Night(:gale, 7)
  for index in [4, 9, 11] { game.shift_fender_at(quay.moorings[index]) }
  game
}

test "with no fender to hang, the advice says so for three seconds, unless the line is in trouble" {
  var game = with_all_hung()
  (clock, first) = each(
    ("23:15", no_fender),
    ("00:00", no_fender),
    ("01:00", "It has parted. Press Space to knot it."),
  )

  while weather.clock(game.now) != clock { game.step() }
  game.hand.run_to(quay.moorings[0])
  game.hand.work(:shift_fender)
  while game.hand.activity() is not :standing {
    expect not advice_on(game).contains("Working") and advice_on(game) != no_fender
    game.step()
  }

  expect advice_on(game) == first
  for count in 0..70 {
    is_sound = game.harbor.line(game.hand.at).look() is :slack | :taut
    expect (advice_on(game) == no_fender) == (is_sound and count < 59)
    game.step()
  }
}

test "a knock that's taken and a burst are news, which names the gap" {
  (forecast, seed, index, expected) = each<(weather.Forecast, Int, Int, List<Text>)>(
    (
      :calm,
      6,
      4,
      [
        "Thump! The fender between Pip and Osprey takes a knock.",
        "The fender between Pip and Osprey takes a knock, and bursts!",
      ],
    ),
    (:calm, 2, 4, ["Rubbing has burst the fender between Pip and Osprey."]),
    (
      :gale,
      7,
      11,
      [
        "Thump! The fender at the east pier takes a knock.",
        "The fender at the east pier takes a knock, and bursts!",
      ],
    ),
  )

  var game = Night(forecast, seed), told = List<Text>()
  game.shift_fender_at(quay.moorings[index])
  while not game.is_over() {
    before = game.fenders
    game.step()
    if game.fenders == before { continue }

    // Trouble with the hand's own line would come first.
    var visit = copy game
    visit.hand.run_to(
      quay.moorings.first_where(it => game.harbor.line(it).look() is :slack)
        else panic("no line is slack")
    )
    if advice_on(visit).contains("fender") { told.push_unique(advice_on(visit)) }
  }

  expect told == expected
}

test "the news of a fender in any gap fits beside the count" {
  gap = each(quay.gaps)
  event = each<FenderEvent>(:fend(gap, 50), :burst(gap, true), :burst(gap, false))
  words = headline(:fender(event)) else panic("it isn't news")
  expect words.contains(gap_name(gap)) and " {words}  Fenders 3 ".char_count() <= 80
}

test "the advice stops saying that there's no fender as soon as one is taken back" {
  var game = with_all_hung()
  game.shift_fender_at(quay.moorings[7])
  expect advice_on(game) == no_fender
  for _ in 0..2 {
    game.shift_fender_at(quay.moorings[9])
    expect advice_on(game) != no_fender
  }
}
