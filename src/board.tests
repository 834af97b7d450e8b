import ./orders { Job }
import ./strip { readings_in }
import ./ticks

fn lines_of(game: Night) -> List<Text> {
  var frame = Frame.new((80, rows))
  draw(edit frame, game)
  frame.text().lines().map(line => Text(line))
}

// What's on the screen in this line's place.
fn shown(game: Night, mooring: Mooring) -> Text { readings_in(lines_of(game)[1])[mooring.index()] }

test "all six boats and twelve lines fit in 80 columns" {
  expect lines_of(Night(:calm, 1)) == [
    "  1 Marigold │   2 Pip    │  3 Osprey  │ 4 Provider │   5 Wren   │ 6 Gin Fizz",
    "  0.3   0.6  │ 2.2↑  0.2  │ 0.4   0.6  │ 0.2   0.6  │ 0.9   0.2  │ 0.7   0.3",
  ]
}

test "an arrow says which way a line needs to go" {
  (job, expected) = each((Job.pay_out, " 1.3↑ "), (Job.take_in, "-0.1↓ "))
  var game = Night(:calm, 1)
  for _ in 0..3 {
    game.hand.work(job)
    for _ in 0..3 { game.step() }
  }

  expect shown(game, game.hand.at) == expected
}

test "on the screen, strain shows for 4 seconds before a jam and 20 before a line parts" {
  var game = Night(each(weather.Forecast.all), 2)
  var warned = List.filled(quay.moorings.size, 0), failures = 0
  while not game.is_over() {
    game.step()
    readings = readings_in(lines_of(game)[1])
    for item in game.news.filter(item => item.at == game.now - 1) {
      (mooring, seconds) = match item.story {
        :incident(:jam(jammed)) => (jammed, 4)
        :incident(:part(parted)) => (parted, 20)
        else => continue
      }

      expect warned[mooring.index()] >= seconds * ticks.per_second
      warned[mooring.index()] = 0
      failures += 1
    }

    for index, reading in readings {
      warned[index] = if reading is "TIGHT!" | "FRAYS!" { warned[index] + 1 } else { 0 }
    }
  }

  expect failures >= 20
}

// The height of a boat's cleats with her at rest in her berth. Once her keel touches the mud, she
// goes down a fifth as fast as the tide, until she's 15 cm into it.
fn resting_height(berth: Berth, now: weather.Tick) -> F64 {
  (tide, touching) = (weather.tide(now), quay.bed(berth.x()) + 0.6)
  waterline = if tide > touching { tide } else { touching - min((touching - tide) / 5.0, 0.15) }
  waterline + 0.8
}

// The meters that a line needs then. A post is 2 m along from its cleat, and a neighbor's cleat
// 5.2.
fn needed(mooring: Mooring, now: weather.Tick) -> F64 {
  own = resting_height(mooring.berth, now)
  neighbor = mooring.neighbor() else return (0.2 - own).hypot(2.0)
  (resting_height(neighbor, now) - own).hypot(5.2)
}

test "all night, a number is the meters that its line would have to spare with her boat at rest" {
  mooring = each(quay.moorings)
  ticks_per_key = each(12, 150)  // One soon empties the coil, and one keeps pace with the ebb.
  var game = Night(:calm, 1), numbers = 0
  game.hand.run_to(mooring)
  while not game.is_over() {
    if game.now % ticks_per_key == 0 { game.hand.work(:pay_out) }
    game.step()
    line = game.harbor.line(mooring)
    if line.look() is not :slack | :taut { continue }

    text = shown(game, mooring)
    number = text[..4].trim().to_float() else panic("{text} isn't a number")
    spare = F64(line.paid_out) / 1000.0 - needed(mooring, game.now)

    // From 10 m there's no room for the tenths.
    expect if number < 10.0 { number.is_near(spare, 0.052) } else { -0.052 < spare - number < 1.0 }
    expect text[4..].trim() == if number < 0.2 { "↓" } else if number > 1.0 { "↑" } else { "" }
    numbers += 1
  }

  expect numbers > weather.night_ticks / 2
}

test "the reading that's highlighted is the line that the next key will work" {
  mooring = each(quay.moorings)
  var game = Night(:calm, 1), frame = Frame.new((80, rows))
  game.hand.run_to(mooring)
  draw(edit frame, game)
  lit = frame.runs()[1].filter(run => run.style.reverse).map(run => run.text)
  expect lit == [shown(game, mooring)]
}
