import ./ticks
import ./hand

fn lines_of(game: Night) -> List<Text> {
  var frame = Frame.new((80, rows))
  draw(edit frame, game)
  frame.text().lines().map(line => Text(line))
}

// What's on the screen in this line's place.
fn shown(readings: Str, mooring: Mooring) -> Text {
  first = 1 + 13 * Int(mooring.berth) + 6 * Int(mooring.side)
  var text = ""
  for char in readings.pad_end(200).char_list()[first..first + 6] { text.push_char(char) }
  text
}

test "all six boats and twelve lines fit in 80 columns" {
  expect lines_of(Night(:calm, 1)) == [
    "  1 Marigold │   2 Pip    │  3 Osprey  │ 4 Provider │   5 Wren   │ 6 Gin Fizz",
    "  0.3   0.6  │ 2.2↑  0.2  │ 0.4   0.6  │ 0.2   0.6  │ 0.9   0.2  │ 0.7   0.3",
  ]
}

test "an arrow says which way a line needs to go" {
  (job, expected) = each((hand.Job.pay_out, " 1.3↑ "), (hand.Job.take_in, "-0.1↓ "))
  var game = Night(:calm, 1)
  for _ in 0..3 {
    game.hand.work(job)
    for _ in 0..3 { game.step() }
  }

  expect shown(lines_of(game)[1], game.hand.at) == expected
}

test "on the screen, strain shows for 4 seconds before a jam and 20 before a line parts" {
  var game = Night(each(weather.Forecast.all), 2)
  var warned = List.filled(quay.moorings.size, 0), failures = 0
  while not game.is_over() {
    game.step()
    readings = lines_of(game)[1]
    for item in game.news.filter(item => item.at == game.now - 1) {
      (mooring, seconds) = match item.incident {
        :jam(jammed) => (jammed, 4)
        :part(parted) => (parted, 20)
        else => continue
      }

      expect warned[mooring.index()] >= seconds * ticks.per_second
      warned[mooring.index()] = 0
      failures += 1
    }

    for index, mooring in quay.moorings {
      warned[index] = if shown(readings, mooring) is "TIGHT!" | "FRAYS!" {
        warned[index] + 1
      } else {
        0
      }
    }
  }

  expect failures >= 20
}
