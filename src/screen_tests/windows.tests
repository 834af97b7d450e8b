// That every screen fits its window.
import ../weather { Forecast }
import ./player { Player, Screen, window_sizes }

test "every screen fits the smallest window" {
  var player = Player(1, on: each(Screen.all.filter(screen => screen is not :too_small)))
  expect not player.screen().contains("…")
}

test "every screen fits the smallest window, however long the night's number and its bills" {
  seed = each<u32>(0, 99_999, 20_270_109, 999_999_999, 4_294_967_295)
  var player = Player(seed, each(Forecast.all), on: :briefing)
  expect not player.screen().contains("…")
  player.press("\r")
  player.skip_to("05:29", tick: 11)
  for keys in ["", "p", "p"] {
    player.press(keys)
    expect not player.screen().contains("…")
  }

  player.draw_ticks(1)
  expect player.screen().contains("report for night {seed} ") and not player.screen().contains("…")
}

test "the briefing shows all of a ten-digit night's number" {
  var player = Player(4_294_967_295, on: :briefing)
  expect player.screen().contains("night 4294967295:")
}

test "the briefing and the row of keys explain fenders, in the smallest window" {
  var player = Player(1, on: :briefing)
  for words in ["three fenders. F hangs one", "Space mend  p pause", "Gale warning", "q quit"] {
    expect player.screen().contains(words)
  }

  player.press("\r")
  expect player.screen().lines()[21]
    == " ←→ run  1-6 go to a boat  ↓ let out  ↑ take in  Space mend  f fender  p pause"
}

test "the paused row and the title fit every size of window, with the longest night's number" {
  set_time_limit(120s)
  var paused = Player(4_294_967_295, each(Forecast.all))
  paused.skip_to("05:00")
  paused.press("p")
  var gone = copy paused
  gone.press("g")
  forecast = gone.state.forecast().title

  for (columns, rows) in window_sizes() {
    paused.session.resize((columns, rows))
    gone.session.resize((columns, rows))
    expect paused.screen().lines()[rows - 1]
      == " PAUSED   p carry on   r start again   n another night   g go home   q quit"
    expect gone.report().title == "Damage report for night 4294967295 ({forecast}), left at 05:00"
  }
}
