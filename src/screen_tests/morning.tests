// The report at the end of a whole night.
import ../night { Night }
import ../quay { Berth }
import ../weather { Forecast }
import ./player { Player, down, left }

test "morning brings the report, which a late key doesn't dismiss" {
  var player = Player(1, on: :morning)
  player.press(" {down}{left}s1")
  screen = player.screen()
  expect screen.contains("Damage report") and Berth.all.all(berth => screen.contains(berth.owner))
}

test "the last tick brings every owner's own bill for the night, and their total" {
  var player = Player(1, each(Forecast.all))
  player.session.resize(each((80, 22), (160, 40)))
  player.skip_to("05:29", tick: 11)
  expect player.screen().contains("Damage £{player.state.night.ledger.total().with_commas()}")
  player.draw_ticks(1)

  (report, bills) = (player.report(), player.bills())
  for index, berth in Berth.all {
    expect report.entries[index].starts_with(berth.boat)
    expect report.remarks[index].starts_with(berth.owner)
    expect bills[index] > 0 and not report.entries[index].contains("no damage")
  }

  expect report.bills() == bills and report.total == bills.sum()
}

test "after the report, r plays the same night again and n offers the next" {
  var again = Player(1, on: :morning), next = Player(1, on: :morning)
  again.press("r")
  expect again.state.phase == :playing and again.state.night == Night(:calm, 1)
  next.press("n")
  expect next.state.phase == :briefing and next.state.night == Night(:calm, 2)
}
