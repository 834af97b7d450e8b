// Which nights are won: those that cost under £100, with a line worked from 02:20 on.
import ../night { Night }
import ../quay
import ../weather { Forecast }
import ./player { OrderIndex, Player, TicksBetweenKeys, down, order_keys, right }

const left_early = "You left the lines before 02:20, so the night isn't won."
const breakfast = "A good night's work. The harbor master buys you breakfast."

// Presses nothing until the report comes, and returns its verdict and its total.
fn Player.skip_to_outcome(edit self) -> (Text, Int) {
  @skip_to_report()
  report = @report()
  (report.verdict, report.total)
}

// Once the hand has arrived, presses ↓ until this many millimeters are out, and frees any jam.
fn Player.skip_letting_out(edit self, length: Int, ticks_per_key: Int) {
  loop {
    @skip_until(game => game.hand.activity() is :standing)
    line = @state.night.harbor.line(@state.night.hand.at)
    if line.paid_out >= length { return }
    @press(if line.can_mend() { " " } else { down })
    @skip_ticks(ticks_per_key)
  }
}

// Night 1, after one pass from west to east that gives each line a length of its own.
fn after_one_pass() -> Player {
  var player = Player(1)
  for index, tenths in [61, 55, 74, 69, 75, 73, 69, 76, 61, 75, 68, 79] {
    player.press(if index == 0 { "1" } else { right })
    player.skip_ticks(3)
    player.skip_letting_out(100 * tenths - 150, ticks_per_key: 3)
  }

  expect weather.clock(player.state.night.now).starts_with("23:")
  player
}

test "a night that's tended until morning is still won" {
  var player = Player(3)
  player.state.night = night.tended_night()
  player.draw_ticks(1)
  expect player.report().verdict.starts_with("Not a scratch.")
}

test "no night is won by ignoring the lines and going home before the damage mounts" {
  var player = Player(each<u32>(2, 6, 7), each(Forecast.all))
  while player.state.night.ledger.total() < 100 {
    var leaver = copy player
    leaver.press("pg")
    expect leaver.report().verdict.starts_with("You went home before morning")
    player.skip_ticks(60)
  }
}

test "one pass can keep the bill under £100, but doesn't win the night" {
  var player = after_one_pass(), fidgety = copy player
  (verdict, total) = player.skip_to_outcome()
  expect total < 100 and verdict == left_early

  fidgety.skip_to("02:15")
  fidgety.press(down)
  fidgety.skip_to("05:20")
  fidgety.press("1f")
  expect fidgety.skip_to_outcome() == (left_early, total)
}

test "one more ↓ from 02:20 on wins that night, for the same total" {
  var player = after_one_pass(), absent = copy player
  player.skip_to(each("02:20", "02:21", "05:20"))
  player.press(down)
  expect player.skip_to_outcome() == (breakfast, absent.skip_to_outcome().1)
}

test "going home under £100 keeps its own verdict, whenever the lines were left" {
  var player = after_one_pass()
  player.skip_to("02:21")
  player.press(each("", down))
  player.skip_to("05:00")
  player.press("pg")
  expect player.report().verdict == "You went home before morning, so the night isn't won."
}

test "7 m on every line, out and back, doesn't win night 158" {
  var player = Player(158)
  player.skip_ticks(400)
  for mooring in quay.moorings.filter(it => it.side is :west)
      + quay.moorings.filter(it => it.side is :east).reversed() {
    while player.state.night.hand.destination() != mooring {
      player.press("{Int(mooring.berth) + 1}")
      player.skip_ticks(6)
    }

    player.skip_ticks(6)
    player.skip_letting_out(7000, ticks_per_key: 6)
  }

  expect weather.clock(player.state.night.now).starts_with("01:")
  (verdict, total) = player.skip_to_outcome()
  expect total < 100 and verdict == left_early
}

type TicksEarly = Int where 0 <= it <= 40

// Whether a tick let out, took in, freed or knotted any line.
fn was_worked(before: Night, after: Night) -> Bool {
  quay.moorings.any(mooring => {
    (was, now) = (before.harbor.line(mooring), after.harbor.line(mooring))
    now.paid_out != was.paid_out or (now.condition is :running and was.condition is not :running)
  })
}

// Comes back after the pass on night 1, this many ticks before 02:20, and types these keys with
// these delays after them, in ticks.
fn audit_verdict(ticks_early: Int, presses: [(Char, Int)]) {
  var player = after_one_pass(), has_worked_late = false, due = 2400 - ticks_early, typed = 0
  while player.state.phase is :playing {
    while player.state.night.now == due and presses.get(typed) is some((key, delay)) {
      player.press("{key}")
      (typed, due) = (typed + 1, due + delay)
    }

    before = copy player.state.night
    player.skip_ticks(1)
    is_late = "02:20" <= weather.clock(before.now) < "23:00"
    if is_late and was_worked(before, player.state.night) { has_worked_late = true }
  }

  (verdict, total) = player.skip_to_outcome()
  expect (verdict == left_early) == (total < 100 and not has_worked_late)
  expect (verdict == breakfast) == (total < 100 and has_worked_late)
}

test "no key wins a night, on either side of 02:20, unless it changes a line from then on" {
  set_time_limit(120s)
  audit_verdict(each(0, 2, 3), [(each("swf a1".char_list()), 0)])
}

test "a cheap night is won just when a line is worked from 02:20 on, whatever is typed" (
  ticks_early: TicksEarly,
  presses: List<(OrderIndex, TicksBetweenKeys)>,
) {
  set_time_limit(120s)
  audit_verdict(
    ticks_early,
    presses.first_items(12).map(((index, delay)) => (order_keys[index], Int(delay))),
  )
}
