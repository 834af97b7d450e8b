// That the strip always shows a line's strain, its jam and its parting.
import ../hand { Activity, Hand }
import ../night { Night }
import ../quay
import ../rope
import ../strip { alarms_on }
import ./player { Player, down, left, right, up, window_sizes }

// The alarm that a line should have. It's under strain once it's stretched by 5 cm.
fn alarm_for(line: rope.Line) -> Text {
  is_strained = line.distance - line.paid_out >= 50
  match line.condition {
    :running => if is_strained { "TIGHT!" } else { "" }
    :jammed => if is_strained { "FRAYS!" } else { "JAM" }
    :parted => "BROKE"
  }
}

pub fn alarms_due(game: Night) -> List<Text> { game.harbor.lines.map(line => alarm_for(line)) }

// A player who has pressed nothing until all four alarms are due at once.
fn in_trouble() -> Player {
  var player = Player(1, :gale)
  player.skip_until(game => Set.of(alarms_due(game).filter(alarm => alarm != "")).size == 4)
  player
}

test "the screen shows every line's alarm, at every width to 250 and every height to 80" {
  var player = in_trouble()
  for size in window_sizes() {
    player.session.resize(size)
    expect alarms_on(player.frame()) == alarms_due(player.state.night)
  }
}

test "the screen shows every line's alarm, wherever the hand is and whatever it's doing" {
  (keys, activity) = each<(Str, Activity)>(
    ("", :standing),
    ("p", :standing),
    (left, :running(:west)),
    (right, :running(:east)),
    (down, :working(:pay_out)),
    (up, :working(:take_in)),
    (" ", :working(:mend)),
    ("f", :working(:shift_fender)),
  )

  var player = in_trouble()
  player.session.resize(each((80, 22), (160, 40)))
  for mooring in quay.moorings {
    is_end_of_quay = (mooring.index(), keys) == (0, left) or (mooring.index(), keys) == (11, right)
    if is_end_of_quay { continue }
    player.state.resume()
    player.state.night.hand = Hand(mooring)
    _ = player.screen()
    player.press(keys)
    expect player.state.night.hand.activity() == activity
    expect alarms_on(player.frame()) == alarms_due(player.state.night)
  }
}

test "a player who never stops sees 4 seconds of strain before a jam, and 20 before a line parts" {
  set_time_limit(120s)
  var player = Player(1), warned = [0; 12], jams = 0, partings = 0
  while partings < 3 {
    expect player.state.phase == :playing
    if player.state.night.hand.activity() is :standing { player.press("1{up} 6{down}{up}") }

    before = player.state.night.harbor.lines
    alarms = alarms_on(player.draw_tick())
    expect alarms == alarms_due(player.state.night)
    for index, line in player.state.night.harbor.lines {
      if line.condition != before[index].condition {
        match line.condition {
          :jammed => {
            expect warned[index] >= 80
            jams += 1
          }
          :parted => {
            expect warned[index] >= 400
            partings += 1
          }
          :running => {}
        }

        warned[index] = 0
      } else {
        warned[index] = if alarms[index] is "TIGHT!" | "FRAYS!" { warned[index] + 1 } else { 0 }
      }
    }
  }

  expect jams >= partings
}
