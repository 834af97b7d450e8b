// The words around the picture: the weather above it, and the hand's line and some advice below.
import extra/term_ui as ui
import extra/tui { Style }
import ./board
import ./night { Night, Story }
import ./palette
import ./picture { Rgb }
import ./quay { Berth, Gap, Mooring, Side }
import ./ticks
import ./weather { Tick }

pub fn pounds(amount: Int) -> Text { "£{amount.with_commas()}" }

pub fn show_weather(game: Night) {
  ui.row(gap: 2, () => {
    ui.label(" {weather.clock(game.now)}", style: Style { bold: true })
    ui.label(tide_text(game.now))
    ui.label(wind_text(game.weather.wind(game.now)))
    ui.label(
      warning(game),
      style: Style { color: palette.caution.color(), bold: true },
      width: :fill,
    )
    ui.label("Damage {pounds(game.ledger.total())} ", style: Style { bold: true })
  })
}

// The depth above low water, with more arrows the faster it's falling.
fn tide_text(now: Tick) -> Text {
  soon = min(now + ticks.per_second, weather.night_ticks)
  arrows = ((weather.tide(now) - weather.tide(soon)) * 80.0).round().to_int_clamped(0, 3)
  "Tide {(weather.tide(now) - weather.low_water).to_fixed(1)} m {"↓".repeat(arrows).pad_end(3)}"
}

fn wind_text(knots: F64) -> Text {
  "Wind {knots.abs().to_fixed(0).pad_start(2)} kn {if knots < 0.0 { "←" } else { "→" }}"
}

fn warning(game: Night) -> Str {
  warning_of(game.weather.ferry(game.now)?.heading, game.weather.is_wind_turning(game.now))
}

// Neither warning may hide the other. Together they fit in 80 columns only without "WAKE".
table warning_of(ferry_heading: Side?, is_wind_turning: Bool) -> Str {
  some(:east) | false => "FERRY WAKE →→→"
  some(:west) | false => "FERRY WAKE ←←←"
  none        | false => ""
  some(:east) | true  => "FERRY →→→  Wind turning"
  some(:west) | true  => "FERRY ←←←  Wind turning"
  none        | true  => "Wind turning"
}

pub fn show_line(game: Night) {
  mooring = game.hand.destination()
  line = game.harbor.line(mooring)
  tied_to = if mooring.neighbor() is some(berth) { berth.boat } else { "the wall" }

  // The coil gets what rounding leaves, so that the two always add up on the screen too.
  out = (line.paid_out + 50) / 100
  ui.row(() => {
    ui.label(" {line_name(mooring)}, to {tied_to}", style: Style { bold: true }, width: :fill)
    ui.label(
      "out {meters(out)}   coil {meters(line.total / 100 - out)}   {line.look().name.pad_start(9)} "
    )
  })

  (words, color) = advice(game)
  ui.row(() => {
    ui.label(" {words}", style: Style { color: color.color() }, width: :fill)
    ui.label("Fenders {game.fenders.carried()} ", style: Style { bold: true })
  })
}

fn meters(tenths: Int) -> Text { "{(F64(tenths) / 10.0).to_fixed(1).pad_start(4)} m" }

fn line_name(mooring: Mooring) -> Text { "{mooring.berth.boat}'s {mooring.side.name} line" }

pub fn gap_name(gap: Gap) -> Text {
  match gap {
    quay.west_pier => "the west pier"
    quay.east_pier => "the east pier"
    else => "between {Berth.all[gap - 1].boat} and {Berth.all[gap].boat}"
  }
}

fn fender_name(gap: Gap) -> Text {
  if quay.is_at_pier(gap) { "fender at {gap_name(gap)}" } else { "fender {gap_name(gap)}" }
}

// Trouble with the hand's own line comes first, then a missing fender, then news from elsewhere,
// and then the line's trim.
fn advice(game: Night) -> (Text, Rgb) {
  mooring = game.hand.destination()
  if is_at_long_job(game) {
    done = (game.hand.progress(game.harbor) * 20.0).to_int_clamped(0, 20)
    return ("Working on it {"█".repeat(done)}{"░".repeat(20 - done)}", palette.caution)
  }

  if trouble(game, mooring) is some(words) { return (words, palette.danger) }
  if game.has_just_missed_fender() { return ("There's no fender to hang.", palette.caution) }
  if game.news.last() is some(item) and headline(item.story) is some(words) {
    return (words, palette.caution)
  }

  match board.trim(game, mooring) {
    :short => ("The tide is using this line up. Let some out with ↓.", palette.caution)
    :loose => ("She has room to swing into something. Take some in with ↑.", palette.loose)
    :good => ("This one will do for now.", palette.good)
  }
}

fn is_at_long_job(game: Night) -> Bool {
  match game.hand.activity() {
    :working(:mend) => true
    :working(:shift_fender) => game.fenders.can_shift(game.hand.gap())
    else => false
  }
}

fn trouble(game: Night, mooring: Mooring) -> Str? {
  line = game.harbor.line(mooring)
  match line.look() {
    :slack | :taut => none
    :strained if line.coil == 0 => "It's straining, and there's no rope left on the coil!"
    :strained if board.trim(game, mooring) is not :short =>
      "She's being dragged against it. Look at her other line too."
    :strained => "It's straining! Let it out with ↓ before it jams."
    :jammed => "It's jammed. Press Space to free it."
    :straining => "It's jammed, and it's going to part! Press Space to free it."
    :parted if line.can_mend() => "It has parted. Press Space to knot it."
    :parted => "It has parted, and she's too far off for it to reach."
  }
}

fn headline(story: Story) -> Text? {
  match story {
    :incident(:knock(berth, _, _)) => "Crunch! {berth.boat} takes a knock."
    :incident(:jam(mooring)) => "{line_name(mooring)} has jammed."
    :incident(:part(mooring)) => "Crack! {line_name(mooring)} has parted."
    :incident(:rub(_, _) | :hang(_)) => none
    :fender(:fend(gap, _)) => "Thump! The {fender_name(gap)} takes a knock."
    :fender(:burst(gap, true)) => "The {fender_name(gap)} takes a knock, and bursts!"
    :fender(:burst(gap, false)) => "Rubbing has burst the {fender_name(gap)}."
  }
}
