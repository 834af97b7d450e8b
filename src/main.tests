// These tests run the real main on a fake terminal. Time is simulated, so waiting takes no time.
import sockets { FakeSignals }
import system { FakeEnv, FakeLog, FakeStdin, FakeStdout }
import tasks
import unix { FakeTerminal }
import extra/tui
import ./strip { readings_in }

with Env = FakeEnv.new(),
  Log = FakeLog.new(),
  Signals = FakeSignals.new(),
  Stdin = FakeStdin { input: [], stays_open: true },
  Stdout, Console = FakeStdout.new(),
  Terminal = FakeTerminal.new()

test "q quits, and the terminal is put back" {
  // If the q were lost, the program would rightly keep running.
  run_as_written()
  Stdin.after(2s, "q")
  expect main() == 0 and Terminal.mode is :normal
  expect Stdout.out.contains("Falling Tide")
}

test "--seed chooses the night" {
  run_as_written()
  Env.arguments = ["--seed", "1"]
  Stdin.after(1s, "\r")
  Stdin.after(2s, "p")
  Stdin.after(3s, "q")
  expect main() == 0
  expect Stdout.out.contains("night 1:") and Stdout.out.contains("coil 11.3 m")
}

test "--seed takes the last night's number" {
  run_as_written()
  Env.arguments = ["--seed", "4294967295"]
  Stdin.after(1s, "q")
  expect main() == 0 and Stdout.out.contains("night 4294967295:")
}

test "a seed that isn't a night's number is refused with status 2, and nothing is drawn" {
  run_as_written()
  (seed, problem) = each(
    ("-1", "must be from 0 to 4294967295"),
    ("4294967296", "must be from 0 to 4294967295"),
    ("x", "has to be an integer"),
  )

  Env.arguments = ["--seed", seed]
  expect main() == 2 and Stdout.out.is_empty()
  expect Log.lines == ["falling-tide: --seed {problem} (see --help)"]
}

test "in play, P and then capital Q quits with status 0" {
  run_as_written()
  Stdin.after(1s, "\r")
  Stdin.after(2s, "P")
  Stdin.after(3s, "Q")
  Stdin.after(4s, "\x03")  // If Q did nothing, this would end the night, with another status.
  expect main() == 0 and Stdout.out.contains("PAUSED")
}

test "Esc and then G go home, and q then quits with status 0" {
  run_as_written()
  Stdin.after(1s, "\r")
  Stdin.after(2s, "\x1b")
  Stdin.after(2060ms, each("g", "G"))
  Stdin.after(3s, "q")
  Stdin.after(4s, "\x03")
  expect main() == 0 and Stdout.out.contains("left at 23:0")
}

test "Ctrl-C isn't a success" {
  run_as_written()
  Stdin.after(1s, "\x03")
  expect main() == 130
}

test "the terminal is put back after SIGTERM" {
  run_as_written()  // If the signal were lost, the program would rightly keep running.
  Signals.after(1s, :term)
  _ = main()
  expect Terminal.mode is :normal and Signals.exit_signal == :term
}

test "it says so if there's no terminal" {
  Terminal.attached = false
  expect main() == 1 and Log.lines.any(line => line.contains("can't use the terminal"))
}

// One write to the terminal, which is a whole frame in play, and when it began.
data Piece { bytes: List<u8>, sent: MonotonicTime }

type Output { pieces: List<Piece> = [] }

fn Output.add(edit self, take piece: Piece) { @pieces.push(piece) }

fn Output.all(self) -> List<Piece> { @pieces }

shared port Taken = Output { add, all }

// A time for which a terminal takes no output. Its start is counted from the program's.
data Stall { start: Duration, length: Duration }

type SlowTerminal { opened: MonotonicTime, stalls: List<Stall>, bytes_per_second: Int? }

SlowTerminal is Stdout {
  forward write, flush

  fn write_unbuffered(self, data: [u8], _more_ms: Int) -> Stdout.write_unbuffered {
    sent = Clock.monotonic()
    var done = sent - @opened
    if @bytes_per_second is some(rate) { done += 1s * data.size / rate }
    for stall in @stalls.sorted_by(it => it.start) {
      if stall.start <= done { done = max(done, stall.start + stall.length) }
    }

    if tasks.sleep(@opened + done - sent) is not :woke { return :canceled }
    Taken.add(Piece { bytes: copy data, sent })
    :done
  }
}

// A frame of the night as the terminal showed it: when, its clock, its top row, the strip's
// readings, and its row of keys.
data Sight { at: MonotonicTime, minute: Int, top: Text, readings: List<Text>, keys: Text }

// Begins night 6 a second after the program starts, in the smallest window, and presses Ctrl-C
// after `length`.
fn output_of(length: Duration, stalls: [Stall], bytes_per_second: Int? = none) -> List<Piece> {
  run_as_written()
  Env.arguments = ["--seed", "6"]
  Terminal.rows = 22
  Stdin.after(1s, "\r")
  Stdin.after(length, "\x03")
  with Taken = Output {} {
    with Stdout = SlowTerminal { opened: Clock.monotonic(), stalls, bytes_per_second } {
      _ = main()
    }

    Taken.all()
  }
}

// Returns each frame that the terminal showed of that night, and its last screen.
fn watch(length: Duration, stalls: [Stall], bytes_per_second: Int? = none) -> (List<Sight>, Text) {
  var pane = tui.Pane.new(80, 22, 0), sights = List<Sight>(), screen = ""
  for piece in output_of(length, stalls, bytes_per_second) {
    _ = pane.push(piece.bytes)
    screen = pane.frame(0).text()
    rows = screen.lines()
    if not screen.contains(" Fenders ") { continue }
    sights.push(Sight {
      at: piece.sent,
      minute: minute_of(rows[0][1..6]),
      top: rows[0],
      readings: readings_in(rows[2]).map(reading => Text(reading.trim())),
      keys: rows[21],
    })
  }

  (sights, screen)
}

// The minutes from 23:00 to a time such as "02:15".
fn minute_of(clock: Str) -> Int {
  [some(hours), some(minutes)] = clock.split(':').map(part => part.to_int()) else {
    panic("{clock} isn't a time")
  }

  (hours + 1) % 24 * 60 + minutes
}

// How long after the program's start the clock first shows this, if the terminal keeps up.
fn time_of(clock: Str) -> Duration { 1s + 600ms * minute_of(clock) }

// Checks that the clock never leaps, and that the frame before each jam or parting has its warning.
// Returns the lines that jammed.
fn expect_warnings(sights: [Sight]) -> Set<Int> {
  var jammed = Set<Int>()
  for index in 1..sights.size {
    (before, now) = (sights[index - 1], sights[index])
    expect 0 <= now.minute - before.minute <= 1
    for line, reading in now.readings {
      if reading is "JAM" | "FRAYS!" and jammed.add(line) {
        expect before.readings[line] == "TIGHT!"
      }

      if reading == "BROKE" { expect before.readings[line] is "FRAYS!" | "BROKE" }
    }
  }

  jammed
}

test "after a stall at 23:45, each of Osprey's lines reads TIGHT! before it jams" {
  set_time_limit(120s)
  (sights, _) = watch(time_of("00:05") + 10s, [Stall { start: time_of("23:45"), length: 10s }])
  expect expect_warnings(sights).has_all(Set.of([4, 5]))
}

test "a minute's stall costs nothing, then or by morning" {
  set_time_limit(120s)
  stall = Stall { start: time_of("23:30"), length: 60s }
  (sights, last) = watch(time_of("05:30") + 62s, [stall])
  first_after = sights.find_where(sight => sight.at - sights[0].at > 60s) else panic("it hung")
  expect sights[first_after..first_after + 20].all(sight => sight.top.ends_with("Damage £0"))
  expect not expect_warnings(sights).is_empty() and last.contains("Total £1,970")
}

test "at 2 KB a second, each line gives its warning before it jams or parts" {
  set_time_limit(480s)
  (sights, last) = watch(2h, [], bytes_per_second: 2000)
  expect expect_warnings(sights).has(11) and last.contains("Total £1,970")
}

test "P in a stall pauses the night where the stall found it" {
  Stdin.after(4s, "p")
  (sights, _) = watch(15s, [Stall { start: 1s, length: 13s }])
  expect sights.last() is some(last) and last.keys.contains("PAUSED") and last.minute == 0
}

test "SIGTERM in a stall ends the program" {
  Signals.after(5s, :term)
  started = Clock.monotonic()
  _ = watch(1h, [Stall { start: 2s, length: 1h }])
  expect Signals.exit_signal == :term and Clock.monotonic() - started < 10s
}

// Checks that this terminal is sent every frame that a quick one is, and that the night never
// hurries. So whatever view.tests finds on the screen in each tick is shown, however slowly.
fn expect_every_frame(stalls: [Stall], rate: Int?) {
  quick = output_of(3s, [])
  frames = quick.size - 1  // The last piece comes after Ctrl-C.

  // This is time enough for those frames, if the night goes on as soon as the terminal does.
  var length = 4s + stalls.sum(stall => stall.length)
  if rate is some(bytes_per_second) {
    length += 1s * quick.sum(piece => piece.bytes.size) / bytes_per_second + 50ms * frames
  }

  slow = output_of(length, stalls, rate)
  expect slow.size > frames
  for index in 0..frames {
    is_same_frame = slow[index].bytes == quick[index].bytes
    expect is_same_frame

    // A late tick may be followed by a prompt one, so the night can gain that much and no more.
    for earlier in 2..index {
      expect slow[index].sent - slow[earlier].sent >= quick[index].sent - quick[earlier].sent - 50ms
    }
  }
}

test "a slow terminal gets every frame, whether it's held up for a moment or a minute" {
  set_time_limit(120s)
  stall = Stall { start: 1520ms, length: each(0ms, 70ms, 490ms, 510ms, 60s) }
  expect_every_frame([stall], each<Int?>(none, 500, 2000, 30_000))
}

type StallStart = Int where 0 <= it <= 6000   // in milliseconds
type StallLength = Int where 0 <= it <= 5000  // likewise
type Rate = Int where 2000 <= it <= 100_000   // in bytes a second

test "a slow terminal gets every frame, however it stalls and crawls" (
  holds: List<(StallStart, StallLength)>,
  rate: Rate?,
) {
  set_time_limit(120s)
  stalls = holds.first_items(4).map(((start, length)) => Stall {
    start: Duration.from_ms(start),
    length: Duration.from_ms(length),
  })

  expect_every_frame(stalls, rate.map(it => Int(it)))
}

// Holds this down for two seconds from then, at 30 repeats a second.
fn hold(keys: Str, from: Duration) {
  for repeat in 0..60 { Stdin.after(from + 1s * repeat / 30, keys) }
}

test "Q does nothing in play, even if it's held" {
  hold(each("q", "Q"), from: 2s)
  (sights, _) = watch(5s, [])
  expect sights.all(sight => not sight.keys.contains("PAUSED"))
  expect sights.last()?.minute == 6
}

test "Alt with N, R, G or Q only pauses, and P carries on from the same moment" {
  Stdin.after(3s, "\x1b{each("nrgqNRGQ".char_list())}")
  Stdin.after(5s, "p")
  (sights, _) = watch(7s, [])
  pause = sights.find_where(sight => sight.keys.contains("PAUSED")) else panic("it didn't pause")
  expect sights[pause].minute == 3 and sights.count(sight => sight.keys.contains("PAUSED")) == 1
  expect sights.size > pause + 1 and sights[pause + 1].top == sights[pause].top
  expect sights.last()?.minute == 6
}

// Sends these bytes this many times, as a held key does, ten minutes into night 6. Returns the game
// as it is a little later, having checked that it hasn't quit.
fn after_stroke(bytes: Str, repeats: Int) -> App {
  run_as_written()
  var state = App(6)
  state.start()
  for _ in 0..120 { state.tick() }
  for repeat in 0..repeats { Stdin.after(1ms + 1s * repeat / 30, bytes) }
  Stdin.after(300ms, "\x03")
  expect run_on_screen(edit state) == :interrupted
  state
}

test "in play, no key but Ctrl-C ends the night, with or without Alt, pressed once or held" {
  set_time_limit(120s)
  var keys = ["\x1b[A", "\x1b[B", "\x1b[C", "\x1b[D"].map(key => Text(key))
  for byte in 0..128 {
    if byte is not 3 | 26 { keys.push("{Char(u8(byte))}") }  // Ctrl-Z would suspend the test.
  }

  state = after_stroke("{each("", "\x1b")}{each(keys)}", repeats: each(1, 5))
  expect state.phase is :playing | :paused and state.seed == 6 and state.night.now >= 120
}

test "in play, Alt with any letter pauses, and does nothing more" {
  letter = "{each("abcdefghijklmnopqrstuvwxyz".char_list())}"
  state = after_stroke("\x1b{each(letter, letter.upper_ascii())}", repeats: 1)
  var untouched = App(6)
  untouched.start()
  while untouched.night.now < state.night.now { untouched.tick() }
  expect state.phase == :paused and state.night == untouched.night
}
