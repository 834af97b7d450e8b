// These tests run the real main on a fake terminal. Time is simulated, so waiting takes no time.
import sockets { FakeSignals }
import system { FakeEnv, FakeLog, FakeStdin, FakeStdout }
import tasks
import unix { FakeTerminal }
import extra/tui

with Env = FakeEnv.new(),
  Log = FakeLog.new(),
  Signals = FakeSignals.new(),
  Stdin = FakeStdin { input: [], stays_open: true },
  Stdout, Console = FakeStdout.new(),
  Terminal = FakeTerminal.new()

test "q quits, and the terminal is put back" {
  // If the q were lost, the program would rightly keep running.
  run_as_written()
  Stdin.after(2s, "q")
  expect main() == 0 and Terminal.mode is :normal
  expect Stdout.out.contains("Falling Tide")
}

test "--seed chooses the night" {
  run_as_written()
  Env.arguments = ["--seed", "1"]
  Stdin.after(1s, "\r")
  Stdin.after(2s, "q")
  Stdin.after(3s, "q")
  expect main() == 0
  expect Stdout.out.contains("night 1:") and Stdout.out.contains("coil 11.3 m")
}

test "in play, capital Q twice quits with status 0" {
  run_as_written()
  Stdin.after(1s, "\r")
  Stdin.after(2s, "Q")
  Stdin.after(3s, "Q")
  Stdin.after(4s, "\x03")  // If Q did nothing, this would end the night, with another status.
  expect main() == 0 and Stdout.out.contains("PAUSED")
}

test "Esc and a quick G go home, and q then quits with status 0" {
  run_as_written()
  Stdin.after(1s, "\r")
  Stdin.after(2s, each("\x1bg", "\x1bG"))
  Stdin.after(3s, "q")
  Stdin.after(4s, "\x03")
  expect main() == 0 and Stdout.out.contains("left at 23:0")
}

test "Ctrl-C isn't a success" {
  run_as_written()
  Stdin.after(1s, "\x03")
  expect main() == 130
}

test "the terminal is put back after SIGTERM" {
  run_as_written()  // If the signal were lost, the program would rightly keep running.
  Signals.after(1s, :term)
  _ = main()
  expect Terminal.mode is :normal and Signals.exit_signal == :term
}

test "it says so if there's no terminal" {
  Terminal.attached = false
  expect main() == 1 and Log.lines.any(line => line.contains("can't use the terminal"))
}

// What a terminal has been sent, in pieces, and when it took each.
type Output { pieces: List<(MonotonicTime, List<u8>)> = [] }

fn Output.add(edit self, at: MonotonicTime, bytes: [u8]) { @pieces.push((at, copy bytes)) }

fn Output.all(self) -> List<(MonotonicTime, List<u8>)> { @pieces }

shared port Taken = Output { add, all }

// A time for which a terminal takes no output. Its start is counted from the program's.
data Stall { start: Duration, length: Duration }

type SlowTerminal { opened: MonotonicTime, stalls: List<Stall>, bytes_per_second: Int? }

SlowTerminal is Stdout {
  forward write, flush

  fn write_unbuffered(self, data: [u8], _more_ms: Int) -> Stdout.write_unbuffered {
    var done = Clock.monotonic() - @opened
    if @bytes_per_second is some(rate) { done += 1s * data.size / rate }
    for stall in @stalls.sorted_by(it => it.start) {
      if stall.start <= done { done = max(done, stall.start + stall.length) }
    }

    if tasks.sleep(@opened + done - Clock.monotonic()) is not :woke { return :canceled }
    Taken.add(Clock.monotonic(), data)
    :done
  }
}

// A frame of the night as the terminal showed it: when, its clock, its top row, the strip's
// readings, and its row of keys.
data Sight { at: MonotonicTime, minute: Int, top: Text, readings: List<Text>, keys: Text }

// Begins night 6 a second after the program starts, in the smallest window. Presses Ctrl-C after
// `length`, and returns each frame that the terminal showed of the night, and its last screen.
fn watch(length: Duration, stalls: [Stall], bytes_per_second: Int? = none) -> (List<Sight>, Text) {
  run_as_written()
  Env.arguments = ["--seed", "6"]
  Terminal.rows = 22
  Stdin.after(1s, "\r")
  Stdin.after(length, "\x03")
  pieces = with Taken = Output {} {
    with Stdout = SlowTerminal { opened: Clock.monotonic(), stalls, bytes_per_second } {
      _ = main()
    }

    Taken.all()
  }

  var pane = tui.Pane.new(80, 22, 0), sights = List<Sight>(), screen = ""
  for (at, bytes) in pieces {
    _ = pane.push(bytes)
    screen = pane.frame(0).text()
    rows = screen.lines()
    if not screen.contains(" Fenders ") { continue }
    sights.push(Sight {
      at,
      minute: minute_of(rows[0][1..6]),
      top: rows[0],
      readings: readings_in(rows[2]),
      keys: rows[21],
    })
  }

  (sights, screen)
}

// The minutes from 23:00 to a time such as "02:15".
fn minute_of(clock: Str) -> Int {
  [some(hours), some(minutes)] = clock.split(':').map(part => part.to_int()) else {
    panic("{clock} isn't a time")
  }

  (hours + 1) % 24 * 60 + minutes
}

// What the strip says of each line, from west to east.
fn readings_in(row: Str) -> List<Text> {
  cells = row.pad_end(80).char_list()
  List.filled_by(12, index => {
    first = index / 2 * 13 + 1 + index % 2 * 6
    Text(cells[first..first + 6].map(cell => "{cell}").join("").trim())
  })
}

// How long after the program's start the clock first shows this, if the terminal keeps up.
fn time_of(clock: Str) -> Duration { 1s + 600ms * minute_of(clock) }

// Checks that the clock never leaps, and that the frame before each jam or parting has its warning.
// Returns the lines that jammed.
fn expect_warnings(sights: [Sight]) -> Set<Int> {
  var jammed = Set<Int>()
  for index in 1..sights.size {
    (before, now) = (sights[index - 1], sights[index])
    expect 0 <= now.minute - before.minute <= 1
    for line, reading in now.readings {
      if reading is "JAM" | "FRAYS!" and jammed.add(line) {
        expect before.readings[line] == "TIGHT!"
      }

      if reading == "BROKE" { expect before.readings[line] is "FRAYS!" | "BROKE" }
    }
  }

  jammed
}

test "after a stall at 23:45, each of Osprey's lines reads TIGHT! before it jams" {
  set_time_limit(120s)
  (sights, _) = watch(time_of("00:05") + 10s, [Stall { start: time_of("23:45"), length: 10s }])
  expect expect_warnings(sights).has_all(Set.of([4, 5]))
}

test "a minute's stall costs nothing, then or by morning" {
  set_time_limit(120s)
  stall = Stall { start: time_of("23:30"), length: 60s }
  (sights, last) = watch(time_of("05:30") + 62s, [stall])
  first_after = sights.find_where(sight => sight.at - sights[0].at > 60s) else panic("it hung")
  expect sights[first_after..first_after + 20].all(sight => sight.top.ends_with("Damage £0"))
  expect not expect_warnings(sights).is_empty() and last.contains("Total £1,970")
}

test "at 2 KB a second, each line gives its warning before it jams or parts" {
  set_time_limit(120s)
  (sights, last) = watch(2h, [], bytes_per_second: 2000)
  expect expect_warnings(sights).has(11) and last.contains("Total £1,970")
}

test "P in a stall pauses the night where the stall found it" {
  Stdin.after(4s, "p")
  (sights, _) = watch(15s, [Stall { start: 1s, length: 13s }])
  expect sights.last() is some(last) and last.keys.contains("PAUSED") and last.minute == 0
}

test "SIGTERM in a stall ends the program" {
  Signals.after(5s, :term)
  started = Clock.monotonic()
  _ = watch(1h, [Stall { start: 2s, length: 1h }])
  expect Signals.exit_signal == :term and Clock.monotonic() - started < 10s
}
