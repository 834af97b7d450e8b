import ./incident { Incident }
import ./quay { Gap, Mooring }

fn lines_of(ledger: Ledger, ending: Ending = :stayed) -> List<Text> {
  var session = ui.Session.new((76, 16))
  frame = session.render((edit provider) => with ui.View = edit provider { show(ledger, ending) })
  frame.text().lines().map(line => Text(line))
}

test "every owner gets an entry, even with nothing to report" {
  lines = lines_of(Ledger())
  for index, berth in Berth.all {
    expect lines[2 * index].starts_with(berth.boat) and lines[2 * index].ends_with(" £0")
    expect lines[2 * index].contains("no damage") and lines[2 * index + 1].contains(berth.owner)
  }

  expect lines[13].starts_with("Not a scratch") and lines[13].ends_with("Total £0")
}

test "an entry lists what happened to its boat, and the total adds up the entries" {
  var ledger = Ledger()
  for _ in 0..40 {
    ledger.record(:knock(:pip, :east, 100))
    ledger.record(:rub(:pip, :east))
    ledger.record(:hang(:pip))
  }

  ledger.record(:part(Mooring { berth: :pip, side: :east }))
  ledger.record(:knock(:wren, :west, 30))

  lines = lines_of(ledger)
  expect lines[2] == "Pip       40 knocks, rubbed 2 s, hung 2 s, 1 line parted              £1,056"
  expect lines[3] == "          young Tam Trewin: \"I saved up all summer for her.\""
  expect lines[8] == "Wren      1 knock                                                         £6"
  expect lines[13] == "The harbor master would like a word.                            Total £1,062"
}

test "a total of £99 wins the night, and £100 doesn't" {
  (speed, total, words) = each((217, 99, "A good night's work."), (218, 100, "They're all afloat"))

  var ledger = Ledger()
  ledger.record(:knock(:osprey, :west, speed))
  last = lines_of(ledger)[13]
  expect last.starts_with(words) and last.ends_with("Total £{total}")
}

test "an owner is put out by a bill of £99, and furious at £100, however the night ended" {
  (speed, bill, words) =
    each((217, 99, "Bruising. She'll live."), (218, 100, "Every glass aboard. Every one."))

  var ledger = Ledger()
  ledger.record(:knock(:gin_fizz, :east, speed))
  lines = lines_of(ledger, each(Ending.all))
  expect lines[10].starts_with("Gin Fizz") and lines[10].ends_with(" £{bill}")
  expect lines[11].trim() == "Dr Lindqvist: \"{words}\""
}

test "no total wins a night that was left, and the rest of the report is the same" {
  (ending, words) = each<(Ending, Str)>(
    (:went_home, "You went home before morning, so the night isn't won. "),
    (:left_lines, "You left the lines before 02:20, so the night isn't won. "),
  )
  (speed, total) = each<(Size?, Int)>((none, 0), (30, 6), (217, 99))

  var ledger = Ledger()
  if speed is some(cm_per_second) { ledger.record(:knock(:osprey, :west, cm_per_second)) }
  (early, usual) = (lines_of(ledger, ending), lines_of(ledger))
  expect early[13].starts_with(words)
  expect early[13].ends_with("Total £{total}")
  expect early[..13] == usual[..13] and early[14..] == usual[14..]
}

test "from £100 up, the verdict is the same however the night ended" {
  (total, words) = each(
    (100, "They're all afloat, and you still have a job."),
    (499, "They're all afloat, and you still have a job."),
    (500, "The harbor master would like a word."),
    (1499, "The harbor master would like a word."),
    (1500, "The boatyard sends you flowers."),
  )

  expect verdict(total, each(Ending.all)) == words
}

test "an entry lists each kind of harm that's paid for, and no other" {
  (incident, times, found, cost) = each<(Incident, Int, Str, Int)>(
    (:knock(:wren, :west, 100), 2, "2 knocks", 50),
    (:rub(:wren, :west), 20, "rubbed 1 s", 4),
    (:hang(:wren), 20, "hung 1 s", 4),
    (:part(Mooring { berth: :wren, side: :west }), 2, "2 lines parted", 80),
    (:rub(:wren, :west), 19, "no damage", 0),
    (:hang(:wren), 19, "no damage", 0),
    (:jam(Mooring { berth: :wren, side: :west }), 1, "no damage", 0),
  )

  var ledger = Ledger()
  for _ in 0..times { ledger.record(incident) }
  expect lines_of(ledger)[8].words().list().join(" ") == "Wren {found} £{cost}"
}

// The lines below the total, after these incidents, and after fenders took knocks of these speeds.
fn last_lines(incidents: [Incident], fended: [(Gap, Size)] = []) -> List<Text> {
  var ledger = Ledger()
  for (gap, speed) in fended { ledger.record_fended(gap, speed) }
  for incident in incidents { ledger.record(incident) }
  lines_of(ledger)[14..].filter(line => line != "")
}

test "a line on knocks is left out if it has none to tell of" {
  expect last_lines([:rub(:wren, :west), :hang(:pip)]) == []
  expect last_lines([], fended: [(2, 100)]) == ["Fenders took 1 knock and saved £50."]
  expect last_lines([:knock(:marigold, :west, 100)])
    == ["Most paid for knocks: the west pier, £25."]
}

test "a fender at a pier saves one owner's share" {
  expect last_lines([], fended: [(0, 100), (6, 30)]) == ["Fenders took 2 knocks and saved £31."]
}

test "the dearest gap counts both boats' shares, and the westernmost wins a tie" {
  (speed, words) = each((150, "between Wren and Gin Fizz, £50."), (152, "the east pier, £51."))
  knocks: List<Incident> = [
    :knock(:gin_fizz, :east, speed),
    :knock(:wren, :east, 100),
    :knock(:gin_fizz, :west, 100),
  ]
  expect last_lines(knocks) == ["Most paid for knocks: {words}"]
}
