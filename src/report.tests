import ./harbor { Incident }
import ./quay { Mooring }

fn lines_of(ledger: Ledger) -> List<Text> {
  var session = ui.Session.new((76, 14))
  frame = session.render((edit provider) => with ui.View = edit provider { show(ledger) })
  frame.text().lines().map(line => Text(line))
}

test "every owner gets an entry, even with nothing to report" {
  lines = lines_of(Ledger())
  for index, berth in Berth.all {
    expect lines[2 * index].starts_with(berth.boat) and lines[2 * index].ends_with(" £0")
    expect lines[2 * index].contains("no damage") and lines[2 * index + 1].contains(berth.owner)
  }

  expect lines[13].starts_with("Not a scratch") and lines[13].ends_with("Total £0")
}

test "an entry lists what happened to its boat, and the total adds up the entries" {
  var ledger = Ledger()
  for _ in 0..40 {
    ledger.record(:knock(:pip, :east, 100))
    ledger.record(:rub(:pip, :east))
    ledger.record(:hang(:pip))
  }

  ledger.record(:part(Mooring { berth: :pip, side: :east }))
  ledger.record(:knock(:wren, :west, 30))

  lines = lines_of(ledger)
  expect lines[2] == "Pip       40 knocks, rubbed 2 s, hung 2 s, 1 line parted              £1,056"
  expect lines[3] == "          young Tam Trewin: \"I saved up all summer for her.\""
  expect lines[8] == "Wren      1 knock                                                         £6"
  expect lines[13] == "The harbor master would like a word.                            Total £1,062"
}

test "a total of £99 wins the night, and £100 doesn't" {
  (speed, total, words) = each((217, 99, "A good night's work."), (218, 100, "They're all afloat"))

  var ledger = Ledger()
  ledger.record(:knock(:osprey, :west, speed))
  last = lines_of(ledger)[13]
  expect last.starts_with(words) and last.ends_with("Total £{total}")
}

test "an entry lists each kind of harm that's paid for, and no other" {
  (incident, times, found, cost) = each<(Incident, Int, Str, Int)>(
    (:knock(:wren, :west, 100), 2, "2 knocks", 50),
    (:rub(:wren, :west), 20, "rubbed 1 s", 4),
    (:hang(:wren), 20, "hung 1 s", 4),
    (:part(Mooring { berth: :wren, side: :west }), 2, "2 lines parted", 80),
    (:rub(:wren, :west), 19, "no damage", 0),
    (:hang(:wren), 19, "no damage", 0),
    (:jam(Mooring { berth: :wren, side: :west }), 1, "no damage", 0),
  )

  var ledger = Ledger()
  for _ in 0..times { ledger.record(incident) }
  expect lines_of(ledger)[8].words().list().join(" ") == "Wren {found} £{cost}"
}
