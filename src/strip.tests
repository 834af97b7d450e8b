// How the tests read the strip off a screen. This has its own idea of the layout, and shares no
// code with src/board.stet.
import extra/tui { Frame, Style }
import ./quay { Berth }

// The six cells that the strip's second row gives each line, from west to east. Each boat has a
// card that's a sixth of the window, with her two readings in its middle and nothing else.
pub fn readings_in(row: Str, columns: Size = 80) -> List<Text> {
  (cards, cells) = (row.split_text("│").list(), row.pad_end(columns).char_list())
  expect cards.size == 6
  card_width = columns / 6
  var readings = List<Text>()
  for index, card in cards {
    first = index * card_width + (card_width - 13) / 2 + 1
    (west, east) = (text_of(cells[first..first + 6]), text_of(cells[first + 6..first + 12]))
    expect card.trim() == "{west}{east}".trim()
    readings.append([west, east])
  }

  readings
}

fn text_of(cells: [Char]) -> Text {
  var text = ""
  for cell in cells { text.push_char(cell) }
  text
}

// The alarm that a screen shows for each line, from west to east, or "" where it shows a number.
pub fn alarms_on(frame: Frame) -> List<Text> {
  screen = frame.text()
  rows = screen.lines()
  names = rows[1].split_text("│").list()
  expect names.size == 6 and Berth.all.all(berth => names[Int(berth)].contains(berth.boat))
  readings_in(rows[2], frame.columns).map(reading => {
    is_alarm = ["TIGHT!", "JAM", "FRAYS!", "BROKE"].any(word => reading.contains(word))
    Text(if is_alarm { reading.trim() } else { "" })
  })
}

// The names in the strip that are lit, from west to east. The rest have to be plain and unmarked.
pub fn lit_names_on(frame: Frame) -> List<(Text, Style)> {
  var lit = List<(Text, Style)>()
  for run in frame.runs()[1] {
    if run.style == Style {} {
      expect not run.text.contains("~")
    } else if run.text is not "│" | "●" | "○" {
      lit.push((run.text, run.style))
    }
  }

  lit
}

// What the row of names shows in each gap, from west to east. A bare pier has nothing.
pub fn gap_marks_on(frame: Frame) -> Text {
  text_of(frame.text().lines()[1].char_list().filter(cell => cell is '│' | '●' | '○'))
}
