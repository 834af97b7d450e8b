import ./harbor { edges_in }
import ./weather

fn night_at(now: Int) -> Night {
  var game = Night(:fresh, 1)
  for _ in 0..now { game.step() }
  game
}

fn lines_of(game: Night, size: (Int, Int) = (80, 18)) -> List<Text> {
  var frame = Frame.new(size)
  draw(edit frame, game)
  frame.text().lines().map(line => Text(line))
}

// The lowest row that has part of a boat in it, east of the mud bank.
fn hull_row(game: Night) -> Int? {
  lines_of(game).find_last_where(
    line => line.pad_end(400).char_list()[30..].any(char => char is '█' | '▀' | '▄')
  )
}

test "the boats go down with the tide" {
  expect hull_row(night_at(0)) == 5
  expect hull_row(night_at(weather.night_ticks)) == 13
}

test "the scene can be drawn at any size, all night" {
  size = each((0, 0), (1, 1), (80, 16), (200, 60))
  var game = Night(:gale, 1)
  while not game.is_over() {
    if game.now % 200 == 0 { expect lines_of(game, size).size <= size.1 }
    game.step()
  }
}

fn Night.picture(self) -> Text { lines_of(self, (160, 18)).join("\n") }

test "each post is drawn, and shows what has become of its line" {
  var game = Night(:calm, 1)
  expect game.picture().count("┳") == 11  // The hand stands in front of the twelfth.
  for (look, mark) in [(Look.strained, "!"), (Look.parted, "x")] {
    expect not game.picture().contains(mark)
    while not game.harbor.lines.any(line => line.look() == look) { game.step() }
    expect game.picture().contains(mark)
  }
}

test "a boat is named, and says so when she hangs" {
  var game = Night(:calm, 1)
  expect game.picture().contains("3 Osprey")
  while not game.harbor.is_hanging(:osprey) { game.step() }
  expect game.picture().contains("Osprey hangs!")
}

test "a knock throws splinters" {
  var game = Night(:gale, 1)
  expect not game.picture().contains("*")
  while not game.news.any(item => item.story is :incident(:knock(_, _, _))) { game.step() }
  expect game.picture().contains("*")
}

test "all night, each fender is drawn in its gap between the hulls, sound or worn" {
  (columns, rows) = each((160, 16), (250, 74))
  var game = Night(:gale, 7), seen = Set<Char>()
  for index in each([0, 2, 4], [6, 8, 10], [4, 9, 11]) {
    game.hand.run_to(quay.moorings[index])
    game.hand.work(:shift_fender)
  }

  view = Camera(columns, rows, 0.0)
  while not game.is_over() {
    game.step()
    if game.now % 120 != 0 { continue }
    var marks = List<(Int, Char)>()
    for line in lines_of(game, (columns, rows)) {
      for column, char in line.char_list() {
        if char is '●' | '○' { marks.push((column, char)) }
      }
    }

    edges = edges_in(game.harbor).map(x => view.x(x))
    expect marks.size == game.fenders.all.count(fender => fender.place is :hung(_))
    for fender in game.fenders.all {
      :hung(gap) = fender.place else continue
      mark = if fender.wear >= 40 { '○' } else { '●' }
      expect marks.any(((x, char)) => char == mark and edges[2 * gap] <= x <= edges[2 * gap + 1])
      seen.add(mark)
    }
  }

  expect seen.size == 2
}
