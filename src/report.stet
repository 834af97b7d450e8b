// The damage report, with an entry for every owner.
import extra/term_ui as ui
import extra/tui { Style }
import ./damage { Damage, Ledger }
import ./night { Ending }
import ./palette
import ./picture { Rgb }
import ./quay { Berth }
import ./status { gap_name, pounds }

type Mood = pleased | put_out | furious

table mood(cost: Int) -> Mood {
  0      => :pleased
  1..=99 => :put_out
  else   => :furious
}

table color_of(feeling: Mood) -> Rgb {
  :pleased => palette.good
  :put_out => palette.caution
  :furious => palette.danger
}

table remark(berth: Berth, feeling: Mood) -> Str {
  :marigold | :pleased => "There's a crab in it for you."
  :marigold | :put_out => "She's had worse from my husband."
  :marigold | :furious => "Forty years, and never a mark."
  :pip      | :pleased => "Can I do your job when I'm big?"
  :pip      | :put_out => "Mum says it'll paint over."
  :pip      | :furious => "I saved up all summer for her."
  :osprey   | :pleased => "Adequate. Carry on."
  :osprey   | :put_out => "I shall mention it at the club."
  :osprey   | :furious => "You'll hear from my solicitor."
  :provider | :pleased => "Ever thought of going to sea?"
  :provider | :put_out => "Hard to tell which dents are new."
  :provider | :furious => "That's a week's fishing gone."
  :wren     | :pleased => "Somebody was watching over her."
  :wren     | :put_out => "These things are sent to try us."
  :wren     | :furious => "I forgive you. Not today."
  :gin_fizz | :pleased => "Was there a tide?"
  :gin_fizz | :put_out => "Bruising. She'll live."
  :gin_fizz | :furious => "Every glass aboard. Every one."
}

// A small total isn't enough to win, since every night begins with no damage, and one well-timed
// pass along the quay can keep it small.
table verdict(total: Int, ending: Ending) -> Str {
  0          | :stayed     => "Not a scratch. Nobody will ever know what you did."
  1..=99     | :stayed     => "A good night's work. The harbor master buys you breakfast."
  0..=99     | :left_lines => "You left the lines before 02:20, so the night isn't won."
  0..=99     | :went_home  => "You went home before morning, so the night isn't won."
  100..=499  | _           => "They're all afloat, and you still have a job."
  500..=1499 | _           => "The harbor master would like a word."
  _          | _           => "The boatyard sends you flowers."
}

spec fn is_winning(words: Str) -> Bool {
  words == "Not a scratch. Nobody will ever know what you did."
    or words == "A good night's work. The harbor master buys you breakfast."
}

// A night is won just when it's played to morning for under £100, with a line worked from 02:20 on.
claim every total: Size, ending: Ending {
  is_winning(verdict(total, ending)) == (ending == :stayed and total < 100)
}

// What's been done to a boat, as in "2 knocks, hung 14 s".
fn findings(harm: Damage) -> Text {
  var found = List<Text>()
  if harm.knocks > 0 { found.push(harm.knocks.with_noun("knock")) }
  if harm.rubbed_seconds() > 0 { found.push("rubbed {harm.rubbed_seconds()} s") }
  if harm.hung_seconds() > 0 { found.push("hung {harm.hung_seconds()} s") }
  if harm.parted_lines > 0 { found.push("{harm.parted_lines.with_noun("line")} parted") }
  if found.is_empty() { "no damage" } else { found.join(", ") }
}

pub fn show(ledger: Ledger, ending: Ending) {
  for berth in Berth.all { show_entry(berth, ledger.of(berth)) }
  ui.separator()
  ui.row(() => {
    ui.label(verdict(ledger.total(), ending), style: Style { bold: true }, width: :fill)
    ui.label("Total {pounds(ledger.total())}", style: Style { bold: true })
  })

  if ledger.fended_knocks > 0 {
    knocks = ledger.fended_knocks.with_noun("knock")
    ui.label("Fenders took {knocks} and saved {pounds(ledger.saved)}.")
  }

  if ledger.dearest_gap() is some(gap) {
    ui.label("Most paid for knocks: {gap_name(gap)}, {pounds(ledger.paid_in_gaps[gap])}.")
  }
}

fn show_entry(berth: Berth, harm: Damage) {
  feeling = mood(harm.cost())
  ui.row(() => {
    ui.label(berth.boat, style: Style { bold: true }, width: :fixed(10))
    ui.label(findings(harm), width: :fill)
    ui.label(pounds(harm.cost()), style: Style { color: color_of(feeling).color(), bold: true })
  })

  ui.row(() => {
    ui.label("", width: :fixed(10))
    ui.label("{berth.owner}: \"{remark(berth, feeling)}\"", style: Style { dim: true })
  })
}
