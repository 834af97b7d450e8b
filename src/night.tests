// Whole nights, played by scripted hands, to check that care is what wins.
import ./harbor { edges_in, let_all_out }
import ./orders { Job }
import ./rope

// No night is won unless its total is under this, in pounds.
const losing_total = 100

// A way to play. All but `idle` go up and down the quay, at two or three keys a second. `loose`
// lets out enough for low water at once, `careful` gives each line just enough to last until the
// next visit, and `reader` keeps each reading on the strip from 0.6 to 1.0.
type Tactic = idle | loose | careful | reader

fn Tactic.ticks_per_key(self) -> Int {
  if self is :reader { 7 } else { 8 }
}

fn play(tactic: Tactic, forecast: Forecast, seed: Int) -> Night {
  var night = Night(forecast, seed), heading = quay.Side.east
  while not night.is_over() {
    is_ready = night.now % tactic.ticks_per_key() == 0 and night.hand.activity() is :standing
    if is_ready and tactic is not :idle {
      if night.hand.at == quay.moorings[0] { heading = :east }
      if night.hand.at == quay.moorings[11] { heading = :west }
      if next_job(tactic, night) is some(job) {
        night.hand.work(job)
      } else {
        night.hand.run_toward(heading)
      }
    }

    night.step()
  }

  night
}

fn next_job(tactic: Tactic, night: Night) -> Job? {
  line = night.harbor.line(night.hand.at)
  if line.can_mend() { return :mend }
  if line.condition is :parted { return none }
  if tactic is :loose {
    return if line.paid_out < 9000 { :pay_out } else { none }
  }

  if tactic is :reader {
    tenths = (night.harbor.spare(night.hand.at, weather.tide(night.now)) * 10.0).round()
    if line.look() is :strained or tenths < 6.0 { return :pay_out }
    return if line.look() is :slack and tenths > 10.0 { :take_in } else { none }
  }

  next_visit = min(night.now + 22 * ticks.per_second, weather.night_ticks)
  spare = night.harbor.spare(night.hand.at, weather.tide(next_visit))
  if spare < 0.1 { :pay_out } else if spare > 0.45 and line.slack() > 0 { :take_in } else { none }
}

// A night that has been tended to its end, without a mark on any boat.
pub fn tended_night() -> Night { play(:careful, :calm, 3) }

test "tending the lines costs under half as much as ignoring them or letting them all go" {
  forecast = each(Forecast.all)
  seed = each(0..6)
  careful = play(:careful, forecast, seed).ledger.total()
  expect 2 * careful < play(:idle, forecast, seed).ledger.total()
  expect 2 * careful < play(:loose, forecast, seed).ledger.total()
}

test "a gentle night can end without a mark on any boat" {
  expect play(:careful, :calm, 3).ledger.total() == 0
}

test "a careful hand never loses a line" {
  expect play(:careful, each(Forecast.all), each(0..6)).ledger.boats
    .all(boat => boat.parted_lines == 0)
}

// The totals of nights 0 to 39, cheapest first. All but `idle` stay, so a cheap night is a win.
fn forty_totals(tactic: Tactic, forecast: Forecast) -> List<Int> {
  List
    .filled_by(40, seed => {
      night = play(tactic, forecast, seed)
      expect night.ending() == if tactic is :idle { Ending.left_lines } else { Ending.stayed }
      night.ledger.total()
    })
    .sorted()
}

test "going by the strip wins every gentle night, and some without a scratch" {
  set_time_limit(120s)
  totals = forty_totals(:reader, :calm)
  expect totals.all(total => total < losing_total) and totals.count(total => total == 0) > 1
}

test "going by the strip wins at least half of the fresh nights" {
  set_time_limit(120s)
  expect forty_totals(:reader, :fresh).count(total => total < losing_total) >= 20
}

test "going by the strip wins some gales, and keeps the middle bill for one under £400" {
  set_time_limit(120s)
  totals = forty_totals(:reader, :gale)
  expect totals[0] < losing_total and totals[20] < 400
}

test "pressing nothing costs £100 or more" {
  set_time_limit(120s)
  expect forty_totals(:idle, each(Forecast.all)).all(total => total >= losing_total)
}

// Whether one pass along the quay keeps the bill under £100. It begins at the tick `start`, presses
// ↓ at each of these lines until `length` is out, and then presses no key until morning. A bill
// never goes down, so this stops once it reaches £100.
//
// Three fenders take six knocks at most and move no boat, so the six dearest knocks are let off,
// which does better than hanging them anywhere. The hand also stops to hang one in these `gaps`.
//
// A cheap pass wouldn't be a win by itself, but one late touch would turn it into one.
fn is_cheap_pass(
  forecast: Forecast,
  seed: Int,
  length: rope.Length,
  route: [Mooring] = quay.moorings,
  start: Int = 0,
  ticks_per_key: Int = 1,
  gaps: [quay.Gap] = [],
) -> Bool {
  var night = Night(forecast, seed), done = 0, knock_costs = List<Int>(), let_off = 0
  while not night.is_over() and night.ledger.total() - let_off < losing_total {
    is_ready = night.now >= start and night.now % ticks_per_key == 0
    if is_ready and night.hand.activity() is :standing and route.get(done) is some(mooring) {
      (line, gap) = (night.harbor.line(mooring), mooring.berth.gap(mooring.side))
      if night.hand.at != mooring {
        night.hand.run_to(mooring)
      } else if line.paid_out < length {
        night.hand.work(if line.can_mend() { :mend } else { :pay_out })
      } else if gaps.has(gap)
          and not night.fenders.is_hung_in(gap)
          and night.fenders.carried() > 0 {
        night.hand.work(:shift_fender)
      } else {
        done += 1
        continue
      }
    }

    before = night.ledger.paid_in_gaps
    night.step()
    if night.ledger.paid_in_gaps != before {
      knock_costs.extend(quay.gaps.map(gap => night.ledger.paid_in_gaps[gap] - before[gap]))
      let_off = knock_costs.sorted().last_items(6).sum()
    }
  }

  night.ledger.total() - let_off < losing_total
}

fn wall_lines() -> List<Mooring> { quay.moorings.filter(mooring => mooring.neighbor() is none) }

test "ignoring the lines costs £100 or more, wherever the fenders hang" {
  set_time_limit(120s)
  expect not is_cheap_pass(each(Forecast.all), each(0..40), 0, [])
}

test "letting every line out and walking away costs £100 or more on a gentle night" {
  (seed, length) = each((10, 9000), (22, 9000), (10, 7500), (13, 7500), (16, 7500), (26, 8000))
  expect not is_cheap_pass(:calm, seed, length)
}

test "letting out only the lines to the wall costs £100 or more on a gentle night" {
  expect not is_cheap_pass(:calm, 1, 7400, wall_lines())
}

test "letting every line out to 7 m costs £100 or more on a fresh night" {
  expect not is_cheap_pass(:fresh, each(0..40), 7000)
}

test "ambling west and letting every line out to 7 m costs £100 or more" {
  expect not is_cheap_pass(:calm, 5868, 6880, quay.moorings.reversed(), 252, ticks_per_key: 6)
  expect not is_cheap_pass(:fresh, 9694, 7217, wall_lines().reversed(), 94, ticks_per_key: 6)
}

// Neighboring lengths differ by one press of ↓, and run from nothing to the whole coil.
test "one pass to any length costs £100 or more on each of the first forty nights" {
  set_time_limit(120s)
  (forecast, seed) = (each(Forecast.all), each(0..40))
  route = each(quay.moorings, wall_lines())
  for length in 200..=14_000 by 300 { expect not is_cheap_pass(forecast, seed, length, route) }
}

// At low water a line needs about 7.3 m. Well under that hangs a boat and well over it lets her
// swing to the end, so these are the lengths that cost the least.
type TemptingLength = Int where 6500 <= it <= 9500

// A pass that takes much longer than these leaves the last lines to jam.
type TemptingStart = Int where 0 <= it <= 600
type TemptingPace = Int where 1 <= it <= 8

test "one pass from either end of the quay costs £100 or more, on any night" (
  forecast: Forecast,
  seed: u32,
  length: TemptingLength,
  skips_boat_lines: Bool,
  heading: quay.Side,
  start: TemptingStart,
  ticks_per_key: TemptingPace,
) {
  set_time_limit(120s)
  var route = if skips_boat_lines { wall_lines() } else { quay.moorings }
  if heading is :west { route.reverse() }
  expect not is_cheap_pass(forecast, seed, length, route)
  expect not is_cheap_pass(forecast, seed, length, route, start, ticks_per_key)
}

// A few draws seldom find a night like these, which were the most lenient in a long random search.
const lenient_nights: List<(Forecast, Int)> = [
  (:calm, 1687),
  (:calm, 5868),
  (:calm, 7512),
  (:fresh, 2892),
  (:fresh, 3605),
  (:fresh, 9694),
]

test "a pass costs £100 or more on the most lenient nights, even if it's late or slow" {
  set_time_limit(120s)
  (forecast, seed) = each(lenient_nights)
  var route = each(quay.moorings, wall_lines())
  if each(true, false) { route.reverse() }
  for ticks_per_key in 3..=8 {
    for start in 0..=600 by 75 {
      for length in [6800, 7100, 7400] {
        expect not is_cheap_pass(forecast, seed, length, route, start, ticks_per_key)
      }
    }
  }
}

test "a pass costs £100 or more on the most lenient nights, with fenders in any three gaps" {
  set_time_limit(120s)
  (forecast, seed) = each(lenient_nights)
  route = each(quay.moorings, quay.moorings.reversed())
  for west in 0..7 {
    for middle in west + 1..7 {
      for east in middle + 1..7 {
        gaps = [west, middle, east].map(index => quay.gaps[index])
        expect not is_cheap_pass(forecast, seed, 7400, route, ticks_per_key: 4, gaps: gaps)
      }
    }
  }
}

// The water to the west of each boat, and then to the east of the last.
fn Night.clearances(self) -> List<F64> {
  edges = edges_in(@harbor)
  List.filled_by(7, gap => edges[2 * gap + 1] - edges[2 * gap])
}

// Whether a boat is touching a neighbor or a pier.
fn Night.is_touching(self, berth: Berth) -> Bool {
  @clearances()[Int(berth)..Int(berth) + 2].any(water => water < 0.001)
}

test "however slack her lines, a boat costs nothing while she floats clear" {
  var night = Night(each(Forecast.all), each(0..4))
  let_all_out(edit night.harbor)
  while not night.is_over() {
    before = night.ledger
    night.step()
    for berth in Berth.all {
      if not night.is_touching(berth) and not night.harbor.is_hanging(berth) {
        expect night.ledger.of(berth) == before.of(berth)
      }
    }
  }
}

test "a boat that's squeezed from both sides isn't billed for more seconds than she rubbed" {
  var night = Night(:calm, 2), touched_ticks = 0
  let_all_out(edit night.harbor)
  while not night.is_over() {
    night.step()
    if night.is_touching(:gin_fizz) { touched_ticks += 1 }
  }

  expect 60 < night.ledger.of(:gin_fizz).rubbed_seconds() <= touched_ticks / ticks.per_second
}

test "a boat takes no knocks while she and her neighbor lie still against the pier" {
  var night = Night(:gale, 1), still_ticks = 0, knocks = 0
  while not night.is_over() {
    before = copy night
    night.step()
    is_still = [Berth.wren, :gin_fizz].all(
      berth => night.harbor.boat(berth).x.is_near(before.harbor.boat(berth).x, 1e-9)
    )
    if is_still {
      still_ticks += 1
      knocks += night.ledger.of(:gin_fizz).knocks - before.ledger.of(:gin_fizz).knocks
    }
  }

  expect still_ticks > 100 and knocks == 0
}

test "nothing happens after morning" {
  morning = play(:idle, :gale, 1)
  var later = copy morning
  later.step()
  expect later == morning
}

test "a jam is news for three seconds" {
  var night = Night(:calm, 1)
  while night.news.is_empty() { night.step() }
  first = night.news[0]
  expect first.story is :incident(:jam(_))
  for _ in 0..58 { night.step() }
  expect night.news.has(first)
  night.step()
  expect not night.news.has(first)
}

test "the late watch begins as the clock turns to 02:20" {
  expect weather.clock(late_watch - 1) == "02:19"
  expect weather.clock(late_watch) == "02:20"
}

test "from 02:20, freeing or knotting a line is late work, and a key that can't move it isn't" {
  condition = each(rope.Condition.jammed, rope.Condition.parted)
  var night = Night(:calm, 1)
  while night.harbor.line(night.hand.at).condition != condition { night.step() }
  night.now = late_watch
  for job in [Job.pay_out, :take_in, :mend] {
    night.hand.work(job)
    while night.hand.activity() is not :standing {
      expect not night.has_worked_late
      night.step()
    }
  }

  expect night.has_worked_late
}

test "↓ with an empty coil isn't late work" {
  var night = Night(:calm, 1)
  night.harbor.pay_out(night.hand.at, 14_000)
  while night.now < late_watch { night.step() }
  night.hand.work(:pay_out)
  while not night.is_over() { night.step() }
  expect night.ending() == :left_lines
}

type Move = go(quay.Mooring) | work(Job)

// Checks the last tick's knocks against how the boats were seen to move.
fn Night.audit_knocks(self, before: Night) {
  (was, now) = (before.clearances(), @clearances())
  has_met = List.filled_by(7, gap => was[gap] > 1e-6 and now[gap] <= 1e-6)
  news = @news.filter(item => item.at == before.now)
  for berth in Berth.all {
    var knocks = 0
    for side in quay.Side.all {
      gap = Int(berth) + Int(side)
      is_knocked = news.any(
        item => item.story is :incident(:knock(hit, end, _)) and (hit, end) == (berth, side)
      )
      if is_knocked {
        expect has_met[gap]
        knocks += 1
      }

      is_fended = news.any(item => item.story is :fender(:fend(place, _)) and place == gap)
      if is_fended { expect has_met[gap] and not is_knocked }

      // To cover 16 mm in a tick takes 32 cm/s, unless a third hull gave one of them a shove.
      is_alone = [gap - 1, gap + 1].all(next => (now.get(next) else 1.0) > 0.001)
      if has_met[gap] and was[gap] >= 0.016 and is_alone { expect is_knocked or is_fended }
    }

    expect @ledger.of(berth).knocks - before.ledger.of(berth).knocks == knocks

    // A knock is priced by the boats' speeds, so those have to be the speeds that they move at.
    moved = @harbor.boat(berth).x - before.harbor.boat(berth).x
    if not has_met.has(true) {
      expect (20.0 * moved).is_near(@harbor.boat(berth).speed, 0.001)
    }
  }
}

// Takes a tick, and checks each bill against what can be seen to have happened to its boat.
fn Night.step_and_audit(edit self) {
  before = copy self
  @step()
  @audit_knocks(before)
  var knocked = List<Berth>()
  for berth in Berth.all {
    (was, now) = (before.ledger.of(berth), @ledger.of(berth))
    newly_parted = quay.Side.all.count(side => {
      mooring = Mooring { berth, side }
      @harbor.line(mooring).condition is :parted
        and before.harbor.line(mooring).condition is not :parted
    })

    expect now.parted_lines - was.parted_lines == newly_parted
    expect now.hung_ticks - was.hung_ticks == if @harbor.is_hanging(berth) { 1 } else { 0 }
    expect now.rubbed_ticks - was.rubbed_ticks <= 1
    if now.knocks > was.knocks or now.rubbed_ticks > was.rubbed_ticks { expect @is_touching(berth) }

    expect now.knock_cost - was.knock_cost >= 6 * (now.knocks - was.knocks)
    if now.knocks > was.knocks { knocked.push(berth) }
  }

  // Both boats pay for a knock, so only one that lies by a pier can pay alone.
  for berth in knocked {
    expect berth is :marigold | :gin_fizz or knocked.any(it => (Int(it) - Int(berth)).abs() == 1)
  }
}

test "a night's bills are for what happened to each boat, and for all her hanging and parted lines" {
  var night = Night(:gale, each(0..4))
  while not night.is_over() { night.step_and_audit() }
  boats = night.ledger.boats
  expect boats.any(harm => harm.knocks > 0) and boats.any(harm => harm.rubbed_seconds() > 0)
  expect boats.any(harm => harm.hung_seconds() > 0) and boats.any(harm => harm.parted_lines > 0)
}

// A night that's played by repeating these moves, however foolish.
test "whatever the hand does, no boat passes through another, and the bills are fair" (
  moves: List<Move>,
  forecast: Forecast,
  seed: u32,
) {
  set_time_limit(120s)
  var night = Night(forecast, seed), made = 0
  while not night.is_over() {
    if night.hand.activity() is :standing and not moves.is_empty() {
      match moves[made % moves.size] {
        :go(mooring) => night.hand.run_to(mooring)
        :work(job) => night.hand.work(job)
      }

      made += 1
    }

    night.step_and_audit()
    boats = night.harbor.boats
    for index in 1..boats.size {
      expect boats[index - 1].tip(:east) < boats[index].tip(:west) + 0.001
    }
  }
}

// A slow, plain model of the fenders, written from their rules alone.
data PlainFender { knocks: Int = 0, rubbed_ticks: Int = 0 }

fn PlainFender.wear(self) -> Int { 40 * @knocks + @rubbed_ticks }

type PlainFenders {
  carried: List<PlainFender> = [PlainFender {}, PlainFender {}, PlainFender {}],
  hung: [PlainFender?; 7] = [none; 7],
  burst: Int = 0,
  taken: Int = 0,
}

fn PlainFenders.shift(edit self, gap: Int) {
  if @hung[gap].take() is some(fender) {
    @carried.push(fender)
  } else {
    @carried.sort_by(fender => fender.wear())
    @hung[gap] = @carried.remove(0)
  }
}

// Returns the incidents that are still paid for.
fn PlainFenders.bear(edit self, incidents: [Incident]) -> List<Incident> {
  var paid = List<Incident>(), is_knocked = [false; 7], is_rubbed = [false; 7]
  for incident in incidents {
    if incident is :rub(berth, side) { is_rubbed[Int(berth) + Int(side)] = true }
    if incident is :knock(berth, side, _) and @hung[Int(berth) + Int(side)] is not none {
      is_knocked[Int(berth) + Int(side)] = true
    } else {
      paid.push(incident)
    }
  }

  for gap in 0..7 {
    var fender = @hung[gap] else continue
    if is_knocked[gap] { (fender.knocks, @taken) = (fender.knocks + 1, @taken + 1) }
    if is_rubbed[gap] { fender.rubbed_ticks += 1 }
    has_burst = fender.knocks + fender.rubbed_ticks / 40 >= 2
    @hung[gap] = if has_burst { none } else { fender }
    if has_burst { @burst += 1 }
  }

  paid
}

fn Night.expect_fenders(self, model: PlainFenders) {
  var hung: [Int?; 7] = [none; 7], carried = List<Int>(), burst = 0
  for fender in @fenders.all {
    match fender.place {
      :carried => carried.push(fender.wear)
      :hung(gap) => hung[gap] = fender.wear
      :burst => burst += 1
    }
  }

  expect carried.sorted() == model.carried.map(fender => fender.wear()).sorted()
  expect quay.gaps.all(gap => hung[gap] == model.hung[gap].map(fender => fender.wear()))
  expect burst == model.burst and @ledger.fended_knocks == model.taken
}

// The hand goes round these posts, and at each one waits this many ticks and then presses F.
// Beside that night lies a harbor that has neither hand nor fenders.
fn audit_fenders(forecast: Forecast, seed: Int, length: rope.Length, visits: [(Mooring, u8)]) {
  var night = Night(forecast, seed), model = PlainFenders {}, made = 0, waited = 0
  let_all_out(edit night.harbor, length)
  var bare = copy night.harbor, bare_ledger = Ledger(), due = Ledger()

  // While F is under way: its gap, its ticks to go, and whether it's taking a fender back.
  var job: (Int, Int, Bool)? = none
  while not night.is_over() {
    if job is none and night.hand.activity() is :standing and not visits.is_empty() {
      (mooring, wait) = visits[made % visits.size]
      gap = (mooring.index() + 1) / 2
      if night.hand.at != mooring {
        night.hand.run_to(mooring)
      } else if waited < wait {
        waited += 1
      } else {
        night.hand.work(:shift_fender)
        is_taking = model.hung[gap] is not none
        if is_taking or not model.carried.is_empty() { job = (gap, 20, is_taking) }
        (made, waited) = (made + 1, 0)
      }
    }

    if job is some((gap, left, is_taking)) {
      if left == 1 { model.shift(gap) }
      job = if left == 1 { none } else { (gap, left - 1, is_taking) }
    }

    incidents = bare.step(night.weather, night.now)
    bare_ledger.record_tick(incidents)
    due.record_tick(model.bear(incidents))
    if job is some((gap, _, true)) and model.hung[gap] is none { job = none }

    night.step()
    night.expect_fenders(model)
    expect (night.hand.activity() == :working(:shift_fender)) == (job is not none)
    expect night.harbor == bare and night.ledger.boats == due.boats
    expect night.ledger.total() + night.ledger.saved == bare_ledger.total()
    expect night.ledger.paid_in_gaps.sum() == due.boats.sum(harm => harm.knock_cost)
  }
}

test "however fenders are moved, they change no motion, and no charge but their gaps' knocks" (
  forecast: Forecast,
  seed: u32,
  is_let_out: Bool,
  visits: List<(Mooring, u8)>,
) {
  set_time_limit(120s)
  audit_fenders(forecast, seed, if is_let_out { 5000 } else { 0 }, visits)
}

test "fenders that are moved all night long go as the plain model's do" {
  set_time_limit(120s)
  stride = each(0, 1, 5)
  visits = List.filled_by(12, index => (quay.moorings[(9 + index * stride) % 12], u8(index * 3)))
  audit_fenders(each(Forecast.all), each(0..3), 0, visits)
}
