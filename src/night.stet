// One night's game, from high water until morning.
import ./damage { Ledger }
import ./fender { FenderEvent, Fenders }
import ./hand { Hand }
import ./harbor { Harbor }
import ./incident { Incident, is_rubbed }
import ./quay { Berth, Mooring, Side }
import ./rope
import ./ticks
import ./weather { Forecast, Tick, Weather }

// The first tick in which the clock shows 02:20. A night isn't won unless a line is worked from
// then on. That's a rule of its own, and doesn't depend on how long the wind holds steady.
const late_watch = 200 * weather.ticks_per_minute

// How long a story stays in the news. A boat's name is red while her knock is there, so this times
// that too.
const news_ticks = 3 * ticks.per_second

// How long the advice says that F found no fender to hang.
const missed_fender_ticks = 3 * ticks.per_second

// How long a rub is shown after its own tick. Many are so short that they'd otherwise be missed.
const rub_ticks = ticks.per_second

pub type Story = incident(Incident) | fender(FenderEvent)

pub data News { story: Story, at: Tick }

// How the player finished a night. To stay is to work some line at 02:20 or later.
pub type Ending = went_home | left_lines | stayed

pub type Night {
  pub readonly now: Tick = 0,
  pub readonly weather: Weather,
  pub readonly harbor: Harbor,
  pub hand: Hand,
  pub readonly fenders: Fenders = Fenders(),
  pub readonly ledger: Ledger = Ledger(),
  // The latest knocks, jams, parted lines and burst fenders, oldest first.
  pub readonly news: List<News> = [],
  // When each boat's latest tick of rubbing ended.
  last_rubs: [Tick?; 6] = [none; 6],
  // When F last found no fender to hang, unless the hand has had one since.
  missed_fender_at: Tick? = none,
  // Whether the hand has changed any line since the clock reached 02:20.
  has_worked_late: Bool = false,
}

pub fn Night.new(forecast: Forecast, seed: Int) -> Night {
  claim every berth: Berth { not result.has_just_rubbed(berth) }
  claim result.now == 0 and not result.has_worked_late

  Night {
    weather: Weather(forecast, seed),
    harbor: Harbor(seed),
    hand: Hand(Mooring { berth: :osprey, side: :west }),
  }
}

pub fn Night.is_over(self) -> Bool { @now == weather.night_ticks }

// How the night has ended, if no more of it is played.
pub fn Night.ending(self) -> Ending {
  claim (result == :stayed) == (@is_over() and @has_worked_late)

  if not @is_over() { :went_home } else if @has_worked_late { :stayed } else { :left_lines }
}

// Whether she rubbed in the latest tick, or in the second before it.
pub fn Night.has_just_rubbed(self, berth: Berth) -> Bool {
  claim result == (@last_rubs[Int(berth)] is some(ended) and @now <= ended + 20)

  @last_rubs[Int(berth)] is some(ended) and @now - ended <= rub_ticks
}

pub fn Night.was_just_knocked(self, berth: Berth) -> Bool {
  @news.any(item => item.story is :incident(:knock(hit, _, _)) and hit == berth)
}

pub fn Night.has_just_missed_fender(self) -> Bool {
  @missed_fender_at is some(at) and @now - at < missed_fender_ticks
}

// The strip lights up her name for any of these.
pub spec fn is_in_trouble(game: Night, berth: Berth) -> Bool {
  game.was_just_knocked(berth) or game.harbor.is_hanging(berth) or game.has_just_rubbed(berth)
}

spec fn has_parted_line(game: Night, berth: Berth) -> Bool {
  any side: Side {
    game.harbor.line(Mooring { berth, side }).condition == :parted
  }
}

pub fn Night.step(edit self) {
  // Whatever the hand is doing, a line shows strain before it jams or parts.
  claim every index in 0..12 {
    rope.gives_warning((old @harbor).lines[index], @harbor.lines[index])
  }

  // No owner is billed for more time than has passed.
  claim every berth: Berth {
    @ledger.of(berth).rubbed_ticks - (old @ledger).of(berth).rubbed_ticks <= @now - old @now
      and @ledger.of(berth).hung_ticks - (old @ledger).of(berth).hung_ticks <= @now - old @now
  }

  // A boat is billed for hanging just while she hangs.
  claim every berth: Berth {
    (@ledger.of(berth).hung_ticks > (old @ledger).of(berth).hung_ticks)
      == (not (old self).is_over() and @harbor.is_hanging(berth))
  }

  // A boat's second of marks starts again in just the ticks that count toward her time rubbing.
  claim every berth: Berth {
    if @ledger.of(berth).rubbed_ticks > (old @ledger).of(berth).rubbed_ticks {
      @last_rubs[Int(berth)] == @now
    } else {
      @last_rubs[Int(berth)] == (old @last_rubs)[Int(berth)]
    }
  }

  // No bill goes up without something for the strip to show on that boat.
  claim every berth: Berth {
    if @ledger.of(berth).cost() > (old @ledger).of(berth).cost() {
      is_in_trouble(self, berth) or has_parted_line(self, berth)
    }
  }

  // Late work is work on a line from 02:20 on, which is 2,400 ticks after 23:00, and nothing else.
  claim @has_worked_late
    == (old @has_worked_late
      or (old @now >= 2400 and any index in 0..12 {
        rope.was_worked((old @harbor).lines[index], @harbor.lines[index])
      }))

  if @is_over() { return }
  @step_hand()
  (fender_events, incidents) = @fenders.bear(@harbor.step(@weather, @now))
  for event in fender_events { @pass_on(event) }
  @ledger.record_tick(incidents)
  @end_tick(incidents)
  prove every incident in incidents {
    if incident is :part(line) { has_parted_line(self, line.berth) }
  }
}

fn Night.step_hand(edit self) {
  turn = @hand.step(edit @harbor, edit @fenders)
  if turn.worked_line and @now >= late_watch { @has_worked_late = true }
  if turn.missed_fender { @missed_fender_at = @now }
  if @fenders.carried() > 0 { @missed_fender_at = none }
}

// Tells the news what became of a fender, and the ledger or the hand too.
fn Night.pass_on(edit self, event: FenderEvent) {
  @news.push(News { story: :fender(event), at: @now })
  match event {
    :fend(gap, speed) => @ledger.record_fended(gap, speed)
    :burst(gap, _) => @hand.lose_fender(gap)
  }
}

// Moves the clock on, and keeps what's to be shown of the tick's incidents.
fn Night.end_tick(edit self, incidents: [Incident]) {
  claim @now == old @now + 1 and identical(@harbor, old @harbor) and @ledger == old @ledger
  claim every berth: Berth {
    @last_rubs[Int(berth)]
      == if is_rubbed(incidents, berth) { some(@now) } else { (old @last_rubs)[Int(berth)] }
  }

  claim every incident in incidents {
    if incident is :knock(berth, _, _) { @was_just_knocked(berth) }
  }

  for done, incident in incidents {
    invariant every earlier in incidents[..done] {
      if earlier is :knock(_, _, _) { @news.has(News { story: :incident(earlier), at: @now }) }
    }

    if incident is not :rub(_, _) | :hang(_) {
      @news.push(News { story: :incident(incident), at: @now })
    }
  }

  @now += 1
  @news.retain(item => @now - item.at < news_ticks)
  for done, berth in Berth.all {
    invariant every other: Berth {
      @last_rubs[Int(other)]
        == if Int(other) < done and is_rubbed(incidents, other) {
          some(@now)
        } else {
          (old @last_rubs)[Int(other)]
        }
    }

    if Side.all.any(side => incidents.has(:rub(berth, side))) { @last_rubs[Int(berth)] = @now }
  }
}
