// One night's game, from high water until morning.
import ./damage { Ledger }
import ./hand { Hand }
import ./harbor { Harbor, Incident }
import ./quay { Berth, Mooring }
import ./rope
import ./ticks
import ./weather { Forecast, Tick, Weather }

// How long an incident stays in the news.
const news_ticks = 3 * ticks.per_second

// How long a rub is shown after its own tick. Many are so short that they'd otherwise be missed.
const rub_ticks = ticks.per_second

pub data News { incident: Incident, at: Tick }

pub type Night {
  pub readonly now: Tick = 0,
  pub readonly weather: Weather,
  pub readonly harbor: Harbor,
  pub hand: Hand,
  pub readonly ledger: Ledger = Ledger(),
  // The latest knocks, jams and parted lines, oldest first.
  pub readonly news: List<News> = [],
  // When each boat's latest tick of rubbing ended.
  last_rubs: [Tick?; 6] = [none; 6],
}

pub fn Night.new(forecast: Forecast, seed: Int) -> Night {
  Night {
    weather: Weather(forecast, seed),
    harbor: Harbor(seed),
    hand: Hand(Mooring { berth: :osprey, side: :west }),
  }
}

pub fn Night.is_over(self) -> Bool { @now == weather.night_ticks }

// Whether she rubbed in the latest tick, or in the second before it.
pub fn Night.has_just_rubbed(self, berth: Berth) -> Bool {
  @last_rubs[Int(berth)] is some(ended) and @now - ended <= rub_ticks
}

pub fn Night.step(edit self) {
  // Whatever the hand is doing, a line shows strain before it jams or parts.
  claim every index in 0..12 {
    rope.gives_warning((old @harbor).lines[index], @harbor.lines[index])
  }

  // No owner is billed for more time than has passed.
  claim every berth: Berth {
    @ledger.of(berth).rubbed_ticks - (old @ledger).of(berth).rubbed_ticks <= @now - old @now
      and @ledger.of(berth).hung_ticks - (old @ledger).of(berth).hung_ticks <= @now - old @now
  }

  // A boat is billed for hanging just while she hangs.
  claim every berth: Berth {
    (@ledger.of(berth).hung_ticks > (old @ledger).of(berth).hung_ticks)
      == (not (old self).is_over() and @harbor.is_hanging(berth))
  }

  if @is_over() { return }
  @hand.step(edit @harbor)
  incidents = @harbor.step(@weather, @now)
  @ledger.record_tick(incidents)
  for incident in incidents {
    if incident is not :rub(_) | :hang(_) { @news.push(News { incident, at: @now }) }
  }

  @now += 1
  @news.retain(item => @now - item.at < news_ticks)
  for berth in Berth.all {
    if incidents.has(:rub(berth)) { @last_rubs[Int(berth)] = @now }
  }
}
