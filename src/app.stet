// Which screen is up, and which night is being played.
import ./night { Night }
import ./weather { Forecast }

// The report comes at morning, or sooner if the player goes home.
pub type Phase = briefing | playing | paused | report

pub type App { pub readonly phase: Phase = :briefing, pub readonly seed: u32, pub night: Night }

pub fn App.new(seed: u32) -> App { App { seed, night: Night(:calm, seed) } }

pub fn App.forecast(self) -> Forecast { @night.weather.forecast }

// Moves along the list of forecasts, and stops at its ends.
pub fn App.change_forecast(edit self, steps: Int) {
  if Forecast.all.get(Int(@forecast()) + steps) is some(forecast) {
    @night = Night(forecast, @seed)
  }
}

// Plays the chosen night from its beginning.
pub fn App.start(edit self) {
  @night = Night(@forecast(), @seed)
  @phase = :playing
}

pub fn App.brief_next_night(edit self) {
  @seed = @seed +% 1
  @night = Night(@forecast(), @seed)
  @phase = :briefing
}

pub fn App.pause(edit self) {
  claim identical(@night, old @night)
  claim if old @phase == :report { @phase == :report }

  if @phase is :playing { @phase = :paused }
}

pub fn App.resume(edit self) {
  // There's no way back into a night that was left.
  claim identical(@night, old @night)
  claim if old @phase == :report { @phase == :report }

  if @phase is :paused { @phase = :playing }
}

// The night is left just as it is. No tick follows, so the hand's orders are never carried out.
pub fn App.go_home(edit self) {
  claim identical(@night, old @night) and @seed == old @seed
  claim @phase == if old @phase == :paused { Phase.report } else { old @phase }

  if @phase is :paused { @phase = :report }
}

pub fn App.tick(edit self) {
  // None of the night is played in a pause, or behind the report.
  claim if old @phase != :playing { identical(self, old self) }

  // Left to run, a night brings its report just when it's over.
  claim if old @phase == :playing {
    @phase == if @night.is_over() { Phase.report } else { Phase.playing }
  }

  if @phase is not :playing { return }
  @night.step()
  if @night.is_over() { @phase = :report }
}
