// Which screen is up, and which night is being played.
import ./night { Night }
import ./weather { Forecast }

pub type Phase = briefing | playing | paused | morning

pub type App { pub readonly phase: Phase = :briefing, pub readonly seed: u32, pub night: Night }

pub fn App.new(seed: u32) -> App { App { seed, night: Night(:calm, seed) } }

pub fn App.forecast(self) -> Forecast { @night.weather.forecast }

// Moves along the list of forecasts, and stops at its ends.
pub fn App.change_forecast(edit self, steps: Int) {
  if Forecast.all.get(Int(@forecast()) + steps) is some(forecast) {
    @night = Night(forecast, @seed)
  }
}

// Plays the chosen night from its beginning.
pub fn App.start(edit self) {
  @night = Night(@forecast(), @seed)
  @phase = :playing
}

pub fn App.brief_next_night(edit self) {
  @seed = @seed +% 1
  @night = Night(@forecast(), @seed)
  @phase = :briefing
}

pub fn App.pause(edit self) {
  if @phase is :playing { @phase = :paused }
}

pub fn App.resume(edit self) {
  if @phase is :paused { @phase = :playing }
}

pub fn App.tick(edit self) {
  if @phase is not :playing { return }
  @night.step()
  if @night.is_over() { @phase = :morning }
}
