// The position in a finished tide's replay.
import ./clam { Tick }
import ./false_alarms { FalseAlarm }
import ./tide { Tide }

pub type Replay {
  pub readonly alarms: List<FalseAlarm>,
  pub readonly last_tick: Tick,
  pub readonly tick: Tick = 0,
  pub readonly is_playing: Bool = true,
}
  claim @tick <= @last_tick

pub fn Replay.new(tide: Tide) -> Replay {
  Replay { alarms: false_alarms.find(tide), last_tick: tide.now.tick }
}

// Moves either way, and stops at each end.
pub fn Replay.seek(edit self, ticks: Int) {
  @tick = (@tick + ticks).clamp(0, @last_tick)
  if @tick == @last_tick { @is_playing = false }
}

// At the end, this starts again from the beginning.
pub fn Replay.play_or_pause(edit self) {
  if @tick == @last_tick { @tick = 0 }
  @is_playing = not @is_playing
}

pub fn Replay.pause(edit self) { @is_playing = false }

pub fn Replay.go_to_next_alarm(edit self) {
  if @alarms.first_where(alarm => alarm.tick > @tick) is some(next) { @pause_at(next.tick) }
}

pub fn Replay.go_to_previous_alarm(edit self) {
  if @alarms.last_where(alarm => alarm.tick < @tick) is some(previous) { @pause_at(previous.tick) }
}

fn Replay.pause_at(edit self, tick: Tick) {
  @seek(tick - @tick)
  @is_playing = false
}
