// The day or the replay that's being watched, and the clock that moves it on.
import ../rules/meeting { Meeting }
import ../scene/playback { Playback }

pub var playback: Playback? = none
pub var is_paused = false
pub var is_fast = false

// This changes on every frame, so it's kept apart from what the views read.
var seconds_in_phase = 0.0

pub fn start(take playback: Playback) {
  @playback = playback
  @seconds_in_phase = 0.0
  @is_paused = false
}

pub fn stop() {
  @playback = none
  @is_paused = false
}

pub fn toggle_pause() { @is_paused = not @is_paused }

pub fn toggle_speed() { @is_fast = not @is_fast }

// How much faster than real time the cats move.
pub fn pace() -> F64 {
  if @is_paused { 0.0 } else if @is_fast and @playback is not none { 3.0 } else { 1.0 }
}

pub fn pass_time(seconds: F64, history: [Meeting]) {
  @seconds_in_phase += seconds
  while @playback is some(playback) {
    length = playback.phase_seconds()
    if @seconds_in_phase < length { return }
    @seconds_in_phase -= length
    @playback = playback.next(history)
  }
}

// How far through its phase the playback is, from 0 to 1.
pub fn progress() -> F64 {
  length = @playback?.phase_seconds() else return 0.0
  @seconds_in_phase / length
}
