// A day is written in the diary as soon as it starts. Playback then shows it, a phase at a time.
import ../rules/cats { Move }
import ../rules/meeting { Meeting }

pub type Phase = approach | beat(Int) | ending

// This shows the diary's meetings from `at` up to `end`, and `meeting` is the one at `at`.
pub type Playback {
  pub readonly at: Int,
  end: Int,
  pub readonly meeting: Meeting,
  pub readonly phase: Phase = :approach,
  pub readonly is_replay: Bool,
}

pub fn Playback.new(history: [Meeting], at: Int, end: Int, is_replay: Bool = false) -> Playback {
  Playback { at, end, meeting: history[at], is_replay }
}

table move_seconds(move: Move) -> F64 {
  :stalk         => 1.1
  :chase         => 2.2
  :pounce        => 0.85
  :kick or :bite => 0.9
  :pin           => 1.0
}

pub fn Playback.phase_seconds(self) -> F64 {
  match @phase {
    :approach => 1.6
    :beat(i) => move_seconds(@meeting.beats[i].move)
    :ending => if @meeting.ending is :pinned(_) | :even { 1.5 } else { 2.5 }
  }
}

// How many links of the meeting's chain have been seen.
pub fn Playback.beats_seen(self) -> Int {
  match @phase {
    :approach => 0
    :beat(i) => i + 1
    :ending => @meeting.beats.size
  }
}

// Returns none once the last meeting has ended.
pub fn Playback.next(self, history: [Meeting]) -> Playback? {
  if @phase == :ending {
    return if @at + 1 < @end {
      Playback(history, @at + 1, @end, is_replay: @is_replay)
    } else {
      none
    }
  }

  seen = @beats_seen()
  Playback { ..self, phase: if seen < @meeting.beats.size { :beat(seen) } else { :ending } }
}

// How many of the diary's meetings the page may tell of, so that it never gives away an ending.
pub fn Playback.meetings_told(self, history: [Meeting]) -> Int {
  if @is_replay { history.size } else if @phase == :ending { @at + 1 } else { @at }
}
