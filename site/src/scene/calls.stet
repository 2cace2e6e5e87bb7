// The sounds that a meeting makes.
import ../rules/meeting { Meeting }
import ./playback { Phase }

// A call slides through three pitches, in hertz.
pub table Call | start: F64 | peak: F64 | end: F64 | seconds: F64 {
  chirp        | 520        | 760       | 880      | 0.18
  thump        | 150        | 110       | 60       | 0.12
  squeak       | 1100       | 1900      | 1300     | 0.3
  growl        | 240        | 330       | 130      | 0.7
  grumble      | 520        | 480       | 330      | 0.3
  trill        | 660        | 990       | 780      | 0.35
}

// The call that opens this phase, if there is one.
pub fn call_for(meeting: Meeting, phase: Phase) -> Call? {
  match phase {
    :approach => if meeting.ending == :side_by_side { none } else { Call.chirp }
    :beat(i) => if meeting.beats[i].force > 0 { Call.thump } else { none }
    :ending => match meeting.ending {
      :too_hard(_, _) => if meeting.is_scolding() { Call.growl } else { Call.squeak }
      :declined => Call.grumble
      :side_by_side | :even | :pinned(_) => Call.trill
    }
  }
}
