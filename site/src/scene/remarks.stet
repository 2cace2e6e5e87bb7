// What floats over a cat's head during a meeting.
import ../rules/cats { Cat, Force, Move }
import ../rules/meeting { Meeting }
import ./playback { Phase }

pub type Remark =
  | says(Text)
  | cries(Text)
  | moves(Move, force: Force, limit: Force)
  | learns(Move, from: Force)
  | hearts

pub fn remark_of(meeting: Meeting, cat: Cat, phase: Phase, progress: F64) -> Remark? {
  match phase {
    :approach => {
      is_asking = cat == meeting.occasion.host and meeting.ending != :side_by_side
      if is_asking and progress > 0.45 { Remark.says("Play?") } else { none }
    }
    :beat(i) => {
      beat = meeting.beats[i]
      if beat.by != cat { return none }
      Remark.moves(beat.move, beat.force, meeting.occasion.partner_of(cat).limit)
    }
    :ending => closing_remark(meeting, cat, progress)
  }
}

fn closing_remark(meeting: Meeting, cat: Cat, progress: F64) -> Remark? {
  match meeting.ending {
    :declined => if cat == meeting.occasion.guest { Remark.says("No.") } else { none }
    :side_by_side | :even => Remark.hearts
    :pinned(by) => if by == cat { Remark.says("Got you!") } else { none }
    :too_hard(by, move) if by == cat => if progress > 0.45 {
      Remark.learns(move, (try meeting.beats.last()).force)
    } else {
      none
    }
    :too_hard(_, _) if progress > 0.45 => none
    :too_hard(_, _) => Remark.cries(if cat == :elder { "HSSS!" } else { "EEK!" })
  }
}
