// The foster diary holds every meeting in a litter's life. The cats have no other memory: how hard
// each one plays, and who it will play with, are counted from these pages.
import ./cats { Cat, Move, contact_moves, gentle }
import ./litter { Litter }
import ./meeting { Beat, Ending, Meeting, Occasion }
import ./trust { a_losing_streak_ends_in_no, accepts, went_badly }

must only panic explicitly

pub type Diary { pub readonly litter: Litter, pub readonly meetings: List<Meeting> }
  claim every i in 0..@meetings.size { was_willing(@meetings[..i], @meetings[i]) }
  claim every meeting in @meetings { stopped_in_time(meeting) }
  claim every i in 0..@meetings.size { landed_as_learned(@litter, @meetings[..i], @meetings[i]) }
  // No kitten has the play trained out of it.
  claim every cat: Cat {
    every move: Move {
      lessons(@meetings, cat, move) <= max(0, @litter.born_force(cat, move) - gentle)
    }
  }

// A bout takes two willing cats, and a refusal takes an unwilling one.
spec fn was_willing(before: [Meeting], meeting: Meeting) -> Bool {
  Occasion { host, guest, toy, .. } = meeting.occasion
  (host_is_willing, guest_is_willing) = (accepts(before, host, guest), accepts(before, guest, host))
  host != guest and match meeting.ending {
    :declined => host_is_willing and not guest_is_willing
    :side_by_side => toy == :string and not (host_is_willing and guest_is_willing)
    else => host_is_willing and guest_is_willing
  }
}

// A kitten that has said no to a partner goes on saying it, and is in no bout with that partner,
// until the two have shared the string.
pub proof fn only_the_string_mends(diary: Diary, from: Size, to: Size, cat: Cat, partner: Cat) {
  spec history = diary.meetings

  require from <= to <= history.size and not accepts(history[..from], cat, partner)
  require every at in from..to {
    not (history[at].is_between(cat, partner) and history[at].ending == :side_by_side)
  }

  claim not accepts(history[..to], cat, partner)
  claim every at in from..to {
    if history[at].is_between(cat, partner) { history[at].ending == :declined }
  }

  if from < to { only_the_string_mends(diary, from, to - 1, cat, partner) }
}

// No kitten is ever pinned or hurt by one partner six times running.
pub proof fn nobody_loses_for_ever(diary: Diary, from: Size, to: Size, cat: Cat, partner: Cat) {
  require cat != :elder and from <= to <= diary.meetings.size

  spec shared = diary.meetings[from..to].filter(meeting => meeting.is_between(cat, partner))

  require every meeting in shared { went_badly(meeting, cat) or meeting.ending == :declined }

  claim shared.count(meeting => went_badly(meeting, cat)) <= 5

  if from == to { return }
  spec before = diary.meetings[from..to - 1].filter(meeting => meeting.is_between(cat, partner))
  prove diary.meetings[from..to] == diary.meetings[from..to - 1] + [diary.meetings[to - 1]]
  nobody_loses_for_ever(diary, from, to - 1, cat, partner)
  if before.count(meeting => went_badly(meeting, cat)) == 5 {
    a_losing_streak_ends_in_no(diary.meetings[..to - 1], from, cat, partner)
  }
}

spec fn hurts(occasion: Occasion, beat: Beat) -> Bool {
  beat.force > occasion.partner_of(beat.by).limit
}

// Nothing follows a pin or a move that hurts, and a bout ends in a squeak only if its last move
// hurt.
spec fn stopped_in_time(meeting: Meeting) -> Bool {
  Meeting { occasion, beats, ending } = meeting
  last = beats.last() else return ending is not (:too_hard(_, _) | :pinned(_))
  meeting.is_bout()
    and (every beat in beats { occasion.includes(beat.by) })
    and (every beat in beats[..beats.size - 1] { beat.move != :pin and not hurts(occasion, beat) })
    and if hurts(occasion, last) {
      ending == :too_hard(last.by, last.move)
    } else {
      ending == (if last.move == :pin { Ending.pinned(last.by) } else { Ending.even })
    }
}

// Each move is as hard as its cat was born to make it, less a notch for each bout that it had
// ended.
spec fn landed_as_learned(litter: Litter, before: [Meeting], meeting: Meeting) -> Bool {
  every beat in meeting.beats {
    bouts_ended = before.count(earlier => earlier.ending == :too_hard(beat.by, beat.move))
    beat.force == litter.born_force(beat.by, beat.move) - bouts_ended
  }
}

// No move is ever harder than it was the last time that it was seen.
pub proof fn moves_never_harden(diary: Diary, at: Int) {
  require 0 <= at < diary.meetings.size
  claim every beat in diary.meetings[at].beats { diary.force(beat.by, beat.move) <= beat.force }
}

pub fn Diary.new(take litter: Litter) -> Diary {
  claim every cat: Cat {
    every move: Move { result.force(cat, move) == litter.born_force(cat, move) }
  }

  Diary { litter, meetings: [] }
}

// The diary as it stood when it had only this many meetings.
pub fn Diary.first(self, count: Size) -> Diary {
  require count <= @meetings.size
  claim result.meetings == @meetings[..count] and result.litter == @litter

  Diary { litter: @litter, meetings: @meetings[..count] }
}

pub fn Diary.positions_on(self, day: Int) -> List<Int> {
  var positions = List<Int>()
  for at, meeting in @meetings {
    if meeting.occasion.day == day { positions.push(at) }
  }

  positions
}

// How many bouts have ended because this cat made this move too hard.
pub fn lessons(history: [Meeting], cat: Cat, move: Move) -> Size {
  history.count(meeting => meeting.ending == :too_hard(cat, move))
}

// Each lesson softens a move by one notch.
pub fn Diary.force(self, cat: Cat, move: Move) -> cats.Force {
  claim result >= min(gentle, @litter.born_force(cat, move))

  @litter.born_force(cat, move) - lessons(@meetings, cat, move)
}

pub fn Diary.is_gentle(self, cat: Cat) -> Bool {
  claim result == every move: Move { @force(cat, move) <= gentle }

  contact_moves.all(move => @force(cat, move) <= gentle)
}

// A move that one of the pair means to make, if the bout lasts that long.
pub data Attempt { is_by_host: Bool, move: Move }

// The beats are the first of the attempts, in order, and a bout is even only if all were played.
pub spec fn plays_out(meeting: Meeting, attempts: [Attempt]) -> Bool {
  Meeting { occasion, beats, ending } = meeting
  beats.size <= attempts.size
    and (ending != :even or beats.size == attempts.size)
    and every i, beat in beats {
      beat.move == attempts[i].move
        and beat.by == (if attempts[i].is_by_host { occasion.host } else { occasion.guest })
    }
}

// Brings two cats together, and writes down what comes of it. If the host won't ask, and there's no
// string to share, nothing does.
pub fn Diary.meet(edit self, occasion: Occasion, attempts: [Attempt]) {
  proved require occasion.host != occasion.guest
  spec count = old @meetings.size
  spec is_recorded =
    occasion.toy == :string or accepts(old @meetings, occasion.host, occasion.guest)
  claim @litter == old @litter and @meetings[..count] == old @meetings
  claim @meetings.size == count + (if is_recorded { 1 } else { 0 })
  claim if is_recorded { @meetings[count].occasion == occasion }
  claim if is_recorded and @meetings[count].is_bout() { plays_out(@meetings[count], attempts) }

  // Each move lands as hard as its cat had learned to make it.
  claim if is_recorded {
    every beat in @meetings[count].beats { beat.force == (old self).force(beat.by, beat.move) }
  }

  // The move that ended the bout gets softer, and no other move of any cat changes.
  claim every cat: Cat {
    every move: Move {
      ended_it = is_recorded and @meetings[count].ending == :too_hard(cat, move)
      @force(cat, move) == (old self).force(cat, move) - (if ended_it { 1 } else { 0 })
    }
  }

  host_is_willing = accepts(@meetings, occasion.host, occasion.guest)
  if host_is_willing and accepts(@meetings, occasion.guest, occasion.host) {
    @meetings.push(@referee(occasion, attempts))
  } else if occasion.toy == :string {
    @meetings.push(Meeting { occasion, ending: :side_by_side })
  } else if host_is_willing {
    @meetings.push(Meeting { occasion, ending: :declined })
  }

  // The earlier pages stand as they were, so only the new one has to be checked.
  prove every i in 0..count { @meetings[..i] == (old @meetings)[..i] }
  prove if is_recorded { was_willing(old @meetings, @meetings[count]) }
}

// Plays the attempts in order, until one is too hard or somebody is pinned.
fn Diary.referee(self, occasion: Occasion, attempts: [Attempt]) -> Meeting {
  claim result.occasion == occasion and result.is_bout() and plays_out(result, attempts)

  var beats = List<Beat>()
  for attempt in attempts {
    by = if attempt.is_by_host { occasion.host } else { occasion.guest }
    force = @force(by, attempt.move)
    beats.push(Beat { by, move: attempt.move, force })
    if force > occasion.partner_of(by).limit {
      return Meeting { occasion, beats, ending: :too_hard(by, attempt.move) }
    }

    if attempt.move == :pin { return Meeting { occasion, beats, ending: :pinned(by) } }
  }

  Meeting { occasion, beats, ending: :even }
}
