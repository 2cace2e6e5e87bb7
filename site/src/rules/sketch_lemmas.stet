// What the proofs in sketch.stet rely on. None of this runs. The lemmas show that an honest sketch
// hides nothing.
import ./cats { Cat, Move }
import ./diary { Diary, moves_never_harden }
import ./meaning {
  Topic, are_the_unmade, bouts_had, comes_before, examples, is_borne_out, is_example, is_hard,
  is_honest, is_named_before, repeats_no_topic, topic_of, warns_of, was_made,
}
import ./sketch { Line, Trait }
import ./trust { a_blameless_partner_is_welcome, accepts, went_badly }

// Each list holds the traits of one topic, and the topics are in a sketch's order.
pub spec fn are_topics_in_order(diary: Diary, cat: Cat, all: [List<Trait>]) -> Bool {
  every i, traits in all {
    every about in traits {
      (every other in traits { topic_of(other) == topic_of(about) })
        and every later in i + 1..all.size {
          every other in all[later] { comes_before(diary, cat, about, other) }
        }
    }
  }
}

pub spec fn offers(all: [List<Trait>], about: Trait) -> Bool {
  any traits in all { traits.has(about) }
}

// A move that's hard today was hard whenever it was made.
pub proof fn a_hard_move_shows_if_made(diary: Diary, cat: Cat, move: Move) {
  spec shown = examples(diary.meetings, cat, :rough(move))
  claim if is_hard(diary, cat, move) { was_made(diary.meetings, cat, move) == (shown.size > 0) }

  if not is_hard(diary, cat, move) { return }
  prove every at, meeting in diary.meetings {
    every beat in meeting.beats {
      if beat.by == cat and beat.move == move { shown.size > 0 }
    }
  } by {
    moves_never_harden(diary, at)
    prove is_example(diary.meetings, at, cat, :rough(move))
  }

  if shown.size > 0 {
    prove is_example(diary.meetings, shown[0], cat, :rough(move))
  }
}

pub proof fn the_unmade_have_one_order(diary: Diary, cat: Cat, one: [Move], other: [Move]) {
  require are_the_unmade(diary, cat, other)
  claim are_the_unmade(diary, cat, one) == (one == other)

  if are_the_unmade(diary, cat, one) {
    same_members_sorted(one, other, (a, b) => is_named_before(diary, cat, a, b))
  }
}

proof fn a_topic_has_one_line(lines: [Line], topic: Topic) {
  require repeats_no_topic(lines)
  claim lines.count(line => topic_of(line.about) == topic) <= 1

  if lines.size > 0 { a_topic_has_one_line(lines[..lines.size - 1], topic) }
}

proof fn every_bout_is_counted(diary: Diary, cat: Cat, about: Trait, count: Size) {
  require about is :unmade(_) | :soft_pawed
  require count <= diary.meetings.size
  claim range_list(0, count).filter(at => is_example(diary.meetings, at, cat, about)).size
    == bouts_had(diary.meetings[..count], cat)

  if count > 0 { every_bout_is_counted(diary, cat, about, count - 1) }
}

pub proof fn a_seen_move_is_named_once(diary: Diary, cat: Cat, lines: [Line], move: Move) {
  require is_honest(diary, cat, lines)

  spec was_seen = is_hard(diary, cat, move) and was_made(diary.meetings, cat, move)
  claim lines.count(line => line.about == :rough(move)) == (if was_seen { 1 } else { 0 })

  a_hard_move_shows_if_made(diary, cat, move)
  prove is_borne_out(diary, cat, :rough(move)) == was_seen
  a_topic_has_one_line(lines, :hard_move(move))
  count_same(
    lines,
    line => line.about == :rough(move),
    line => topic_of(line.about) == :hard_move(move),
  )
}

pub proof fn hard_moves_are_named_once(diary: Diary, cat: Cat, lines: [Line], unmade: List<Move>) {
  require is_honest(diary, cat, lines) and are_the_unmade(diary, cat, unmade)
  claim if bouts_had(diary.meetings, cat) >= 1 {
    every move: Move {
      lines.count(line => warns_of(line.about, move))
        == (if is_hard(diary, cat, move) { 1 } else { 0 })
    }
  }

  if bouts_had(diary.meetings, cat) == 0 { return }
  prove every move: Move {
    lines.count(line => warns_of(line.about, move))
      == (if is_hard(diary, cat, move) { 1 } else { 0 })
  } by {
    a_seen_move_is_named_once(diary, cat, lines, move)
    if unmade.has(move) {
      every_bout_is_counted(diary, cat, :unmade(unmade), diary.meetings.size)
      prove is_borne_out(diary, cat, :unmade(unmade))
      a_topic_has_one_line(lines, :unmade)
      count_same(lines, line => warns_of(line.about, move), line => topic_of(line.about) == :unmade)
    } else {
      count_same(lines, line => warns_of(line.about, move), line => line.about == :rough(move))
    }
  }
}

pub proof fn grudges_are_named_once(diary: Diary, cat: Cat, lines: [Line]) {
  require is_honest(diary, cat, lines)
  claim every other in cat.littermates() {
    lines.count(line => line.about == :avoids(other))
      == (if accepts(diary.meetings, cat, other) { 0 } else { 1 })
  }

  spec history = diary.meetings
  prove every other in cat.littermates() {
    lines.count(line => line.about == :avoids(other))
      == (if accepts(history, cat, other) { 0 } else { 1 })
  } by {
    if examples(history, cat, :avoids(other)).size == 0 {
      prove every at, meeting in history {
        not (meeting.is_between(cat, other) and went_badly(meeting, cat))
      } by {
        prove not is_example(history, at, cat, :avoids(other))
      }

      a_blameless_partner_is_welcome(history, cat, other)
    }

    prove is_borne_out(diary, cat, :avoids(other)) == not accepts(history, cat, other)
    a_topic_has_one_line(lines, :grudge(other))
    count_same(
      lines,
      line => line.about == :avoids(other),
      line => topic_of(line.about) == :grudge(other),
    )
  }
}

// After three bouts, a gentle kitten is either reformed or soft-pawed. Any other has a warning.
pub proof fn three_bouts_are_enough(diary: Diary, cat: Cat, lines: [Line]) {
  require is_honest(diary, cat, lines)
  claim if bouts_had(diary.meetings, cat) >= 3
      and every move: Move { not is_hard(diary, cat, move) } {
    not lines.is_empty()
  }

  spec history = diary.meetings
  if bouts_had(history, cat) < 3 or any move: Move { is_hard(diary, cat, move) } { return }
  every_bout_is_counted(diary, cat, :soft_pawed, history.size)
  if not is_borne_out(diary, cat, :reformed) {
    prove every at, meeting in history {
      not (meeting.ending is :too_hard(by, _) and by == cat)
    } by {
      prove not is_example(history, at, cat, :reformed)
    }

    prove is_borne_out(diary, cat, :soft_pawed)
  }
}
