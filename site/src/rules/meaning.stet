// What makes a sketch honest, and what each line tells a family, as facts about the diary's pages.
// sketch.stet is proved against this. It must not call that file's helpers, or one slip would
// change both. It takes only the types and the traits' `needs` from there, and a test pins those
// numbers.
import ./cats { Cat, Move }
import ./diary { Diary }
import ./meeting { Meeting }
import ./sketch { Line, Trait }
import ./trust { accepts, trust }

// What every sketch promises a family.
pub spec fn is_honest(diary: Diary, cat: Cat, lines: [Line]) -> Bool {
  (every line in lines { is_backed(diary, cat, line) })
    and (every line in lines { is_from_its_own_life(diary.meetings, cat, line) })
    and leaves_no_topic_out(diary, cat, lines)
    and repeats_no_topic(lines)
    and is_in_order(diary, cat, lines)
}

// A line cites every meeting that shows its trait, once each, and no other.
pub spec fn is_backed(diary: Diary, cat: Cat, line: Line) -> Bool {
  line.evidence == examples(diary.meetings, cat, line.about)
    and is_borne_out(diary, cat, line.about)
}

// Nothing is said on no evidence, or on evidence from another kitten's life.
pub spec fn is_from_its_own_life(history: [Meeting], cat: Cat, line: Line) -> Bool {
  not line.evidence.is_empty() and every at in line.evidence {
    0 <= at < history.size and history[at].occasion.includes(cat)
  }
}

// Wherever the diary bears something out, there's a line on that topic.
spec fn leaves_no_topic_out(diary: Diary, cat: Cat, lines: [Line]) -> Bool {
  every about: Trait {
    if is_about_the_litter(cat, about) and is_borne_out(diary, cat, about) {
      any line in lines { topic_of(line.about) == topic_of(about) }
    }
  }
}

pub spec fn repeats_no_topic(lines: [Line]) -> Bool {
  every later in 0..lines.size {
    every earlier in 0..later {
      topic_of(lines[earlier].about) != topic_of(lines[later].about)
    }
  }
}

spec fn is_in_order(diary: Diary, cat: Cat, lines: [Line]) -> Bool {
  every later in 0..lines.size {
    every earlier in 0..later {
      comes_before(diary, cat, lines[earlier].about, lines[later].about)
    }
  }
}

// Whether a line about this trait counts the meeting at this position.
pub spec fn is_example(history: [Meeting], at: Int, cat: Cat, about: Trait) -> Bool {
  require 0 <= at < history.size

  Meeting { occasion, beats, ending } = history[at]
  if cat != occasion.host and cat != occasion.guest { return false }

  partner = if cat == occasion.host { occasion.guest } else { occasion.host }
  is_bout = ending is :pinned(_) | :too_hard(_, _) | :even
  won = ending == :pinned(cat)
  was_pinned = ending is :pinned(by) and by != cat
  was_hurt = ending is :too_hard(by, _) and by != cat
  match about {
    :rough(move) => any beat in beats { beat.by == cat and beat.move == move and beat.force > 2 }
    :reformed => was_walked_out_on(history[at], cat)
    :unmade(_) | :soft_pawed => is_bout
    :learned(move) => ending == :too_hard(cat, move)
    :champion => won
    :underdog => won and cat.size < partner.size
    :ambusher => won and occasion.toy == :box and cat.size <= partner.size
    :sprinter => any beat in beats { beat.move == :chase }
    :string_lover => ending == :side_by_side
    :ringleader => is_bout and occasion.host == cat
    :teacher => was_hurt
    :good_sport => was_pinned
    :shy => ending == :declined and occasion.guest == cat
    :pupil => partner == :elder and was_walked_out_on(history[at], cat)
    :friend(other) => partner == other and (won or ending is :even | :side_by_side)
    :avoids(other) => partner == other and (was_pinned or was_hurt)
    :forgave(other) => partner == other and is_bout and had_given_up(history[..at], cat, other)
  }
}

spec fn was_walked_out_on(meeting: Meeting, cat: Cat) -> Bool {
  meeting.ending is :too_hard(by, _) and by == cat
}

pub spec fn had_given_up(history: [Meeting], cat: Cat, partner: Cat) -> Bool {
  any count in 0..=history.size { not accepts(history[..count], cat, partner) }
}

pub spec fn examples(history: [Meeting], cat: Cat, about: Trait) -> List<Int> {
  range_list(0, history.size).filter(at => is_example(history, at, cat, about))
}

// What a line says besides its count, such as "and no littermate won more".
pub spec fn holds_today(diary: Diary, cat: Cat, about: Trait) -> Bool {
  history = diary.meetings
  match about {
    :rough(move) => is_hard(diary, cat, move)
    :unmade(moves) => not moves.is_empty() and are_the_unmade(diary, cat, moves)
    :reformed => every move: Move { diary.force(cat, move) <= 2 }
    :soft_pawed => (every move: Move { diary.force(cat, move) <= 2 })
      and every meeting in history { not was_walked_out_on(meeting, cat) }
    :learned(move) => diary.force(cat, move) <= 2
    :champion | :ringleader => every other: Cat {
      other == :elder or examples(history, other, about).size <= examples(history, cat, about).size
    }
    :good_sport => says_no_to_nobody(history, cat)
    :friend(other) => trust(history, cat, other) >= 2 and accepts(history, other, cat)
    :avoids(other) => not accepts(history, cat, other)
    :forgave(other) => accepts(history, cat, other) and says_no_to_nobody(history, cat)
    :underdog | :ambusher | :sprinter | :string_lover | :teacher | :shy | :pupil => true
  }
}

pub spec fn says_no_to_nobody(history: [Meeting], cat: Cat) -> Bool {
  every other: Cat {
    other == :elder or other == cat or accepts(history, cat, other)
  }
}

// A sketch has at most one line on a topic, so each warning has a topic to itself.
pub type Topic =
  | hard_move(Move)
  | unmade
  | manners
  | lessons
  | style
  | temper
  | friend
  | mended
  | grudge(Cat)

pub table topic_of(about: Trait) -> Topic {
  :rough(move)                              => :hard_move(move)
  :unmade(_)                                => :unmade
  :reformed or :soft_pawed                  => :manners
  :learned(_)                               => :lessons
  :champion or :underdog or :ambusher or :sprinter or :string_lover or :ringleader => :style
  :teacher or :good_sport or :shy or :pupil => :temper
  :friend(_)                                => :friend
  :forgave(_)                               => :mended
  :avoids(other)                            => :grudge(other)
}

// The order of a sketch's lines.
pub spec fn comes_before(diary: Diary, cat: Cat, one: Trait, other: Trait) -> Bool {
  match (topic_of(one), topic_of(other)) {
    (:hard_move(a), :hard_move(b)) => is_named_before(diary, cat, a, b)
    (:grudge(a), :grudge(b)) => a.size > b.size
    (a, b) => place_of(a) < place_of(b)
  }
}

spec fn place_of(topic: Topic) -> Int {
  match topic {
    :hard_move(_) => 0
    :unmade => 1
    :manners => 2
    :lessons => 3
    :style => 4
    :temper => 5
    :friend => 6
    :mended => 7
    :grudge(_) => 8
  }
}

// The hardest move comes first, and ties go in the notebook's order.
pub spec fn is_named_before(diary: Diary, cat: Cat, one: Move, other: Move) -> Bool {
  diary.force(cat, one) > diary.force(cat, other)
    or (diary.force(cat, one) == diary.force(cat, other) and Int(one) < Int(other))
}

pub spec fn is_hardest_first(diary: Diary, cat: Cat, moves: [Move]) -> Bool {
  every later in 0..moves.size {
    every earlier in 0..later { is_named_before(diary, cat, moves[earlier], moves[later]) }
  }
}

// A sketch only names a kitten's littermates as its friends or foes, and only its contact moves.
pub spec fn is_about_the_litter(cat: Cat, about: Trait) -> Bool {
  match about {
    :friend(other) | :avoids(other) | :forgave(other) => other != cat and other != :elder
    :rough(move) | :learned(move) => move is not (:stalk | :chase)
    else => true
  }
}

pub spec fn is_borne_out(diary: Diary, cat: Cat, about: Trait) -> Bool {
  examples(diary.meetings, cat, about).size >= about.needs and holds_today(diary, cat, about)
}

pub spec fn is_hard(diary: Diary, cat: Cat, move: Move) -> Bool { diary.force(cat, move) > 2 }

pub spec fn was_made(history: [Meeting], cat: Cat, move: Move) -> Bool {
  any meeting in history {
    any beat in meeting.beats { beat.by == cat and beat.move == move }
  }
}

// Whether these are all of the hard moves that the kitten never made, in the order to name them.
pub spec fn are_the_unmade(diary: Diary, cat: Cat, moves: [Move]) -> Bool {
  is_hardest_first(diary, cat, moves) and every move: Move {
    moves.has(move) == (is_hard(diary, cat, move) and not was_made(diary.meetings, cat, move))
  }
}

pub spec fn bouts_had(history: [Meeting], cat: Cat) -> Int {
  history.count(meeting => meeting.is_bout() and meeting.occasion.includes(cat))
}

// Whether a line about this trait tells a family that the move is too hard.
pub spec fn warns_of(about: Trait, move: Move) -> Bool {
  match about {
    :rough(named) => named == move
    :unmade(named) => named.has(move)
    else => false
  }
}
