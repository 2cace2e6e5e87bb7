// An adoption sketch is a handful of traits, each with the diary's meetings that show it.
// meaning.stet says what makes one honest, and sketch_lemmas.stet has the longer proofs.
import ./cats { Cat, Move, contact_moves, gentle }
import ./diary { Diary }
import ./goals { is_friend }
import ./meaning {
  are_the_unmade, bouts_had, comes_before, examples, had_given_up, holds_today, is_about_the_litter,
  is_backed, is_borne_out, is_example, is_from_its_own_life, is_hard, is_hardest_first, is_honest,
  topic_of, warns_of, was_made,
}
import ./meeting { Meeting }
import ./sketch_lemmas { are_topics_in_order, offers }
import ./trust { Memory, accepts, memory_of }

// `needs` is how many meetings it takes before a sketch may say so. A hard move is `rough` if the
// kitten has made it, and those that it never made are `unmade` together.
pub table Trait      | needs: Int {
  rough(Move)        | 1
  unmade(List<Move>) | 1
  reformed           | 1
  soft_pawed         | 3
  learned(Move)      | 2
  champion           | 5
  underdog           | 2
  ambusher           | 2
  sprinter           | 5
  string_lover       | 6
  ringleader         | 8
  teacher            | 2
  good_sport         | 4
  shy                | 2
  pupil              | 2
  friend(Cat)        | 2
  avoids(Cat)        | 1
  forgave(Cat)       | 1
}

// The evidence is a list of positions in the diary.
pub data Line { about: Trait, evidence: List<Int> }

pub fn sketch(diary: Diary, cat: Cat) -> List<Line> {
  claim is_honest(diary, cat, result)

  // A family is never told that a kitten is gentle while any of its moves would hurt.
  claim every line in result {
    if line.about is :reformed | :soft_pawed {
      every move: Move { diary.force(cat, move) <= gentle }
    }
  }

  // Nor that a move is gentle while there's a cat that it would hurt.
  claim every line in result {
    if line.about is :learned(move) {
      every other: Cat { diary.force(cat, move) <= other.limit }
    }
  }

  // It's warned once of each hard move that the kitten has made, and of no other as seen.
  claim every move: Move {
    was_seen = is_hard(diary, cat, move) and was_made(diary.meetings, cat, move)
    result.count(line => line.about == :rough(move)) == (if was_seen { 1 } else { 0 })
  }

  // Once the kitten has had a bout, no hard move is left out, and no gentle one is warned of.
  claim if bouts_had(diary.meetings, cat) >= 1 {
    every move: Move {
      result.count(line => warns_of(line.about, move))
        == (if is_hard(diary, cat, move) { 1 } else { 0 })
    }
  }

  // Each littermate that the kitten says no to is named once, and no other is.
  claim every other in cat.littermates() {
    result.count(line => line.about == :avoids(other))
      == (if accepts(diary.meetings, cat, other) { 0 } else { 1 })
  }

  // A family never hears of a mended grudge while another stands.
  claim every line in result {
    if line.about is :forgave(_) {
      every other in cat.littermates() { accepts(diary.meetings, cat, other) }
    }
  }

  // The page says "Hasn't played enough" of an empty sketch.
  claim if bouts_had(diary.meetings, cat) >= 3 { not result.is_empty() }

  lines = best_lines(diary, cat)
  prove every move: Move {
    was_seen = is_hard(diary, cat, move) and was_made(diary.meetings, cat, move)
    lines.count(line => line.about == :rough(move)) == (if was_seen { 1 } else { 0 })
  } by {
    sketch_lemmas.a_seen_move_is_named_once(diary, cat, lines, move)
  }

  proof sketch_lemmas.hard_moves_are_named_once(diary, cat, lines, unmade_hard_moves(diary, cat))
  proof sketch_lemmas.grudges_are_named_once(diary, cat, lines)
  proof sketch_lemmas.three_bouts_are_enough(diary, cat, lines)
  lines
}

// Takes the best line on each topic that the diary bears out.
fn best_lines(diary: Diary, cat: Cat) -> List<Line> {
  claim is_honest(diary, cat, result)

  all = topics(diary, cat)
  var lines = List<Line>()
  for i, traits in all {
    invariant every line in lines {
      every later in i..all.size {
        every about in all[later] { comes_before(diary, cat, line.about, about) }
      }
    }

    invariant every earlier in 0..i {
      every about in all[earlier] {
        if is_borne_out(diary, cat, about) {
          any line in lines { topic_of(line.about) == topic_of(about) }
        }
      }
    }

    if best_line(diary, cat, traits) is some(line) { lines.push(line) }
  }

  lines
}

// Of the traits that the diary bears out, picks the first that most exceeds what it needs.
fn best_line(diary: Diary, cat: Cat, traits: [Trait]) -> Line? {
  claim if result is some(line) { is_backed(diary, cat, line) }
  claim if result is some(line) { is_from_its_own_life(diary.meetings, cat, line) }
  claim if result is some(line) { traits.has(line.about) }
  claim (result is none) == every about in traits { not is_borne_out(diary, cat, about) }

  lines = traits.filter_map(about => line_for(diary, cat, about))
  lines.max_by(line => F64(line.evidence.size) / F64(line.about.needs))
}

fn line_for(diary: Diary, cat: Cat, about: Trait) -> Line? {
  claim if result is some(line) { is_backed(diary, cat, line) }
  claim if result is some(line) { is_from_its_own_life(diary.meetings, cat, line) }
  claim if result is some(line) { line.about == about }
  claim (result is none) == not is_borne_out(diary, cat, about)

  if not is_still_true(diary, cat, about) { return none }
  line = cite(diary.meetings, cat, about)
  if line.evidence.size < about.needs { none } else { line }
}

// Gathers the meetings that show a trait, however few they are.
pub fn cite(history: [Meeting], cat: Cat, about: Trait) -> Line {
  claim result.about == about and result.evidence == examples(history, cat, about)

  var evidence = List<Int>()
  for at in 0..history.size {
    if shows(history, at, cat, about) { evidence.push(at) }
  }

  Line { about, evidence }
}

// A sketch says at most one thing on each of these topics, in this order.
fn topics(diary: Diary, cat: Cat) -> List<List<Trait>> {
  claim are_topics_in_order(diary, cat, result)
  claim every about: Trait {
    if is_about_the_litter(cat, about) and holds_today(diary, cat, about) { offers(result, about) }
  }

  move_topics(diary, cat) + character_topics(diary, cat) + grudge_topics(diary, cat)
}

// Every move gets a topic here, but only one that's hard and was made will get a line.
fn move_topics(diary: Diary, cat: Cat) -> List<List<Trait>> {
  claim are_topics_in_order(diary, cat, result)
  claim every traits in result {
    every about in traits { about is :rough(_) }
  }

  claim every move: Move {
    if move is not (:stalk | :chase) { offers(result, :rough(move)) }
  }

  hardest_first(diary, cat).map(move => [Trait.rough(move)])
}

fn grudge_topics(diary: Diary, cat: Cat) -> List<List<Trait>> {
  claim are_topics_in_order(diary, cat, result)
  claim every traits in result {
    every about in traits { about is :avoids(_) }
  }

  claim every other: Cat {
    if other != cat and other != :elder { offers(result, :avoids(other)) }
  }

  cat.littermates().map(other => [Trait.avoids(other)])
}

fn character_topics(diary: Diary, cat: Cat) -> List<List<Trait>> {
  claim are_topics_in_order(diary, cat, result)
  claim every traits in result {
    every about in traits { about is not (:rough(_) | :avoids(_)) }
  }

  claim every about: Trait {
    if about is not (:rough(_) | :avoids(_))
        and is_about_the_litter(cat, about)
        and holds_today(diary, cat, about) {
      offers(result, about)
    }
  }

  others = cat.littermates()
  unmade = unmade_hard_moves(diary, cat)
  prove every moves: List<Move> { are_the_unmade(diary, cat, moves) == (moves == unmade) } by {
    sketch_lemmas.the_unmade_have_one_order(diary, cat, moves, unmade)
  }

  [
    [:unmade(unmade)],
    [:reformed, :soft_pawed],
    contact_moves.map(move => Trait.learned(move)),
    // Every ambush is an upset too, so the ambusher has to come first, and win their tie.
    [:ambusher, :underdog, :champion, :sprinter, :string_lover, :ringleader],
    [:teacher, :pupil, :good_sport, :shy],
    others.map(other => Trait.friend(other)),
    others.map(other => Trait.forgave(other)),
  ]
}

// Whether the meeting at this position is an example of the trait.
pub fn shows(history: [Meeting], at: Int, cat: Cat, about: Trait) -> Bool {
  require 0 <= at < history.size
  claim result == is_example(history, at, cat, about)

  meeting = history[at]
  if not meeting.occasion.includes(cat) { return false }

  (toy, partner) = (meeting.occasion.toy, meeting.occasion.partner_of(cat))
  memory = memory_of(meeting, cat)
  match about {
    :rough(move) => meeting.beats.any(it => it.by == cat and it.move == move and it.force > gentle)
    :reformed => memory == Memory.overdid
    :unmade(_) | :soft_pawed => meeting.is_bout()
    :learned(move) => meeting.ending == :too_hard(cat, move)
    :champion => memory == Memory.won
    :underdog => meeting.is_upset_by(cat)
    :ambusher => toy == :box and memory == Memory.won and meeting.occasion.smaller() == cat
    :sprinter => meeting.beats.any(beat => beat.move == :chase)
    :string_lover => memory == Memory.string
    :ringleader => meeting.is_bout() and meeting.occasion.host == cat
    :teacher => memory == Memory.hurt
    :good_sport => memory == Memory.lost
    :shy => refused(meeting, cat)
    :pupil => partner == :elder and memory == Memory.overdid
    :friend(other) => partner == other and memory is some(:won | :even | :string)
    :avoids(other) => partner == other and memory is some(:lost | :hurt)
    :forgave(other) =>
      partner == other and meeting.is_bout() and had_soured(history[..at], cat, other)
  }
}

fn refused(meeting: Meeting, cat: Cat) -> Bool {
  meeting.ending == :declined and meeting.occasion.guest == cat
}

// Whether there was ever a time when the cat wouldn't play with this partner.
fn had_soured(history: [Meeting], cat: Cat, partner: Cat) -> Bool {
  claim result == had_given_up(history, cat, partner)

  for count in 0..history.size {
    is_new = history[count].is_between(cat, partner)
    if is_new and not accepts(history[..count + 1], cat, partner) { return true }
  }

  false
}

// Some traits also say how things stand today, which examples alone can't show.
fn is_still_true(diary: Diary, cat: Cat, about: Trait) -> Bool {
  claim result == holds_today(diary, cat, about)

  history = diary.meetings
  match about {
    :rough(move) => diary.force(cat, move) > gentle
    :unmade(moves) => {
      unmade = unmade_hard_moves(diary, cat)
      proof sketch_lemmas.the_unmade_have_one_order(diary, cat, moves, unmade)
      not moves.is_empty() and moves == unmade
    }
    :reformed => diary.is_gentle(cat)
    :soft_pawed => diary.is_gentle(cat) and not history.any(meeting => overdid(meeting, cat))
    :learned(move) => diary.force(cat, move) <= gentle
    :champion | :ringleader =>
      cat.littermates().all(other => tally(history, other, about) <= tally(history, cat, about))
    :good_sport => accepts_every_littermate(history, cat)
    :friend(other) => is_friend(history, cat, other)
    :avoids(other) => not accepts(history, cat, other)
    :forgave(other) => accepts(history, cat, other) and accepts_every_littermate(history, cat)
    else => true
  }
}

fn accepts_every_littermate(history: [Meeting], cat: Cat) -> Bool {
  cat.littermates().all(other => accepts(history, cat, other))
}

fn tally(history: [Meeting], cat: Cat, about: Trait) -> Int {
  claim result == examples(history, cat, about).size

  var count = 0
  for at in 0..history.size {
    if shows(history, at, cat, about) { count += 1 }
  }

  count
}

fn overdid(meeting: Meeting, cat: Cat) -> Bool { memory_of(meeting, cat) == Memory.overdid }

fn hardest_first(diary: Diary, cat: Cat) -> List<Move> {
  claim every move: Move { result.has(move) == (move is not (:stalk | :chase)) }
  claim is_hardest_first(diary, cat, result)

  contact_moves.sorted_by(move => -diary.force(cat, move))
}

fn unmade_hard_moves(diary: Diary, cat: Cat) -> List<Move> {
  claim are_the_unmade(diary, cat, result)

  prove every move: Move {
    if is_hard(diary, cat, move) {
      was_made(diary.meetings, cat, move) == (examples(diary.meetings, cat, :rough(move)).size > 0)
    }
  } by {
    sketch_lemmas.a_hard_move_shows_if_made(diary, cat, move)
  }

  hardest_first(diary, cat).filter(
    move => diary.force(cat, move) > gentle and tally(diary.meetings, cat, :rough(move)) == 0
  )
}
