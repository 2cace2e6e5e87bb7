// Whether one cat will play with another. A cat adds up how its last few meetings with that
// partner felt, and nothing else has a say.
import ./cats { Cat }
import ./meeting { Meeting }

pub const memory_span = 5

// A kitten says no once its memories of a partner add up to this, or less.
pub const breaking_point = -3

pub table Memory | feeling: Int | label: Str {
  won            | 2            | "won"
  even           | 1            | "ended even"
  string         | 1            | "shared the string"
  overdid        | 0            | "went too hard"
  lost           | -1           | "was pinned"
  hurt           | -2           | "got hurt"
}

// How a meeting felt to one of the two cats in it. A refusal leaves no mark on either.
pub fn memory_of(meeting: Meeting, cat: Cat) -> Memory? {
  match meeting.ending {
    :declined => none
    :side_by_side => Memory.string
    :too_hard(by, _) => if by == cat { Memory.overdid } else { Memory.hurt }
    :pinned(by) => if by == cat { Memory.won } else { Memory.lost }
    :even => Memory.even
  }
}

// What a cat still remembers of a partner, oldest first.
pub fn memories(history: [Meeting], cat: Cat, partner: Cat) -> List<Memory> {
  shared = history.filter(meeting => meeting.is_between(cat, partner))
  felt = shared.filter_map(meeting => memory_of(meeting, cat))
  felt[max(0, felt.size - memory_span)..]
}

pub fn trust(history: [Meeting], cat: Cat, partner: Cat) -> Int {
  claim result == last_five(worths(history, cat, partner)).sum()

  proof memories_have_their_worth(history, cat, partner)
  memories(history, cat, partner).sum(memory => memory.feeling)
}

// The old cat is above holding a grudge.
pub fn accepts(history: [Meeting], cat: Cat, partner: Cat) -> Bool {
  claim result == (cat == :elder or last_five(worths(history, cat, partner)).sum() > -3)

  cat == :elder or trust(history, cat, partner) > breaking_point
}

// The README's rule for saying no. It has its own numbers, so that a slip above can't change it.
spec fn worths(history: [Meeting], cat: Cat, partner: Cat) -> List<Int> {
  history.filter_map(meeting => if meeting.is_between(cat, partner) {
    worth(meeting, cat)
  } else {
    none
  })
}

spec fn worth(meeting: Meeting, cat: Cat) -> Int? {
  match meeting.ending {
    :pinned(by) => if by == cat { 2 } else { -1 }
    :too_hard(by, _) => if by == cat { 0 } else { -2 }
    :even | :side_by_side => 1
    :declined => none
  }
}

spec fn last_five(numbers: [Int]) -> [Int] { numbers[max(0, numbers.size - 5)..] }

proof fn memories_have_their_worth(history: [Meeting], cat: Cat, partner: Cat) {
  claim history
      .filter(meeting => meeting.is_between(cat, partner))
      .filter_map(meeting => memory_of(meeting, cat))
      .map(memory => memory.feeling)
    == worths(history, cat, partner)
}

proof fn all_but_refusals_are_remembered(history: [Meeting], cat: Cat, partner: Cat) {
  spec shared = history.filter(meeting => meeting.is_between(cat, partner))
  claim worths(history, cat, partner).size == shared.count(meeting => meeting.ending != :declined)
}

// Two lives that agree on the meetings of this pair give the same answer, however else they differ.
pub proof fn only_their_own_history_counts(
  one: [Meeting],
  other: [Meeting],
  cat: Cat,
  partner: Cat,
) {
  require one.filter(meeting => meeting.is_between(cat, partner))
    == other.filter(meeting => meeting.is_between(cat, partner))
  claim accepts(one, cat, partner) == accepts(other, cat, partner)
}

pub spec fn went_badly(meeting: Meeting, cat: Cat) -> Bool {
  match meeting.ending {
    :pinned(by) | :too_hard(by, _) => by != cat
    else => false
  }
}

// A kitten that has only ever been pinned or hurt by a partner, three times or more, says no.
pub proof fn a_constant_loser_says_no(history: [Meeting], cat: Cat, partner: Cat) {
  spec shared = history.filter(meeting => meeting.is_between(cat, partner))

  require cat != :elder
  require every meeting in shared { went_badly(meeting, cat) or meeting.ending == :declined }
  require shared.count(meeting => went_badly(meeting, cat)) >= 3

  claim not accepts(history, cat, partner)
}

// However well a pair began, five losses running are enough.
pub proof fn a_losing_streak_ends_in_no(history: [Meeting], from: Size, cat: Cat, partner: Cat) {
  require from <= history.size

  spec shared = history[from..].filter(meeting => meeting.is_between(cat, partner))

  require cat != :elder
  require every meeting in shared { went_badly(meeting, cat) or meeting.ending == :declined }
  require shared.count(meeting => went_badly(meeting, cat)) >= 5

  claim not accepts(history, cat, partner)

  // The streak fills the kitten's whole memory, and each loss is worth -1 at best.
  all_but_refusals_are_remembered(history[from..], cat, partner)
  prove every number in worths(history[from..], cat, partner) { number <= -1 }
}

// However badly a pair began, sharing the string three times running is enough.
pub proof fn the_string_mends_any_grudge(history: [Meeting], from: Size, cat: Cat, partner: Cat) {
  require from <= history.size

  spec shared = history[from..].filter(meeting => meeting.is_between(cat, partner))

  require every meeting in shared { meeting.ending is :side_by_side | :declined }
  require shared.count(meeting => meeting.ending == :side_by_side) >= 3

  claim accepts(history, cat, partner)

  // Three memories are worth 1 each, and the two before them are worth -2 each at worst.
  spec (all, recent) = (worths(history, cat, partner), worths(history[from..], cat, partner))
  all_but_refusals_are_remembered(history[from..], cat, partner)
  prove every number in all { number >= -2 }
  spec five = last_five(all)
  prove five[..five.size - 3].sum() >= -4
  prove five == five[..five.size - 3] + [1, 1, 1]
}

// Nobody is shunned for nothing: a kitten says yes to a partner that has never pinned or hurt it.
pub proof fn a_blameless_partner_is_welcome(history: [Meeting], cat: Cat, partner: Cat) {
  require every meeting in history {
    not (meeting.is_between(cat, partner) and went_badly(meeting, cat))
  }

  claim accepts(history, cat, partner)
}

pub spec fn happy_meetings(history: [Meeting], cat: Cat, partner: Cat) -> Int {
  history.count(
    meeting => meeting.is_between(cat, partner)
      and (meeting.ending == :pinned(cat) or meeting.ending is :even | :side_by_side)
  )
}

// One win makes a friend of the loser, but it takes two happy meetings for that to go both ways.
pub proof fn friends_have_been_happy_twice(history: [Meeting], cat: Cat, partner: Cat) {
  require cat != partner and trust(history, cat, partner) >= 2 and trust(history, partner, cat) >= 2
  claim happy_meetings(history, cat, partner) >= 2

  only_happy_meetings_help_both(history, cat, partner, 5)
}

spec fn sum_of_last(count: Int, numbers: [Int]) -> Int {
  numbers[max(0, numbers.size - max(0, count))..].sum()
}

// Count a meeting's worth to the cat twice, and its worth to the partner once. A happy one comes to
// 3, and no other comes to more than 0.
proof fn only_happy_meetings_help_both(history: [Meeting], cat: Cat, partner: Cat, count: Size) {
  require cat != partner

  spec (mine, theirs) = (worths(history, cat, partner), worths(history, partner, cat))
  claim 2 * sum_of_last(count, mine) + sum_of_last(count, theirs)
    <= 3 * happy_meetings(history, cat, partner)

  if history.is_empty() or count == 0 { return }
  spec (before, last) = (history[..history.size - 1], history[history.size - 1])
  prove history == before + [last]
  if last.is_between(cat, partner) and last.ending != :declined {
    only_happy_meetings_help_both(before, cat, partner, count - 1)
    prove mine == worths(before, cat, partner) + [worth(last, cat) else 0]
    prove theirs == worths(before, partner, cat) + [worth(last, partner) else 0]
    prove sum_of_last(count, mine)
      == sum_of_last(count - 1, worths(before, cat, partner)) + (worth(last, cat) else 0)
    prove sum_of_last(count, theirs)
      == sum_of_last(count - 1, worths(before, partner, cat)) + (worth(last, partner) else 0)
  } else {
    only_happy_meetings_help_both(before, cat, partner, count)
    prove mine == worths(before, cat, partner)
    prove theirs == worths(before, partner, cat)
  }
}
