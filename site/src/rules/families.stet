// The families that come to the door, and whom each of them would take.
import ./cats { Cat, kittens }
import ./diary { Diary }
import ./goals { is_friend }
import ./meaning { examples, is_backed, is_example, is_from_its_own_life }
import ./meeting { Meeting }
import ./sketch { Line, Trait, cite }
import ./trust { accepts, friends_have_been_happy_twice, happy_meetings }
import ./wishes { asks_for, comes_for, has_no_hard_move, takes_alone, takes_together }

pub type Family =
  | old_hand
  | farmhouse
  | dog_walker
  | knitter
  | runner
  | parcel_collector
  | cat_lover

// Each of these takes one kitten, and two of them come for each litter.
const numbered: List<Family> = [:dog_walker, :knitter, :runner, :parcel_collector, :cat_lover]

pub fn families_for(litter_number: Int) -> List<Family> {
  claim result.size == 4
  claim every family: Family { result.has(family) == comes_for(litter_number, family) }

  first = litter_number.floor_mod(numbered.size)
  [:old_hand, :farmhouse, numbered[first], numbered[(first + 1) % numbered.size]]
}

// A numbered family asks for as many meetings as a sketch needs for this trait.
pub table wish_of(family: Family) -> Trait? {
  :old_hand or :farmhouse => none
  :dog_walker             => Trait.underdog
  :knitter                => Trait.string_lover
  :runner                 => Trait.sprinter
  :parcel_collector       => Trait.ambusher
  :cat_lover              => Trait.good_sport
}

pub type Answer = yes(Line) | hard_move | too_few(count: Int, needed: Int) | says_no(to: Cat)

// A yes cites the meetings that the family asked for, and a no gives the first reason that applies.
spec fn is_truthful(diary: Diary, family: Family, cat: Cat, answer: Answer) -> Bool {
  (about, needed) = asks_for(family) else return false
  history = diary.meetings
  count = examples(history, cat, about).size
  match answer {
    :yes(line) => line.about == about
      and is_backed(diary, cat, line)
      and is_from_its_own_life(history, cat, line)
    :hard_move => not has_no_hard_move(diary, cat)
    :too_few(so_far, out_of) =>
      has_no_hard_move(diary, cat) and so_far == count and out_of == needed and count < needed
    :says_no(to) => has_no_hard_move(diary, cat)
      and count >= needed
      and cat.littermates().has(to)
      and not accepts(history, cat, to)
      and every other in cat.littermates() { other.size <= to.size or accepts(history, cat, other) }
  }
}

// What a numbered family says of a kitten. The other two have no such answer.
pub fn Family.answer(self, diary: Diary, cat: Cat) -> Answer? {
  claim (result is none) == (self is :old_hand | :farmhouse)
  claim if result is some(answer) { is_truthful(diary, self, cat, answer) }
  claim if cat != :elder and result is some(answer) {
    (answer is :yes(_)) == takes_alone(diary, self, cat)
  }

  wish = try wish_of(self)
  if not diary.is_gentle(cat) { return Answer.hard_move }

  line = cite(diary.meetings, cat, wish)
  if line.evidence.size < wish.needs { return Answer.too_few(line.evidence.size, wish.needs) }

  shunned = cat.littermates().first_where(other => not accepts(diary.meetings, cat, other))
  if self == :cat_lover and shunned is some(other) {
    Answer.says_no(other)
  } else {
    Answer.yes(line)
  }
}

pub fn Family.takes_one(self, diary: Diary, cat: Cat) -> Bool {
  claim result == takes_alone(diary, self, cat)

  cat != :elder and (self == :old_hand or @answer(diary, cat) is some(:yes(_)))
}

pub fn Family.takes_two(self, diary: Diary, one: Cat, other: Cat) -> Bool {
  claim result == takes_together(diary, self, one, other)

  history = diary.meetings
  one != other and one != :elder and other != :elder and match self {
    :old_hand => (diary.is_gentle(one) or diary.is_gentle(other))
      and accepts(history, one, other)
      and accepts(history, other, one)
    :farmhouse => diary.is_gentle(one)
      and diary.is_gentle(other)
      and is_friend(history, one, other)
      and is_friend(history, other, one)
    else => false
  }
}

// `fondness` has the bigger kitten's line about the smaller, and then the smaller's about the
// bigger. Only the farmhouse asks for those.
pub data Pair { bigger: Cat, smaller: Cat, fondness: (Line, Line)? }

spec fn tells_of_a_friend(diary: Diary, cat: Cat, friend: Cat, line: Line) -> Bool {
  line.about == :friend(friend)
    and is_backed(diary, cat, line)
    and is_from_its_own_life(diary.meetings, cat, line)
}

spec fn is_explained(diary: Diary, family: Family, pair: Pair) -> Bool {
  (first, second) = pair.fondness else return family != :farmhouse
  tells_of_a_friend(diary, pair.bigger, pair.smaller, first)
    and tells_of_a_friend(diary, pair.smaller, pair.bigger, second)
}

pub fn Family.pairs(self, diary: Diary) -> List<Pair> {
  claim every one: Cat {
    every other: Cat {
      (any pair in result { pair.bigger == one and pair.smaller == other })
        == (one.size > other.size and takes_together(diary, self, one, other))
    }
  }

  claim every pair in result { is_explained(diary, self, pair) }

  kittens
    .flat_map(bigger => kittens.map(smaller => (bigger, smaller)))
    .filter_map(((bigger, smaller)) => @pair_of(diary, bigger, smaller))
}

fn Family.pair_of(self, diary: Diary, bigger: Cat, smaller: Cat) -> Pair? {
  claim (result is not none)
    == (bigger.size > smaller.size and takes_together(diary, self, bigger, smaller))
  claim if result is some(pair) {
    pair.bigger == bigger and pair.smaller == smaller and is_explained(diary, self, pair)
  }

  if bigger.size <= smaller.size or not @takes_two(diary, bigger, smaller) { return none }
  if self != :farmhouse { return Pair { bigger, smaller, fondness: none } }

  fondness = (fondness_of(diary, bigger, smaller), fondness_of(diary, smaller, bigger))
  Pair { bigger, smaller, fondness }
}

fn fondness_of(diary: Diary, cat: Cat, friend: Cat) -> Line {
  proved require takes_together(diary, :farmhouse, cat, friend)
  claim tells_of_a_friend(diary, cat, friend, result)

  proof friends_have_been_happy_twice(diary.meetings, cat, friend)
  proof every_happy_meeting_is_cited(diary.meetings, cat, friend, diary.meetings.size)
  cite(diary.meetings, cat, :friend(friend))
}

proof fn every_happy_meeting_is_cited(history: [Meeting], cat: Cat, friend: Cat, count: Size) {
  require count <= history.size
  claim range_list(0, count).filter(at => is_example(history, at, cat, :friend(friend))).size
    == happy_meetings(history[..count], cat, friend)

  if count > 0 {
    every_happy_meeting_is_cited(history, cat, friend, count - 1)
  }
}
