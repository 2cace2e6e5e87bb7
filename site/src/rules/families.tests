import ./carers { usual_season }
import ./litter { Litter }
import ./samples { by_guest, by_host, play, sample_litter }

test families_for {
  0               => [:old_hand, :farmhouse, :dog_walker, :knitter]
  1               => [:old_hand, :farmhouse, :knitter, :runner]
  2               => [:old_hand, :farmhouse, :runner, :parcel_collector]
  3               => [:old_hand, :farmhouse, :parcel_collector, :cat_lover]
  4               => [:old_hand, :farmhouse, :cat_lover, :dog_walker]
  5               => [:old_hand, :farmhouse, :dog_walker, :knitter]
  -1              => [:old_hand, :farmhouse, :cat_lover, :dog_walker]
  Int.max_value() => [:old_hand, :farmhouse, :runner, :parcel_collector]
}

fn pairs_of(family: Family, diary: Diary) -> List<(Cat, Cat)> {
  family.pairs(diary).map(pair => (pair.bigger, pair.smaller))
}

fn cited(family: Family, diary: Diary, cat: Cat) -> List<Int>? {
  if family.answer(diary, cat) is some(:yes(line)) { line.evidence } else { none }
}

test "before any play, only the old hand would take anyone" {
  diary = Diary(Litter(0))
  expect Family.dog_walker.answer(diary, :runt) == Answer.too_few(0, 2)
  expect Family.knitter.answer(diary, :runt) == Answer.too_few(0, 6)
  expect Family.knitter.answer(diary, :dreamer) == Answer.hard_move
  expect pairs_of(:old_hand, diary) == Cat.runt.littermates().map(cat => (cat, Cat.runt))
  expect pairs_of(:farmhouse, diary).is_empty()
  expect Cat.all.filter(cat => Family.old_hand.takes_one(diary, cat)) == kittens
}

test "a hard move is the first reason, and the count comes before a grudge" {
  diary = usual_season(4).diary()
  expect Family.cat_lover.answer(diary, :bully) == Answer.hard_move
  expect Family.cat_lover.answer(diary, :bruiser) == Answer.too_few(1, 4)
  expect Family.cat_lover.answer(diary, :scamp) == Answer.says_no(:bully)
  expect cited(:cat_lover, diary, :dreamer)?.size == 4

  // These two are each other's friends, but the bully has a hard move.
  expect is_friend(diary.meetings, :bully, :bruiser) and is_friend(diary.meetings, :bruiser, :bully)
  expect pairs_of(:farmhouse, diary).is_empty()
}

test "the cat lover names the biggest littermate that a kitten says no to" {
  var diary = Diary(sample_litter)
  for _ in 0..3 { play(edit diary, :dreamer, :runt, [by_host(:pin)]) }
  expect Family.cat_lover.answer(diary, :runt) == Answer.too_few(3, 4)
  play(edit diary, :scamp, :runt, [by_host(:pin)])
  expect Family.cat_lover.answer(diary, :runt) == Answer.says_no(:dreamer)
  for _ in 0..2 { play(edit diary, :scamp, :runt, [by_host(:pin)]) }
  expect Family.cat_lover.answer(diary, :runt) == Answer.says_no(:scamp)
}

test "meetings with the old cat count, and a grudge against her doesn't" {
  var diary = Diary(sample_litter)
  for _ in 0..2 { play(edit diary, :runt, :elder, [by_host(:pin)], toy: :box) }
  for _ in 0..5 { play(edit diary, :runt, :elder, [by_guest(:pin)]) }
  expect not accepts(diary.meetings, :runt, :elder)
  expect cited(:dog_walker, diary, :runt) == [0, 1]
  expect cited(:parcel_collector, diary, :runt) == [0, 1]
  expect cited(:cat_lover, diary, :runt) == [2, 3, 4, 5, 6]
}

test "the farmhouse wants a friendship that goes both ways" {
  var diary = Diary(sample_litter)
  play(edit diary, :scamp, :runt, [by_host(:pin)])
  expect is_friend(diary.meetings, :scamp, :runt) and pairs_of(:farmhouse, diary).is_empty()

  play(edit diary, :scamp, :runt, [by_guest(:pin)])
  play(edit diary, :scamp, :runt, [by_host(:pounce)])
  fondness = (
    Line { about: :friend(:runt), evidence: [0, 2] },
    Line { about: :friend(:scamp), evidence: [1, 2] },
  )
  expect Family.farmhouse.pairs(diary) == [Pair { bigger: :scamp, smaller: :runt, fondness }]
  expect not Family.farmhouse.takes_one(diary, :scamp)
}

test "the old hand won't take two with hard moves, or two of whom one says no" {
  var diary = Diary(sample_litter)
  expect not Family.old_hand.takes_two(diary, :bully, :bruiser)
  expect Family.old_hand.takes_two(diary, :scamp, :runt)
  for _ in 0..3 { play(edit diary, :scamp, :runt, [by_host(:pin)]) }
  expect not Family.old_hand.takes_two(diary, :scamp, :runt)
  expect not Family.old_hand.takes_two(diary, :runt, :scamp)
}
