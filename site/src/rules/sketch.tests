import ./carers { foster, haphazard, thoughtful }
import ./cats { kittens }
import ./samples { by_guest, by_host, play, sample_litter }
import ./season { Plan, Season }

fn said(diary: Diary, cat: Cat) -> List<(Trait, List<Int>)> {
  sketch(diary, cat).map(line => (line.about, line.evidence))
}

test "a kitten that never played has an empty sketch" {
  expect kittens.all(cat => sketch(Diary(sample_litter), cat).is_empty())
}

test "each trait takes so many meetings" (move: Move, cat: Cat) {
  thresholds: List<(Int, List<Trait>)> = [
    (1, [:rough(move), :unmade([move]), :reformed, :avoids(cat), :forgave(cat)]),
    (2, [:learned(move), :underdog, :ambusher, :teacher, :shy, :pupil, :friend(cat)]),
    (3, [:soft_pawed]),
    (4, [:good_sport]),
    (5, [:champion, :sprinter]),
    (6, [:string_lover]),
    (8, [:ringleader]),
  ]
  for (count, traits) in thresholds { expect traits.all(about => about.needs == count) }
}

test "a bully is called rough until its last hard move has softened" {
  var diary = Diary(sample_litter)
  play(edit diary, :bully, :scamp, [by_host(:pounce), by_guest(:kick)])
  for _ in 0..3 { play(edit diary, :bully, :elder, [by_host(:bite)]) }
  expect said(diary, :bully)
    == [(:rough(:pounce), [0]), (:learned(:bite), [1, 2, 3]), (:pupil, [1, 2, 3])]

  play(edit diary, :bully, :scamp, [by_guest(:bite)])
  play(edit diary, :bully, :runt, [by_host(:pounce)])
  expect said(diary, :bully)[0] == (:reformed, [1, 2, 3, 5])
}

test "a hard move is unmade until this kitten makes it, and a refusal isn't one of its bouts" {
  var diary = Diary(sample_litter)
  for _ in 0..4 {
    play(edit diary, :scamp, :bully, [by_host(:pounce), by_host(:pin)])
  }

  expect diary.meetings[3].ending == :declined
  expect said(diary, :bully)[0] == (:unmade([:bite, :pounce]), [0, 1, 2])

  play(edit diary, :bully, :bruiser, [by_host(:pounce)])
  expect said(diary, :bully)[..2] == [(:rough(:pounce), [4]), (:unmade([:bite]), [0, 1, 2, 4])]
  expect said(diary, :bruiser) == [(:unmade([:kick]), [4])]
}

test "a kitten avoids a partner that hurt it, until it plays with that partner again" {
  var diary = Diary(sample_litter)
  for _ in 0..5 { play(edit diary, :bully, :runt, [by_host(:bite)]) }
  expect said(diary, :runt) == [(:shy, [2, 3, 4]), (:avoids(:bully), [0, 1])]

  for _ in 0..3 {
    play(edit diary, :bully, :runt, [by_guest(:pounce)], toy: :string)
  }

  expect said(diary, :runt)
    == [(:soft_pawed, [0, 1, 7]), (:shy, [2, 3, 4]), (:forgave(:bully), [7])]
}

fn says(diary: Diary, cat: Cat, about: Trait) -> Bool {
  sketch(diary, cat).any(line => line.about == about)
}

test "a move isn't called learned until it's gentle" {
  var diary = Diary(sample_litter)
  for _ in 0..2 { play(edit diary, :bully, :elder, [by_host(:bite)]) }
  expect diary.force(:bully, :bite) == 3 and not says(diary, :bully, :learned(:bite))
  play(edit diary, :bully, :elder, [by_host(:bite)])
  expect says(diary, :bully, :learned(:bite))
}

test "a kitten that has given up a second time isn't said to have come back" {
  var diary = Diary(sample_litter)
  for _ in 0..3 { play(edit diary, :bully, :runt, [by_host(:pin)]) }
  for _ in 0..4 { play(edit diary, :bully, :runt, [], toy: :string) }
  expect says(diary, :runt, :forgave(:bully))
  for _ in 0..4 { play(edit diary, :bully, :runt, [by_host(:pin)]) }
  expect says(diary, :runt, :avoids(:bully)) and not says(diary, :runt, :forgave(:bully))
}

test "a ringleader may be tied with a littermate, but not behind one" {
  var diary = Diary(sample_litter)
  for _ in 0..8 {
    play(edit diary, :bully, :bruiser, [])
    play(edit diary, :scamp, :dreamer, [])
  }

  expect kittens.filter(cat => says(diary, cat, :ringleader)) == [:bully, :scamp]
  play(edit diary, :scamp, :runt, [])
  expect kittens.filter(cat => says(diary, cat, :ringleader)) == [:scamp]
}

test "a friend is one that would still play" {
  var diary = Diary(sample_litter)
  for _ in 0..2 { play(edit diary, :scamp, :runt, [by_host(:pin)]) }
  expect said(diary, :scamp) == [(:friend(:runt), [0, 1])]
  play(edit diary, :scamp, :runt, [by_host(:pin)])
  expect said(diary, :scamp) == [(:soft_pawed, [0, 1, 2])]
}

test "a good sport still says yes to every littermate" {
  var diary = Diary(sample_litter)
  for winner in [Cat.bully, Cat.scamp, Cat.bully, Cat.scamp] {
    play(edit diary, winner, :runt, [by_host(:pin)])
  }

  expect said(diary, :runt).has((:good_sport, [0, 1, 2, 3]))
  play(edit diary, :bully, :runt, [by_host(:pin)])
  expect not says(diary, :runt, :good_sport)
}

test "only the kitten with the most wins is a champion" {
  var diary = Diary(sample_litter)
  for (winner, loser, wins) in [(Cat.bully, Cat.bruiser, 5), (Cat.scamp, Cat.dreamer, 6)] {
    for _ in 0..wins {
      play(edit diary, winner, loser, [by_host(:pin)])
      play(edit diary, loser, winner, [])
    }
  }

  expect kittens.filter(cat => says(diary, cat, :champion)) == [:scamp]
}

test "a topic's line is the trait that most exceeds what it needs, and not the commonest" {
  var diary = Diary(sample_litter)
  for rival in [Cat.bully, Cat.bully, Cat.bruiser, Cat.dreamer, Cat.runt] {
    play(edit diary, :scamp, rival, [by_host(:pin)])
  }

  // Three upsets of the two needed beat five wins of the five needed.
  expect says(diary, :scamp, :underdog) and not says(diary, :scamp, :champion)
}

test "each trait counts its own meetings" {
  var diary = Diary(sample_litter)
  play(edit diary, :runt, :scamp, [by_host(:pin)], toy: :box)
  play(edit diary, :scamp, :runt, [by_host(:pin)], toy: :box)
  play(edit diary, :scamp, :runt, [by_guest(:pin)])
  play(edit diary, :runt, :scamp, [by_guest(:chase)], toy: :tunnel)
  play(edit diary, :scamp, :dreamer, [by_host(:pin)], toy: :box)
  for _ in 0..3 {
    play(edit diary, :bully, :runt, [by_host(:bite)], toy: :string)
  }

  play(edit diary, :bully, :runt, [])

  cases: List<(Cat, Trait, List<Int>)> = [
    (:runt, :champion, [0, 2]),
    (:runt, :underdog, [0, 2]),
    (:scamp, :underdog, []),
    (:runt, :ambusher, [0]),
    (:scamp, :ambusher, []),
    (:runt, :sprinter, [3]),
    (:runt, :string_lover, [7]),
    (:runt, :ringleader, [0, 3]),
    (:bully, :ringleader, [5, 6]),
    (:runt, :teacher, [5, 6]),
    (:bully, :teacher, []),
    (:runt, :good_sport, [1]),
    (:runt, :shy, [8]),
    (:bully, :shy, []),
    (:bully, :pupil, []),
    (:runt, :friend(:scamp), [0, 2, 3]),
  ]
  for (cat, about, expected) in cases {
    for at in 0..diary.meetings.size {
      expect shows(diary.meetings, at, cat, about) == expected.has(at)
    }
  }
}

test "a family is always warned about a hard move that the kitten has been seen to make" (
  litter_number: u8,
  plans: [Plan; 3],
) {
  var season = Season(litter_number)
  for plan in plans { _ = season.add_day(plan) }
  diary = season.diary()
  for cat in kittens {
    was_seen = diary.meetings.any(
      meeting => meeting.beats.any(beat => beat.by == cat and diary.force(cat, beat.move) > gentle)
    )
    expect was_seen == sketch(diary, cat).any(line => line.about is :rough(_))
  }
}

test "a well fostered kitten has plenty said about it" {
  diary = foster(0, thoughtful).diary()
  expect kittens.all(cat => sketch(diary, cat).size >= 3)
}

// A trait can be true and yet never be said, if another on its topic always beats it.
test "every trait is said of some kitten in a real season" {
  // The runt has no hard moves to leave unmade, so a littermate's pin stands in.
  var unsaid = topics(Diary(sample_litter), :runt)
    .flat_map(traits => traits)
    .map(about => if about is :unmade(_) { Trait.unmade([:pin]) } else { about })
  for number in 0..400 {
    diary = foster(number, haphazard).diary()
    for line in kittens.flat_map(cat => sketch(diary, cat)) {
      unsaid.retain(about => about != line.about)
    }
  }

  expect unsaid == []
}

test "a kitten whose upsets all came from a box lurks in boxes, until it has one in the open" {
  var diary = Diary(sample_litter)
  for rival in [Cat.scamp, Cat.bully] { play(edit diary, :runt, rival, [by_host(:pin)], toy: :box) }
  expect said(diary, :runt) == [(:ambusher, [0, 1])]
  play(edit diary, :runt, :dreamer, [by_host(:pin)])
  expect said(diary, :runt) == [(:soft_pawed, [0, 1, 2]), (:underdog, [0, 1, 2])]
}
