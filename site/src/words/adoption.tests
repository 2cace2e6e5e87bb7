import ../rules/carers { foster, haphazard, plan_of, thoughtful, usual_plan, usual_season }
import ../rules/cats { Move, Toy }
import ../rules/samples { by_host, play, sample_litter }
import ../rules/season { Plan }

fn line(about: Trait, count: Size) -> Line {
  Line { about, evidence: List.filled_by(count, i => i) }
}

test "every sentence gives the number of its meetings" (about: Trait) {
  expect sentence(sample_litter, line(about, 17)).contains(" 17 ")
}

fn worded(about: Trait, count: Size) -> Text { sentence(sample_litter, line(about, count)) }

test worded {
  :reformed, 1     => "Plays gently now, after a playmate walked out once."
  :soft_pawed, 3   => "Played 3 bouts, and never hurt anyone."
  :champion, 5     => "Won 5 bouts, and no littermate won more."
  :underdog, 2     => "Isn't put off by size, and pinned a bigger cat twice."
  :ambusher, 2     => "Lurks in boxes, and won 2 bouts by springing from one."
  :sprinter, 5     => "Loves a run, and tore through the tunnel in 5 chases."
  :string_lover, 6 => "Keeps the peace, and shared the string 6 times."
  :ringleader, 8   => "Started 8 bouts, and no littermate started more."
  :teacher, 3      => "Knows when enough is enough, and squeaked and quit 3 times."
  :good_sport, 4   => "Was pinned 4 times, and still says yes to every littermate."
  :shy, 2          => "Can't be hurried, and turned down 2 invitations."
  :pupil, 2        => "Was taken in hand by Duchess, and told off twice."
}

test "a sentence names the littermate that its line is about" {
  names: List<(Cat, Text)> = [
    (:bully, "Brutus"), (:bruiser, "Mabel"), (:scamp, "Ziggy"), (:dreamer, "Clover"),
    (:runt, "Pip"),
  ]
  for (cat, name) in names {
    expect worded(:friend(cat), 2) == "Is fond of {name}, after 2 happy meetings."
    expect worded(:avoids(cat), 3) == "Won't play with {name}, after being pinned or hurt 3 times."
    expect worded(:forgave(cat), 1) == "Gave up on {name} for a while, but came back for 1 bout."
  }
}

test "a sentence names the move that its line is about" {
  names: List<(Move, Text)> = [(:pounce, "pounce"), (:pin, "pin"), (:kick, "kick"), (:bite, "bite")]
  for (move, name) in names {
    expect worded(:rough(move), 4) == "Still {name}s too hard, as seen in 4 bouts."
    expect worded(:unmade([move]), 1)
      == "Has yet to learn a gentle {name}, and made none in 1 bout."
    expect worded(:learned(move), 2) == "Learned a gentle {name}, after a hard one ended 2 bouts."
  }
}

expect sentence(sample_litter, line(:avoids(:bully), 2))
  == "Won't play with Brutus, after being pinned or hurt twice."

expect sentence(sample_litter, line(:rough(:kick), 1)) == "Still kicks too hard, as seen in 1 bout."

test "a hard move outranks the home that a kitten's nickname would suggest" {
  written = advert(Diary(sample_litter), :bully, [line(:rough(:bite), 3), line(:shy, 2)], Trait.shy)
  expect (written.nickname, written.home)
    == ("The rowdy wallflower", "an old hand with thick sleeves")
}

// Jupiter hurts Comet twice, and Comet never plays again. Comet's pin is too hard, but it never
// gets to use it.
test "only a hard move that was seen makes a kitten rowdy, but any sends it to an old hand" {
  diary = foster(11, _ => plan_of([:bully, :scamp], :bare, :bare, :bare)).diary()
  written = adverts(diary)
  expect written[0].home == "an old hand with thick sleeves"

  expect diary.force(:scamp, :pin) == 4
  expect not diary.meetings.any(
    meeting => meeting.beats.any(it => it.by == :scamp and it.move == :pin)
  )
  expect (written[2].nickname, written[2].home)
    == ("The wallflower", "an old hand with thick sleeves")
}

test "a bully that never made its hardest move is a mystery, but isn't offered as a surprise" {
  diary = usual_season(11).diary()
  bully = adverts(diary)[0]
  expect diary.force(:bully, :pin) == 5
  expect (bully.nickname, bully.home) == ("The mystery", "an old hand with thick sleeves")
}

test "a well fostered litter has five different nicknames" {
  expect Set.of(adverts(foster(0, thoughtful).diary()).map(it => it.nickname)).size == 5
}

test "a kitten isn't named for what a littermate was named for, if it has another trait" {
  var diary = Diary(sample_litter)
  for _ in 0..5 {
    play(edit diary, :scamp, :runt, [by_host(:chase)], toy: :tunnel)
  }

  for _ in 0..2 { play(edit diary, :bully, :runt, [by_host(:bite)]) }
  written = adverts(diary)
  expect written[2].nickname == "The soft-pawed sprinter"
  expect written[4].nickname == "The soft-pawed plain speaker"
}

// Each word of a nickname, and how the sentence that earns it begins.
const manners: List<(Text, Text)> = [
  ("rowdy", "Still "), ("reformed", "Plays gently"), ("soft-pawed", "Played "),
]

// The same for each calling, with the home that goes with it.
const callings: List<(Text, Text, Text)> = [
  ("champion", "Won ", "a big house to be in charge of"),
  ("giant-killer", "Isn't put off", "a home with a large, patient dog"),
  ("ambusher", "Lurks in boxes", "someone who gets a lot of parcels"),
  ("sprinter", "Loves a run", "a house with a long hallway"),
  ("peacemaker", "Keeps the peace", "a knitter with wool to spare"),
  ("ringleader", "Started ", "a noisy family that's home all day"),
  ("plain speaker", "Knows when", "a home with a younger kitten to bring up"),
  ("good sport", "Was pinned", "a house that's full of other cats"),
  ("wallflower", "Can't be hurried", "a quiet reader with a warm lap"),
  ("apprentice", "Was taken in hand", "a home with a wise old cat"),
]

// The nicknames and homes that a reader of these sentences, and of the notebook, would find fair.
fn fair_headings(sentences: [Text], has_a_hard_move: Bool) -> List<(Text, Text)> {
  manner = manners
      .first_where(it => sentences.any(said => said.starts_with(it.1)))
      .map(it => "{it.0} ")
    else ""
  earned = callings.filter(it => sentences.any(said => said.starts_with(it.1)))
  choices: List<(Text, Text, Text)> = if earned.is_empty() {
    [("mystery", "", "someone who likes a surprise")]
  } else {
    earned
  }

  choices.map(
    ((noun, _, home)) => (
      "The {manner}{noun}",
      if has_a_hard_move { "an old hand with thick sleeves" } else { home },
    )
  )
}

test "a nickname and a home are earned by the kitten's own sentences and moves" {
  var nicknames = List<Text>()
  for number in 0..200 {
    diary = foster(number, haphazard).diary()
    for it in adverts(diary) {
      sentences = it.lines.map(said => sentence(diary.litter, said))
      has_a_hard_move = Move.all.any(move => diary.force(it.cat, move) > 2)
      expect fair_headings(sentences, has_a_hard_move).has((it.nickname, it.home))
      nicknames.push(it.nickname)
    }
  }

  for word in manners.map(it => it.0) + callings.map(it => it.0) {
    expect nicknames.any(nickname => nickname.contains(word))
  }
}

const old_hand = "an old hand with thick sleeves"

fn at_three(toy: Toy, take playmates: List<Cat>) -> Plan { plan_of(playmates, toy, toy, toy) }

// A kitten's advert after ten days of the same plan.
fn advert_after(litter_number: Int, plan: Plan, cat: Cat) -> Advert {
  adverts(foster(litter_number, _ => plan).diary())[Int(cat)]
}

test "a kitten goes to an old hand for a hard move that it never made" {
  tunnels = at_three(:tunnel, kittens)
  expect kittens.filter(cat => advert_after(0, tunnels, cat).home == old_hand)
    == [:bully, :bruiser, :scamp, :dreamer]
  expect advert_after(0, tunnels, :bully).nickname == "The sprinter"

  waffle = advert_after(1, at_three(:box, [:bruiser, :dreamer]), :bruiser)
  expect (waffle.nickname, waffle.home) == ("The mystery", old_hand)
}

test "the home goes by the notebook, even for a kitten that never came down" {
  strings = at_three(:string, [:bruiser, :scamp, :dreamer])
  expect advert_after(1, strings, :bully).home == old_hand
  expect advert_after(1, strings, :dreamer).home == old_hand
  expect advert_after(1, strings, :runt).home == "someone who likes a surprise"
  expect [Cat.bully, Cat.runt].all(cat => advert_after(1, strings, cat).lines.is_empty())
}

fn sentences_after(litter_number: Int, plan: Plan, cat: Cat) -> List<Text> {
  advert_after(litter_number, plan, cat).lines.map(it => sentence(Litter(litter_number), it))
}

test "each hard move that was made has a warning, and the hardest opens the sketch" {
  diary = usual_season(1).diary()
  expect (diary.force(:bully, :pin), diary.force(:bully, :kick)) == (4, 3)
  expect diary.meetings.any(meeting => meeting.ending == :too_hard(:bully, :pin))
  expect advert_after(1, usual_plan, :bully).home == old_hand
  expect sentences_after(1, usual_plan, :bully)[..2]
    == ["Still pins too hard, as seen in 2 bouts.", "Still kicks too hard, as seen in 9 bouts."]
}

test "moves that are equally hard are warned of in the notebook's order" {
  expect sentences_after(0, usual_plan, :bully)[..2]
    == ["Still pins too hard, as seen in 3 bouts.", "Still kicks too hard, as seen in 7 bouts."]
}

test "the hard moves that a kitten never made share a line, which counts all of its bouts" {
  tunnels = at_three(:tunnel, kittens)
  expect sentences_after(0, tunnels, :bully)[0]
    == "Has yet to learn a gentle pin, kick and bite, and made none in 27 bouts."
  expect sentences_after(0, tunnels, :dreamer)[0]
    == "Has yet to learn a gentle kick, and made none in 19 bouts."
  expect sentences_after(1, at_three(:string, [:bruiser, :scamp, :dreamer]), :dreamer)[0]
    == "Has yet to learn a gentle pin, and made none in 23 bouts."
}

test "a gentle kitten has no warning, and goes to the home that its nickname suggests" {
  tunnels = at_three(:tunnel, kittens)
  expect advert_after(0, tunnels, :runt).home == "a house with a long hallway"
  expect sentences_after(0, tunnels, :runt) == [
    "Played 20 bouts, and never hurt anyone.",
    "Loves a run, and tore through the tunnel in 20 chases.",
    "Is fond of Mabel, after 6 happy meetings.",
  ]
}

test "a kitten that has had seven bouts has something said of it" {
  expect sentences_after(1, at_three(:box, [:bruiser, :dreamer]), :bruiser)
    == ["Has yet to learn a gentle pounce, and made none in 7 bouts."]
}

test "a move that was never made comes after those that were, though it's harder" {
  expect sentences_after(0, at_three(:box, [:bully, :bruiser]), :bully)[..4] == [
    "Still pins too hard, as seen in 1 bout.",
    "Still kicks too hard, as seen in 8 bouts.",
    "Still bites too hard, as seen in 5 bouts.",
    "Has yet to learn a gentle pounce, and made none in 9 bouts.",
  ]
}

fn grudges_after(litter_number: Int, plan: Plan, cat: Cat) -> List<Text> {
  sentences = sentences_after(litter_number, plan, cat)
  first = sentences.find_where(it => it.starts_with("Won't play") or it.starts_with("Gave up"))
  sentences[(first else sentences.size)..]
}

test "a sketch closes with each littermate that the kitten says no to, biggest first" {
  expect grudges_after(0, usual_plan, :runt) == [
    "Won't play with Brutus, after being pinned or hurt 3 times.",
    "Won't play with Mabel, after being pinned or hurt 3 times.",
    "Won't play with Ziggy, after being pinned or hurt twice.",
  ]
}

test "a mended grudge is told only of a kitten that says no to nobody" {
  expect grudges_after(0, usual_plan, :scamp)
    == ["Gave up on Brutus for a while, but came back for 7 bouts."]
  expect grudges_after(1, at_three(:string, [:bruiser, :scamp, :dreamer]), :dreamer)
    == ["Won't play with Waffle, after being pinned or hurt 9 times."]
}
