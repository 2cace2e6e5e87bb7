// A sketch in words. Each sentence gives the count of the meetings behind it, and the nickname is
// drawn from those same lines. So is the home, unless the notebook shows a hard move.
import ../rules/cats { Cat, Move, kittens }
import ../rules/diary { Diary }
import ../rules/litter { Litter }
import ../rules/meaning { is_honest }
import ../rules/sketch { Line, Trait, sketch }
import ./narration { verb }
import ./phrases { listed }

pub fn sentence(litter: Litter, line: Line) -> Text {
  count = line.evidence.size
  bouts = count.with_noun("bout", "bouts")
  times = how_often(count)
  match line.about {
    :rough(move) => "Still {verb(move)} too hard, as seen in {bouts}."
    :unmade(moves) => {
      names = listed(moves.map(move => move.name))
      "Has yet to learn a gentle {names}, and made none in {bouts}."
    }
    :reformed => "Plays gently now, after a playmate walked out {times}."
    :soft_pawed => "Played {bouts}, and never hurt anyone."
    :learned(move) => "Learned a gentle {move.name}, after a hard one ended {bouts}."
    :champion => "Won {bouts}, and no littermate won more."
    :underdog => "Isn't put off by size, and pinned a bigger cat {times}."
    :ambusher => "Lurks in boxes, and won {bouts} by springing from one."
    :sprinter => "Loves a run, and tore through the tunnel in {count} chases."
    :string_lover => "Keeps the peace, and shared the string {times}."
    :ringleader => "Started {bouts}, and no littermate started more."
    :teacher => "Knows when enough is enough, and squeaked and quit {times}."
    :good_sport => "Was pinned {times}, and still says yes to every littermate."
    :shy => "Can't be hurried, and turned down {count} invitations."
    :pupil => "Was taken in hand by {litter.name(:elder)}, and told off {times}."
    :friend(cat) => "Is fond of {litter.name(cat)}, after {count} happy meetings."
    :avoids(cat) => "Won't play with {litter.name(cat)}, after being pinned or hurt {times}."
    :forgave(cat) => "Gave up on {litter.name(cat)} for a while, but came back for {bouts}."
  }
}

fn how_often(count: Int) -> Text {
  if count == 1 { "once" } else if count == 2 { "twice" } else { "{count} times" }
}

table adjective(about: Trait) -> Str? {
  :rough(_)   => "rowdy"
  :reformed   => "reformed"
  :soft_pawed => "soft-pawed"
  else        => none
}

// What to call a kitten with this trait, and who it would suit.
table calling(about: Trait) -> (Str, Str)? {
  :champion     => ("champion", "a big house to be in charge of")
  :underdog     => ("giant-killer", "a home with a large, patient dog")
  :ambusher     => ("ambusher", "someone who gets a lot of parcels")
  :sprinter     => ("sprinter", "a house with a long hallway")
  :string_lover => ("peacemaker", "a knitter with wool to spare")
  :ringleader   => ("ringleader", "a noisy family that's home all day")
  :teacher      => ("plain speaker", "a home with a younger kitten to bring up")
  :good_sport   => ("good sport", "a house that's full of other cats")
  :shy          => ("wallflower", "a quiet reader with a warm lap")
  :pupil        => ("apprentice", "a home with a wise old cat")
  else          => none
}

pub data Advert { key cat: Cat, lines: List<Line>, nickname: Text, home: Text }

pub fn adverts(diary: Diary) -> List<Advert> {
  claim result.size == kittens.size
  claim every i, it in result { it.cat == kittens[i] and is_honest(diary, it.cat, it.lines) }

  // A kitten with a hard move, seen or not, is offered to this home alone, and no other is.
  claim every it in result {
    (it.home == "an old hand with thick sleeves")
      == any move: Move { diary.force(it.cat, move) > 2 }
  }

  var written = List<Advert>(), taken = List<Trait>()
  for cat in kittens {
    lines = sketch(diary, cat)

    // Where it can, a kitten is named for something that no littermate has been named for.
    traits = lines.map(line => line.about).filter(about => calling(about) is not none)
    named_for = copy traits.min_by(about => taken.count(other => other == about))
    if named_for is some(about) { taken.push(about) }
    written.push(advert(diary, cat, lines, named_for))
  }

  written
}

fn advert(diary: Diary, cat: Cat, take lines: List<Line>, named_for: Trait?) -> Advert {
  manner = lines.filter_map(line => adjective(line.about)).first()
  (noun, suited) = (if named_for is some(about) { calling(about) } else { none })
    else ("mystery", "someone who likes a surprise")
  Advert {
    cat,
    lines,
    nickname: if manner is some(word) { "The {word} {noun}" } else { "The {noun}" },
    home: if diary.is_gentle(cat) { suited } else { "an old hand with thick sleeves" },
  }
}

pub table verdict(goals_met: Int) -> Str {
  3    => "All three rosettes. Even Duchess looks impressed."
  2    => "Two rosettes of three. They're very nearly civilized."
  1    => "One rosette of three. There's some growing up left to do."
  else => "No rosettes this time. “How it works” has some tips."
}
