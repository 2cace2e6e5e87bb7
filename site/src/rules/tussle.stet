// Makes up the chain of moves that two cats mean to play. This is where size, luck and toys come
// in. It only proposes: the diary decides where the chain really stops.
import random { Rng }
import ./cats { Cat, Move }
import ./diary { Attempt, Diary }
import ./meeting { Meeting, Occasion }

// Springing from a box is worth this many sizes.
const ambush_advantage = 3

pub fn improvise(edit rng: Rng, diary: Diary, occasion: Occasion) -> List<Attempt> {
  claim result.size >= 4 and result[0].move == :stalk and result[1].move == :pounce
  claim (occasion.toy == :tunnel) == any attempt in result { attempt.move == :chase }

  // It's the smaller cat that springs from a box.
  claim if occasion.toy == :box and occasion.host != occasion.guest {
    result[1].is_by_host == (occasion.host.size < occasion.guest.size)
  }

  opener = if occasion.toy == :box { occasion.smaller() } else { occasion.host }
  var chain: List<(Cat, Move)> = [(opener, :stalk), (opener, :pounce)]

  if occasion.toy == :tunnel {
    chain += chase(edit rng, occasion, opener)
  } else {
    chain += wrestle(edit rng, diary, occasion, opener)
    if pick_winner(edit rng, diary.meetings, occasion) is some(winner) {
      chain.push((winner, :pin))
    }
  }

  chain.map(((cat, move)) => Attempt { is_by_host: cat == occasion.host, move })
}

// There's always a way out through the tunnel, so nobody is pinned there.
fn chase(edit rng: Rng, occasion: Occasion, opener: Cat) -> List<(Cat, Move)> {
  other = occasion.partner_of(opener)
  chaser = if rng.chance(0.5) { opener } else { other }
  [(chaser, :chase), (other, :pounce)]
}

// The cats take turns, starting with the one that was pounced on. Each favors its harder move.
fn wrestle(edit rng: Rng, diary: Diary, occasion: Occasion, opener: Cat) -> List<(Cat, Move)> {
  var chain = List<(Cat, Move)>(), cat = opener
  for _ in 0..rng.between(2, 3) {
    cat = occasion.partner_of(cat)
    (kick, bite) = (diary.force(cat, :kick), diary.force(cat, :bite))
    kick_chance = if kick == bite { 0.5 } else if kick > bite { 0.8 } else { 0.2 }
    chain.push((cat, if rng.chance(kick_chance) { Move.kick } else { Move.bite }))
  }

  chain
}

// Each cat adds a roll to its strength, and a tie leaves the bout even.
fn pick_winner(edit rng: Rng, history: [Meeting], occasion: Occasion) -> Cat? {
  // The old cat lets a kitten win, as grown cats do.
  if occasion.includes(:elder) { return occasion.partner_of(:elder) }

  lead = strength(history, occasion, occasion.host)
    + rng.below(5)
    - strength(history, occasion, occasion.guest)
    - rng.below(5)
  if lead > 0 { occasion.host } else if lead < 0 { occasion.guest } else { none }
}

fn strength(history: [Meeting], occasion: Occasion, cat: Cat) -> Int {
  is_in_ambush = occasion.toy == :box and cat == occasion.smaller()
  cat.size + (if is_in_ambush { ambush_advantage } else { 0 }) + confidence(history, cat)
}

// Every third win over a bigger cat is worth a size, until the kitten is a match for the bully.
pub fn confidence(history: [Meeting], cat: Cat) -> Int {
  upsets = history.count(meeting => meeting.is_upset_by(cat))
  min(upsets / 3, max(0, Cat.bully.size - cat.size))
}
