// What the carer hopes for by adoption day.
import ./cats { Cat, contact_moves, gentle, kittens }
import ./diary { Diary }
import ./meeting { Meeting }
import ./trust { accepts, trust }

pub const friendship = 2

// A kitten has a friend once its memories of that partner add up to `friendship`. Wins alone can do
// that while driving the loser off, so the partner has to be willing too.
pub fn is_friend(history: [Meeting], cat: Cat, partner: Cat) -> Bool {
  trust(history, cat, partner) >= friendship and accepts(history, partner, cat)
}

pub table Goal | title: Str          | unit: Str {
  soft_bully   | "The bully softens" | "moves gentle"
  brave_runt   | "The runt joins in" | "friends made"
  good_manners | "Good manners"      | "kittens gentle"
}

pub data Progress { done: Int, needed: Int }

pub fn Progress.is_met(self) -> Bool { @done >= @needed }

pub fn Goal.progress(self, diary: Diary) -> Progress {
  // The runt hasn't joined in while it and some littermate won't play together.
  claim if self == :brave_runt and result.is_met() {
    every cat in Cat.runt.littermates() {
      accepts(diary.meetings, :runt, cat) and accepts(diary.meetings, cat, :runt)
    }
  }

  match self {
    :soft_bully => share(contact_moves, move => diary.force(:bully, move) <= gentle)
    :brave_runt => share(Cat.runt.littermates(), cat => is_friend(diary.meetings, :runt, cat))
    :good_manners => share(kittens, cat => diary.is_gentle(cat))
  }
}

fn share<T>(all: [T], is_done: fn(T) -> Bool) -> Progress {
  Progress { done: all.count(is_done), needed: all.size }
}
