// What the carer hopes for by adoption day.
import ./cats { Cat, contact_moves, gentle, kittens }
import ./diary { Diary }
import ./trust { accepts, trust }

// A kitten counts a partner as a friend once its memories of it add up to this.
pub const friendship = 2

pub table Goal | title: Str          | unit: Str {
  soft_bully   | "The bully softens" | "moves gentle"
  brave_runt   | "The runt joins in" | "friends made"
  good_manners | "Good manners"      | "kittens gentle"
}

pub data Progress { done: Int, needed: Int }

pub fn Progress.is_met(self) -> Bool { @done >= @needed }

pub fn Goal.progress(self, diary: Diary) -> Progress {
  // The runt hasn't joined in while it and some littermate won't play together.
  claim if self == :brave_runt and result.is_met() {
    every cat in Cat.runt.littermates() {
      accepts(diary.meetings, :runt, cat) and accepts(diary.meetings, cat, :runt)
    }
  }

  match self {
    :soft_bully => share(contact_moves, move => diary.force(:bully, move) <= gentle)
    :brave_runt =>
      share(Cat.runt.littermates(), cat => trust(diary.meetings, :runt, cat) >= friendship)
    :good_manners => share(kittens, cat => diary.is_gentle(cat))
  }
}

fn share<T>(all: [T], is_done: fn(T) -> Bool) -> Progress {
  Progress { done: all.count(is_done), needed: all.size }
}
