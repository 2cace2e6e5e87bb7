// A litter and meetings that are written out by hand, for other tests to build a history from.
import ./cats { Cat, Force, Move, Toy }
import ./diary { Attempt, Diary }
import ./litter { Forces, Litter, Profile }
import ./meeting { Ending, Meeting, Occasion }

pub fn met(host: Cat, guest: Cat, ending: Ending, toy: Toy = :bare) -> Meeting {
  Meeting { occasion: Occasion { day: 1, spot: :rug, toy, host, guest }, ending }
}

pub fn times(count: Size, meeting: Meeting) -> List<Meeting> { List.filled(count, meeting) }

fn profile(name: Str, pounce: Force, pin: Force, kick: Force, bite: Force) -> Profile {
  Profile { name, coat: :tabby, born_with: Forces { pounce, pin, kick, bite } }
}

// Brutus bites and pounces too hard, and Mabel kicks too hard. The rest are gentle already.
pub const sample_litter = Litter {
  profiles: [
    profile("Brutus", 3, 2, 2, 5),
    profile("Mabel", 2, 2, 3, 2),
    profile("Ziggy", 2, 2, 2, 2),
    profile("Clover", 2, 2, 2, 1),
    profile("Pip", 1, 1, 1, 1),
    profile("Duchess", 2, 2, 2, 2),
  ],
}

pub fn by_host(move: Move) -> Attempt { Attempt { is_by_host: true, move } }
pub fn by_guest(move: Move) -> Attempt { Attempt { is_by_host: false, move } }

pub fn play(
  edit diary: Diary,
  host: Cat,
  guest: Cat,
  attempts: [Attempt],
  toy: Toy = :bare,
  day: Int = 1,
) {
  if host == guest { panic("a cat can't play with itself") }
  diary.meet(Occasion { day, spot: :rug, toy, host, guest }, attempts)
}
