// A litter is what the kittens bring with them: their names, their coats and how hard they play.
import random { Rng }
import ./cats { Cat, Force, Move, gentle }

pub type Coat = ginger | tabby | tuxedo | calico | pointed | smoke | snow | silver

pub data Forces { pounce: Force, pin: Force, kick: Force, bite: Force }
pub data Profile { name: Text, coat: Coat, born_with: Forces }

// The profiles are in the order of Cat's cases.
pub data Litter { profiles: [Profile; 6] }

pub fn Litter.name(self, cat: Cat) -> Str { @profiles[Int(cat)].name }

pub fn Litter.coat(self, cat: Cat) -> Coat { @profiles[Int(cat)].coat }

pub fn Litter.born_force(self, cat: Cat, move: Move) -> Force {
  forces = @profiles[Int(cat)].born_with
  match move {
    :stalk | :chase => 0
    :pounce => forces.pounce
    :pin => forces.pin
    :kick => forces.kick
    :bite => forces.bite
  }
}

// The names go from the biggest kitten to the smallest.
const name_sets: List<List<Text>> = [
  ["Brutus", "Mabel", "Ziggy", "Clover", "Pip"],
  ["Dumpling", "Waffle", "Pickle", "Mochi", "Crumb"],
  ["Thunder", "Gale", "Flurry", "Misty", "Dewdrop"],
  ["Tuba", "Banjo", "Fiddle", "Viola", "Piccolo"],
  ["Bramble", "Hazel", "Nettle", "Fern", "Sprout"],
  ["Jupiter", "Juno", "Comet", "Luna", "Pluto"],
]

const kitten_coats: List<Coat> = [:ginger, :tabby, :tuxedo, :calico, :pointed, :smoke, :snow]

const duchess = Profile {
  name: "Duchess",
  coat: :silver,
  born_with: Forces { pounce: gentle, pin: gentle, kick: gentle, bite: gentle },
}

// The same number always gives the same litter.
pub fn Litter.new(number: Int) -> Litter {
  var rng = random.new(number)
  names = name_sets[number.floor_mod(name_sets.size)]
  coats = rng.sample(kitten_coats, 5)
  Litter {
    profiles: [
      Profile { name: names[0], coat: coats[0], born_with: deal(edit rng, [5, 5, 5, 4]) },
      Profile { name: names[1], coat: coats[1], born_with: deal(edit rng, [4, 3, 3, 2]) },
      Profile { name: names[2], coat: coats[2], born_with: deal(edit rng, [4, 2, 2, 2]) },
      Profile { name: names[3], coat: coats[3], born_with: deal(edit rng, [3, 2, 2, 1]) },
      Profile { name: names[4], coat: coats[4], born_with: deal(edit rng, [2, 1, 1, 1]) },
      duchess,
    ],
  }
}

// A character is equally rough in every litter, but not with the same moves.
fn deal(edit rng: Rng, take forces: [Force; 4]) -> Forces {
  rng.shuffle(edit forces)
  Forces { pounce: forces[0], pin: forces[1], kick: forces[2], bite: forces[3] }
}
