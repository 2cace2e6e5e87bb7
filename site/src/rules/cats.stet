// Who lives in the foster home, and the moves that they play with.

// How hard a move lands. A move that doesn't touch the playmate has a force of 0.
pub type Force = Int where 0 <= it <= 5

// Every cat is happy with a move of this force.
pub const gentle = 2

// Every litter has the same five characters, and the old cat stays from one litter to the next.
// `limit` is the hardest move that a cat will put up with, and `boldness` is how readily it asks
// another to play.
pub table Cat | size: Int | limit: Force | boldness: Int {
  bully       | 5         | 4            | 5
  bruiser     | 4         | 4            | 3
  scamp       | 3         | 3            | 4
  dreamer     | 2         | 2            | 2
  runt        | 1         | 2            | 1
  elder       | 6         | 2            | 0
}

claim every cat: Cat { cat.limit >= gentle }

pub const kittens: List<Cat> = [:bully, :bruiser, :scamp, :dreamer, :runt]

pub fn Cat.littermates(self) -> List<Cat> { kittens.filter(other => other != self) }

pub type Move = stalk | chase | pounce | pin | kick | bite

// These are the moves that can be too hard.
pub const contact_moves: List<Move> = [:pounce, :pin, :kick, :bite]

pub table Toy | label: Str {
  bare        | "Nothing"
  string      | "String"
  box         | "Box"
  tunnel      | "Tunnel"
}

// The places in the playroom where a toy can go.
pub table Spot | label: Str {
  window       | "By the window"
  rug          | "On the rug"
  door         | "By the door"
}
