// A meeting is one entry in the foster diary: two cats came together, and this is what happened.
import ./cats { Cat, Force, Move, Spot, Toy }

// One link in the chain of a bout.
pub data Beat { by: Cat, move: Move, force: Force }

pub type Ending =
  | declined                       // The guest turned the invitation down.
  | side_by_side                   // They wouldn't wrestle, but they shared the string.
  | too_hard(by: Cat, move: Move)  // The other cat squeaked and quit.
  | pinned(by: Cat)
  | even

// The host is the cat that made the first approach.
pub data Occasion { day: Int, spot: Spot, toy: Toy, host: Cat, guest: Cat }

pub data Meeting { occasion: Occasion, beats: List<Beat> = [], ending: Ending }

pub fn Occasion.includes(self, cat: Cat) -> Bool { @host == cat or @guest == cat }

pub fn Occasion.partner_of(self, cat: Cat) -> Cat {
  claim if cat == @host or cat == @guest {
    (cat, result) == (@host, @guest) or (cat, result) == (@guest, @host)
  }

  if cat == @host { @guest } else { @host }
}

pub fn Occasion.smaller(self) -> Cat {
  if @host.size < @guest.size { @host } else { @guest }
}

pub fn Meeting.is_between(self, cat: Cat, partner: Cat) -> Bool {
  claim result == (@occasion.includes(cat) and @occasion.partner_of(cat) == partner)

  Occasion { host, guest, .. } = @occasion
  (host == cat and guest == partner) or (host == partner and guest == cat)
}

pub fn Meeting.is_bout(self) -> Bool { @ending is not (:declined | :side_by_side) }

// Whether this cat pinned a bigger one.
pub fn Meeting.is_upset_by(self, cat: Cat) -> Bool {
  @ending == :pinned(cat) and cat.size < @occasion.partner_of(cat).size
}

// Whether the old cat told a kitten off.
pub fn Meeting.is_scolding(self) -> Bool {
  @occasion.includes(:elder) and @ending is :too_hard(_, _)
}
