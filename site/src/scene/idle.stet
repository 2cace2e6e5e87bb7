// What a cat does when it isn't in a meeting.
import ../rules/cats { Cat }
import ../rules/meeting { Meeting, Occasion }
import ../rules/season { Plan, has_elder_left }
import ./actor { Cue }
import ./layout
import ./point { xy }

pub fn napping(cat: Cat) -> Cue { Cue { place: layout.bed(cat), stance: :curl, face: :asleep } }

// A cat that isn't in this meeting watches it, if it's in the playroom and hasn't walked out.
pub fn looking_on(cat: Cat, occasion: Occasion, room: Plan, earlier: [Meeting]) -> Cue {
  has_left = cat == :elder and has_elder_left(earlier, occasion.day)
  if has_left or not room.playmates.has(cat) { return napping(cat) }

  place = layout.seat(cat)
  facing = if place.x < layout.arena(occasion.spot).x { 1.0 } else { -1.0 }
  Cue { place, facing, face: if cat == :elder { :haughty } else { :calm } }
}

// A playmate passes the time near its seat, and thinks of something else to do every few seconds.
pub fn waiting(cat: Cat, clock: F64) -> Cue {
  seat = layout.seat(cat)
  sitting = Cue { place: seat, facing: if seat.x < layout.width / 2.0 { 1.0 } else { -1.0 } }
  if cat == :elder { return Cue { ..sitting, face: :haughty } }

  whim = (clock / 3.2 + F64(Int(cat)) * 2.37).to_int_clamped(0, Int.max_value())
  match whim % 7 {
    1 => Cue { ..sitting, stance: :crouch, face: :keen, fidget: :wiggle }
    3 => Cue { ..sitting, place: seat + xy(sitting.facing * 18.0, 4.0), stance: :stand }
    4 => Cue { ..sitting, face: :happy }
    6 => Cue { ..sitting, stance: :sprawl, face: :happy, fidget: :swat }
    else => sitting
  }
}

// On adoption day the litter lines up on the rug, and the old cat looks on from the sofa. A kitten
// in a basket stays sitting, however rough it is.
pub fn posing(cat: Cat, is_gentle: Bool, is_in_basket: Bool, clock: F64) -> Cue {
  if cat == :elder { return Cue { place: layout.bed(:scamp), face: :haughty } }

  cue = Cue { place: layout.lineup(cat), facing: if cat.size > 2 { 1.0 } else { -1.0 } }

  is_showing_off = (clock + F64(Int(cat)) * 1.9).floor_mod(6.0) < 2.0
  if not is_showing_off { return cue }

  if is_gentle or is_in_basket {
    Cue { ..cue, face: :happy }
  } else {
    Cue { ..cue, stance: :rear, face: :fierce, fidget: :swat }
  }
}
