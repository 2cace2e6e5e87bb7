// The diary's meetings, in words.
import ../rules/cats { Cat, Move, Toy }
import ../rules/litter { Litter }
import ../rules/meeting { Meeting }

pub table verb(move: Move) -> Str {
  :stalk  => "stalks"
  :chase  => "chases"
  :pounce => "pounces"
  :pin    => "pins"
  :kick   => "kicks"
  :bite   => "bites"
}

table setting(toy: Toy) -> Str {
  :bare   => "on the open floor"
  :string => "by the string"
  :box    => "by the box"
  :tunnel => "by the tunnel"
}

pub fn opening(litter: Litter, meeting: Meeting) -> Text {
  (host, guest) = (litter.name(meeting.occasion.host), litter.name(meeting.occasion.guest))
  if meeting.ending == :side_by_side { return "{host} and {guest} drift over to the string." }

  "{host} asks {guest} to play {setting(meeting.occasion.toy)}."
}

pub fn outcome(litter: Litter, meeting: Meeting) -> Text {
  occasion = meeting.occasion
  (host, guest) = (litter.name(occasion.host), litter.name(occasion.guest))
  match meeting.ending {
    :declined => "{guest} turns {host} down."
    :side_by_side => "{host} and {guest} won't wrestle, but share the string."
    :even => "{host} and {guest} romp {setting(occasion.toy)}, and end even."
    :pinned(by) => {
      (winner, loser) = (litter.name(by), litter.name(occasion.partner_of(by)))
      if occasion.includes(:elder) { return "{loser} lets {winner} win." }
      "{winner} pins {loser} {setting(occasion.toy)}."
    }
    :too_hard(by, move) => {
      hurt = occasion.partner_of(by)
      reaction = if hurt == :elder { "hisses" } else { "squeaks" }
      "{litter.name(by)} {verb(move)} too hard, and {litter.name(hurt)} {reaction} and quits."
    }
  }
}

// What the meeting taught, if it taught anything.
pub fn lesson(litter: Litter, meeting: Meeting) -> Text? {
  :too_hard(by, move) = meeting.ending else return none
  force = (try meeting.beats.last()).force
  "{litter.name(by)}'s {move.name} softens from {force} to {force - 1}."
}
