// Decides what each cat should be doing at this moment.
import ../game
import ../rules/cats { Cat, kittens }
import ../scene/actor { Cue }
import ../scene/choreography { cue_in }
import ../scene/idle
import ../scene/playback { Playback }
import ./hand

pub live is_party = game.is_adoption_day and game.playback is none
pub live in_baskets = kittens.filter(cat => @is_party and game.adoptions.homes.of(cat) is not none)

pub fn cue_for(cat: Cat, clock: F64) -> Cue {
  if game.playback is some(playback) { return cue_during(playback, cat) }

  if @is_party {
    return idle.posing(cat, game.diary.is_gentle(cat), @in_baskets.has(cat), clock)
  }

  if hand.cue_for(cat) is some(cue) { return cue }
  if game.room.playmates.has(cat) { idle.waiting(cat, clock) } else { idle.napping(cat) }
}

fn cue_during(playback: Playback, cat: Cat) -> Cue {
  occasion = playback.meeting.occasion
  if occasion.includes(cat) {
    return cue_in(playback.meeting, cat, playback.phase, game.progress())
  }

  idle.looking_on(cat, occasion, game.room, game.whole_diary.meetings[..playback.at])
}
