// Decides what each cat should be doing at this moment.
import ../rules/cats { Cat, kittens }
import ../scene/actor { Cue }
import ../scene/choreography { cue_in }
import ../scene/idle
import ../scene/playback { Playback }
import ../state/game
import ../state/watching
import ./hand

pub live in_baskets =
  kittens.filter(cat => game.scene is :lineup and game.adoptions.homes.of(cat) is not none)

pub fn cue_for(cat: Cat, clock: F64) -> Cue {
  match game.scene {
    :meeting(playback) => cue_during(playback, cat)
    :lineup => idle.posing(cat, game.diary.is_gentle(cat), @in_baskets.has(cat), clock)
    :plan => hand.cue_for(cat) else cue_at_rest(cat, clock)
  }
}

fn cue_at_rest(cat: Cat, clock: F64) -> Cue {
  if game.room.playmates.has(cat) { idle.waiting(cat, clock) } else { idle.napping(cat) }
}

fn cue_during(playback: Playback, cat: Cat) -> Cue {
  occasion = playback.meeting.occasion
  if occasion.includes(cat) {
    return cue_in(playback.meeting, cat, playback.phase, watching.progress())
  }

  idle.looking_on(cat, occasion, game.room, game.whole_diary.meetings[..playback.at])
}
