// The strip under the canvas, which says what's going on.
import icons { Icon }
import ../scene/playback { Playback }
import ../state/game
import ../state/watching
import ../words/narration { lesson, opening, outcome, verb }
import ./bulletin { News }
import ./landmarks { bring_into_sight, focus_on, id_of }

pub view Commentary() {
  // A Space that was meant for "Skip" would otherwise scroll the news away.
  <div
    id={id_of(:commentary)}
    class="commentary"
    tabindex="-1"
    on.keydown.space={if event.target_is_self { event.prevent_default() }}
  >
    if watching.playback is some(playback) {
      <Bout playback={playback}/>
      <Controls is_replay={playback.is_replay}/>
    } else {
      <News/>
    }
  </div>
}

view Bout(playback: Playback) {
  meeting = playback.meeting

  <div class="bout">
    <p class="caption" role="status">
      if playback.phase == :ending {
        {outcome(game.litter, meeting)}
        if lesson(game.litter, meeting) is some(text) { " " <strong class="good">{text}</strong> }
      } else {
        {opening(game.litter, meeting)}
      }
    </p>
    <ol class="chain" aria-label="Moves so far">
      for i, beat in meeting.beats[..playback.beats_seen()] key i {
        <li class="pill" class.hurts={beat.force > meeting.occasion.partner_of(beat.by).limit}>
          "{game.litter.name(beat.by)} {verb(beat.move)}"
          if beat.force > 0 { " " <b>"{beat.force}"</b> }
        </li>
      }
    </ol>
  </div>
}

view Controls(is_replay: Bool) {
  <div class="controls">
    <button
      class="icon"
      autofocus
      aria-label={if watching.is_paused { "Resume" } else { "Pause" }}
      on.click={watching.toggle_pause()}
    >
      <Icon name={if watching.is_paused { icons.play } else { icons.pause }}/>
    </button>
    <button
      aria-label="Triple speed"
      aria-pressed={watching.is_fast}
      on.click={watching.toggle_speed()}
    >
      "3×"
    </button>
    <button on.click={cut_short()}>
      if is_replay { "Stop" } else { "Skip" }
    </button>
  </div>
}

// The key may be pressed again, so the focus mustn't go to anything that starts a day.
fn cut_short() {
  watching.stop()
  focus_on(if game.standing == :adoption_day { :read_sketches_button } else { :commentary })
  bring_into_sight(:scene)
}
