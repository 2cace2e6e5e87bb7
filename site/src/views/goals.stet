import icons { Icon }
import ../rules/goals { Goal }
import ../state/game

pub view Goals() {
  <ul class="goals panel" aria-label="Goals for adoption day">
    for goal in Goal.all {
      progress = goal.progress(game.diary)
      <li class.met={progress.is_met()}>
        <span class="rosette">
          <Icon name={if progress.is_met() { icons.award } else { icons.paw_print }}/>
        </span>
        <strong>{goal.title}</strong>
        <small>"{progress.done} of {progress.needed} {goal.unit}"</small>
      </li>
    }
  </ul>
}
