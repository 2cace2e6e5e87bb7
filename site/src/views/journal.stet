// The diary's pages, with the newest day first.
import icons { Icon }
import ../state/game
import ../state/watching
import ../words/narration { lesson, outcome }
import ./landmarks { bring_into_sight }

pub view Journal() {
  live meetings = game.diary.meetings

  if @meetings.is_empty() {
    <p class="footnote">"The diary is blank. Every meeting will be written here."</p>
  }
  for day in reverse 1..=game.season.plans.size {
    positions = game.diary.positions_on(day)
    if positions.is_empty() { continue }
    <h3>"Day {day}"</h3>
    <Entries positions={positions}/>
  }
}

pub view Entries(positions: [Int], shows_day: Bool = false) {
  <ol class="entries">
    for at in positions {
      meeting = game.diary.meetings.get(at) else continue
      <li aria-current={watching.playback?.at == at}>
        <span>
          if shows_day { <b>"Day {meeting.occasion.day}: "</b> }
          {outcome(game.litter, meeting)}
          if lesson(game.litter, meeting) is some(text) { " " <em class="good">{text}</em> }
        </span>
        <button
          class="ghost icon small"
          aria-label="Watch meeting {at + 1} again"
          title="Watch again"
          disabled={game.standing.is_running()}
          on.click={watch_again(at)}
        >
          <Icon name={icons.play}/>
        </button>
      </li>
    }
  </ol>
}

fn watch_again(at: Int) {
  game.replay(at)
  bring_into_sight(:scene)
}
