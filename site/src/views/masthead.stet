import icons { Icon }
import ../rules/season { days_in_season }
import ../rules/standing { extra_day }
import ../state/game
import ../state/saving
import ./help { Help }
import ./landmarks { bring_into_sight, id_of }
import ./sound { SoundButton }

pub view Masthead() {
  var is_helping = false

  // By adoption day, all of the calendar's dots are past.
  live today = game.standing.day() else extra_day

  <header id={id_of(:masthead)} class="masthead">
    <h1>"Rough and Tumble"</h1>
    <p class="calendar">
      <span>
        match game.standing {
          :planning(day) | :running(day) => "Day {day} of {days_in_season}"
          :planning_extra_day | :running_extra_day => "Extra day"
          :adoption_day => "Adoption day"
        }
      </span>
      for day in 1..=days_in_season {
        <i class.past={day < @today} class.today={day == @today}></i>
      }
    </p>
    <div class="tools">
      <SoundButton/>
      <button class="ghost small" aria-label="How it works" on.click={@is_helping = true}>
        <Icon name={icons.book_open}/><span class="wide-only">"How it works"</span>
      </button>
      <button
        class="ghost small"
        aria-label="New litter"
        on.click={
          if await game.ask_to_take_in(game.season.litter_number +% 1) { bring_into_sight(:scene) }
        }
      >
        <Icon name={icons.cat}/><span class="wide-only">"New litter"</span>
      </button>
    </div>
  </header>
  if saving.is_season_lost {
    <p class="alert warning" role="alert">
      "The saved season couldn't be read, so this is a new one."
    </p>
  }
  if @is_helping { <Help on.close={@is_helping = false}/> }
}
