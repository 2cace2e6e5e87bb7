// The controls for choosing the day's playmates and toys.
import icons { Icon }
import ../rules/cats { Cat, Spot, Toy }
import ../state/game
import ../state/planning
import ../words/guide { role_of, toy_hint }
import ./landmarks { bring_into_sight, focus_on }
import ./portrait { Portrait }

pub view Planner(day: Int) {
  <section class="planner" aria-label="Today's plan">
    if game.standing == :planning_extra_day { <ExtraDay/> }
    <div class="playmates" role="group" aria-label="Playmates">
      for cat in Cat.all { <Playmate cat={cat}/> }
    </div>
    <div class="toys">
      for spot in Spot.all {
        toy = game.room.toys.at(spot)
        <label>
          {spot.label}
          <select
            aria-label={spot.label}
            disabled={not planning.can_plan}
            value={toy}
            on.change={planning.set_toy(spot, value)}
          >
            for choice in Toy.all { <option value={choice.name}>{choice.label}</option> }
          </select>
          <small>{toy_hint(toy)}</small>
        </label>
      }
    </div>
    <button class="primary start" disabled={not planning.can_start} on.click={start(event)}>
      <Icon name={icons.play}/>"Start day {day}"
    </button>
  </section>
}

fn start(event: PointerEvent) {
  // The rest of a double click on "One more day" can land here, and mustn't spend the day.
  if event.click_count > 1 and game.standing == :planning_extra_day { return }

  if game.start_day() { bring_into_sight(:scene) }

  // If another tab got there first, this button has gone, and adoption day's takes the focus.
  if game.standing == :adoption_day { focus_on(:read_sketches_button) }
}

// The button that opened the planner has gone, so this takes the focus.
view ExtraDay() {
  <div class="extra-day">
    <p tabindex="-1" autofocus>
      "There's only one extra day. A kitten keeps its home, unless the family would no longer take it."
    </p>
    <button
      on.click={
        planning.drop_extra_day()
        focus_on(:one_more_day_button)
      }
    >
      "Never mind"
    </button>
  </div>
}

view Playmate(cat: Cat) {
  live is_playing = game.room.playmates.has(cat)

  <button
    class="plain playmate"
    aria-label={game.litter.name(cat)}
    aria-pressed={@is_playing}
    disabled={not planning.can_join(cat)}
    on.click={planning.toggle(cat)}
  >
    <Portrait
      coat={game.litter.coat(cat)}
      face={if not @is_playing { :asleep } else if cat == :elder { :haughty } else { :calm }}
    />
    <span>
      <strong>{game.litter.name(cat)}</strong>
      <small>
        if cat == :elder {
          {game.season.sardines_left().with_noun("sardine", "sardines")}
        } else {
          {role_of(cat)}
        }
      </small>
    </span>
  </button>
}
