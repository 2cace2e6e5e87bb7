// The families at the door on adoption day, and the controls that send a kitten home with one.
import ../rules/cats { Cat }
import ../rules/families { Family }
import ../rules/lost_homes { lost_home }
import ../state/game
import ../state/saving
import ../words/doorstep { destination, noun, tally, word_of_lost_home }
import ../words/phrases { names_of }
import ./landmarks { focus_on, id_of, scroll_to }
import ./portrait { FamilyPortrait }

pub view Doorway() {
  live homes = game.adoptions.homes

  <div class="count">
    <p class="tally" role="status">{tally(@homes.found(), game.adoptions.most())}</p>
    if game.can_have_extra_day {
      <button id={id_of(:one_more_day_button)} on.click={open_extra_day()}>"One more day"</button>
    }
  </div>
  for family in game.adoptions.families {
    lost = lost_home(saving.save, family) else continue
    if lost.leaves_one_waiting(@homes) {
      <p class="alert warning" role="alert">{word_of_lost_home(game.litter, family, lost)}</p>
    }
  }
  <ul class="callers" aria-label="Families at the door">
    for family in game.adoptions.families {
      cats = @homes.going_to(family)
      <li class.taken={not cats.is_empty()}>
        <FamilyPortrait family={family}/>
        <strong>"The {noun(family)}"</strong>
        <small>
          if cats.is_empty() { "Nobody yet" } else { {names_of(game.litter, cats)} }
        </small>
      </li>
    }
  </ul>
}

fn open_extra_day() {
  game.plan_extra_day()
  scroll_to(:masthead)
}

pub view Placement(cat: Cat) {
  live home = game.adoptions.homes.of(cat)

  <footer class="placement" class.taken={@home is not none}>
    if @home is some(family) { <Placed cat={cat} family={family}/> } else { <Trips cat={cat}/> }
  </footer>
}

// A choice puts other buttons where its own was. The first of those gets the focus, and none of
// them hears the rest of a double click.
fn choose(event: PointerEvent, cat: Cat, choice: fn()) {
  if event.click_count > 1 { return }

  choice()
  focus_on(:placement(cat))
}

view Placed(cat: Cat, family: Family) {
  companion = game.adoptions.homes.going_to(family).first_where(other => other != cat)

  <p class="going">
    <FamilyPortrait family={family}/>
    "Going home to {destination(game.litter, family, companion)}."
  </p>
  <button id={id_of(:placement(cat))} on.click={choose(event, cat, () => game.take_back(cat))}>
    if family == :farmhouse and companion is some(friend) {
      "Take {game.litter.name(cat)} and {game.litter.name(friend)} back"
    } else {
      "Take {game.litter.name(cat)} back"
    }
  </button>
}

view Trips(cat: Cat) {
  live trips = game.adoptions.trips(cat)
  name = game.litter.name(cat)

  if @trips.is_empty() {
    <p id={id_of(:placement(cat))} tabindex="-1">"No family that has room would take {name}."</p>
    return
  }
  <p>"Send {name} to"</p>
  for i, trip in @trips key (trip.family, trip.companion) {
    place = destination(game.litter, trip.family, trip.companion)
    <button
      id={if i == 0 { id_of(:placement(cat)) } else { none }}
      class="trip"
      aria-label="Send {name} to {place}"
      on.click={choose(event, cat, () => game.send_home(trip))}
    >
      <FamilyPortrait family={trip.family}/>{place}
    </button>
  }
}
