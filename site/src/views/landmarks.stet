// The places on the page that are given the focus, or scrolled to. A view marks one with `id_of`.
import ../rules/cats { Cat }

pub type Landmark =
  | masthead
  | scene  // The room and its commentary.
  | commentary
  | read_sketches_button
  | sketches
  | one_more_day_button
  | placement(Cat)  // The first choice at the foot of a kitten's sketch.

pub fn id_of(landmark: Landmark) -> HtmlName {
  match landmark {
    :masthead => "masthead"
    :scene => "scene"
    :commentary => "commentary"
    :read_sketches_button => "read-sketches"
    :sketches => "sketches"
    :one_more_day_button => "one-more-day"
    :placement(cat) => "home-{cat.name}"
  }
}

pub fn focus_on(landmark: Landmark) { Window.focus(id_of(landmark)) }

// Puts it at the top of the screen.
pub fn scroll_to(landmark: Landmark) { Window.scroll_to(id_of(landmark)) }

// Scrolls no further than it has to.
pub fn bring_into_sight(landmark: Landmark) { Window.scroll_into_view(id_of(landmark)) }
