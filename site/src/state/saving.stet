// The one save that every tab shares.
import storage
import ../rules/save { Save, read_save }
import ../rules/season { Season }
import ./game

live slot =
  storage.slot("season", Save(Season(0)), from_text: read_save, on.outside_change: tell_of_change())

pub live save = @slot.value

// A damaged save loses nothing while this tab has a season of its own, which it goes on showing.
pub live is_season_lost = @slot.is_unreadable and @slot.found is none

// The save that the game was last told of.
var told = @save

// A choice is about the season and homes that the carer saw, so it's dropped if another tab has
// changed either.
pub fn save_over(seen: Save, next: Save) -> Bool {
  is_saved = @slot.change(it => {
    if it != seen { return false }
    it = next
    true
  })

  tell_of_change()
  is_saved
}

fn tell_of_change() {
  if @told == @save { return }

  is_same_season = @told.season.value == @save.season.value
  @told = @save
  game.follow_save(is_same_season)
}
