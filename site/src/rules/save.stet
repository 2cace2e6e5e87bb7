// What the browser keeps. A save from before there were families is one with no homes.
import format { Flat }
import json { Json }
import ./homes { Adoptions, Homes }
import ./season { Season }

// These homes are only as the text had them. Adoptions decides whether they stand.
pub data Save {
  season: Flat<Season>,
  homes: Homes = Homes {},
  // The homes as they were before one was lost, if any was. lost_homes.stet writes and reads this.
  homes_before: Homes? = none,
}

pub Save is Json { is_saved = true }

pub fn Save.new(take season: Season) -> Save { Save { season: Flat(season) } }

pub fn Save.adoptions(self) -> Adoptions { Adoptions(@season.value, @homes) }

// Homes that can't be read don't cost the carer the diary. They're read strictly, so that a kitten
// that's named twice, or a cat that isn't a kitten, spoils them all.
pub fn read_save(text: Str) -> Save? {
  season = try json.try_decode<Season>(text)
  homes = read_homes(text, "homes") else Homes {}
  Save { season: Flat(season), homes, homes_before: read_homes(text, "homes_before") }
}

fn read_homes(text: Str, field: Str) -> Homes? {
  some(json.parse(text).at(field).decode_strict<Homes>()) catch _ { none }
}
