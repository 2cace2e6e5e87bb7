// What the browser keeps. A save from before there were families is one with no homes.
import format { Flat }
import json { Json }
import ./homes { Homes }
import ./season { Season }

// These homes are only as the text had them. Adoptions decides whether they stand.
pub data Save { season: Flat<Season>, homes: Homes = Homes {} }
pub Save is Json { is_saved = true }

pub fn Save.new(take season: Season) -> Save { Save { season: Flat(season) } }

// Homes that can't be read don't cost the carer the diary. They're read strictly, so that a kitten
// that's named twice, or a cat that isn't a kitten, spoils them all.
pub fn read_save(text: Str) -> Save? {
  season = try json.try_decode<Season>(text)
  homes = (json.parse(text).at("homes").decode_strict<Homes>()) catch _ { Homes {} }
  Save { season: Flat(season), homes }
}
