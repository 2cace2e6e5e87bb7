import ./carers { foster, happy_season, plan_of }
import ./cats { kittens }
import ./families { Family }

test "a save reads back as it was written" (homes: Homes, homes_before: Homes?) {
  season = foster(3, _ => plan_of(kittens, :string, :box, :bare))
  save = Save { ..Save(season), homes, homes_before }
  expect read_save(json.encode(save)) == save
}

test "a save from before there were families has its season, and no homes" {
  season = happy_season()
  expect read_save(json.encode(season)) == Save(season)
}

fn homes_read_from(text: Str) -> Homes? {
  read_save("\{\"litter_number\":1,\"homes\":{text}}")?.homes
}

test "homes that can't be read are dropped, all together, and the season is kept" {
  expect homes_read_from(`{"runt":"knitter"}`) == Homes { runt: Family.knitter }
  text = each(
    `{"runt":"knitter","runt":"old_hand"}`,
    `{"runt":"knitter","elder":"old_hand"}`,
    `{"runt":"knitter","bully":"zoo"}`,
    `{"runt":["knitter","old_hand"]}`,
    `["knitter"]`,
    "null",
    "7",
  )
  expect homes_read_from(text) == Homes {}
}

expect read_save(`{"plans":7,"homes":{}}`) is none
