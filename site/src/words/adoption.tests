import ../rules/carers { foster, thoughtful }
import ../rules/samples { sample_litter }

fn line(about: Trait, count: Size) -> Line {
  Line { about, evidence: List.filled_by(count, i => i) }
}

test "every sentence gives the number of its meetings" (about: Trait) {
  expect sentence(sample_litter, line(about, 17)).contains(" 17 ")
}

expect sentence(sample_litter, line(:avoids(:bully), 2))
  == "Won't play with Brutus, after being pinned or hurt twice."

expect sentence(sample_litter, line(:rough(:kick), 1)) == "Still kicks too hard, as seen in 1 bout."

test "a rough kitten is never offered to a quiet home" {
  written = advert(:bully, [line(:rough(:bite), 3), line(:shy, 2)], Trait.shy)
  expect (written.nickname, written.home)
    == ("The rowdy wallflower", "an old hand with thick sleeves")
}

test "a well fostered litter has five different nicknames" {
  expect Set.of(adverts(foster(0, thoughtful).diary()).map(it => it.nickname)).size == 5
}
