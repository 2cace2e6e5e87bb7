import ../rules/carers { foster, plan_of, thoughtful }
import ../rules/samples { sample_litter }

fn line(about: Trait, count: Size) -> Line {
  Line { about, evidence: List.filled_by(count, i => i) }
}

test "every sentence gives the number of its meetings" (about: Trait) {
  expect sentence(sample_litter, line(about, 17)).contains(" 17 ")
}

expect sentence(sample_litter, line(:avoids(:bully), 2))
  == "Won't play with Brutus, after being pinned or hurt twice."

expect sentence(sample_litter, line(:rough(:kick), 1)) == "Still kicks too hard, as seen in 1 bout."

test "a warning outranks the home that a kitten's nickname would suggest" {
  written = advert(:bully, [line(:rough(:bite), 3), line(:shy, 2)], Trait.shy)
  expect (written.nickname, written.home)
    == ("The rowdy wallflower", "an old hand with thick sleeves")
}

// Jupiter hurts Comet twice, and Comet never plays again. Comet's pin is too hard, but it never
// gets to use it.
test "the warning stops at what the diary has seen" {
  diary = foster(11, _ => plan_of([:bully, :scamp], :bare, :bare, :bare)).diary()
  written = adverts(diary)
  expect written[0].home == "an old hand with thick sleeves"

  expect diary.force(:scamp, :pin) == 4
  expect not diary.meetings.any(
    meeting => meeting.beats.any(it => it.by == :scamp and it.move == :pin)
  )
  expect (written[2].nickname, written[2].home)
    == ("The wallflower", "a quiet reader with a warm lap")
}

test "a well fostered litter has five different nicknames" {
  expect Set.of(adverts(foster(0, thoughtful).diary()).map(it => it.nickname)).size == 5
}
