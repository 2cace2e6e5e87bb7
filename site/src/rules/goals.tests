import ./carers { foster, plan_of, thoughtful, usual_plan }
import ./samples { by_host, play, sample_litter }
import ./season { Plan, Season }
import ./trust { accepts }

test "progress counts gentle moves, the runt's own friends and gentle kittens" {
  var diary = Diary(sample_litter)
  expect Goal.all.map(goal => goal.progress(diary).done) == [2, 0, 3]
  play(edit diary, :bully, :elder, [by_host(:pounce)])
  play(edit diary, :bruiser, :elder, [by_host(:kick)])
  play(edit diary, :runt, :scamp, [by_host(:pin)])
  play(edit diary, :dreamer, :runt, [by_host(:pin)])
  play(edit diary, :runt, :elder, [by_host(:pin)])
  expect Goal.all.map(goal => goal.progress(diary).done) == [3, 1, 4]
}

test "the runt's rosette takes a friendship with every littermate, and one draw isn't one" {
  var diary = Diary(sample_litter)
  for cat in Cat.runt.littermates() { play(edit diary, :runt, cat, []) }
  for friends, cat in Cat.runt.littermates() {
    progress = Goal.brave_runt.progress(diary)
    expect progress == Progress { done: friends, needed: 4 } and not progress.is_met()
    play(edit diary, :runt, cat, [])
  }

  expect Goal.brave_runt.progress(diary).is_met()
}

test "the runt hasn't joined in with littermates that it has driven off" {
  var diary = Diary(sample_litter)
  for cat in Cat.runt.littermates() {
    for _ in 0..3 { play(edit diary, :runt, cat, [by_host(:pin)], toy: :box) }
    expect not accepts(diary.meetings, cat, :runt)
  }

  expect Goal.brave_runt.progress(diary) == Progress { done: 0, needed: 4 }

  // The string brings Clover round, and Pip is still fond of her.
  play(edit diary, :runt, :dreamer, [], toy: :string)
  expect Goal.brave_runt.progress(diary) == Progress { done: 1, needed: 4 }
}

// How many of twenty litters meet all three goals.
fn successes(choose: fn(Season) -> Plan) -> Int {
  var count = 0
  for number in 0..20 {
    diary = foster(number, choose).diary()
    if Goal.all.all(goal => goal.progress(diary).is_met()) { count += 1 }
  }

  count
}

test "the goals can be met by choosing playmates, and not by letting everyone in" {
  expect successes(thoughtful) >= 4
  expect successes(_ => usual_plan) == 0
  expect successes(_ => plan_of(kittens, :string, :string, :string)) == 0
}
