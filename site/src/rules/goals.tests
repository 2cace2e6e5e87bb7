import ./carers { foster, plan_of, thoughtful }
import ./samples { by_host, play, sample_litter }
import ./season { Plan, Season }

test "progress counts gentle moves, the runt's own friends and gentle kittens" {
  var diary = Diary(sample_litter)
  expect Goal.all.map(goal => goal.progress(diary).done) == [2, 0, 3]
  play(edit diary, :bully, :elder, [by_host(:pounce)])
  play(edit diary, :bruiser, :elder, [by_host(:kick)])
  play(edit diary, :runt, :scamp, [by_host(:pin)])
  play(edit diary, :dreamer, :runt, [by_host(:pin)])
  play(edit diary, :runt, :elder, [by_host(:pin)])
  expect Goal.all.map(goal => goal.progress(diary).done) == [3, 1, 4]
}

// How many of twenty litters meet all three goals.
fn successes(choose: fn(Season) -> Plan) -> Int {
  var count = 0
  for number in 0..20 {
    diary = foster(number, choose).diary()
    if Goal.all.all(goal => goal.progress(diary).is_met()) { count += 1 }
  }

  count
}

test "the goals can be met by choosing playmates, and not by letting everyone in" {
  expect successes(thoughtful) >= 4
  expect successes(_ => plan_of(kittens, :string, :box, :tunnel)) == 0
  expect successes(_ => plan_of(kittens, :string, :string, :string)) == 0
}
