import ../rules/samples { met, times }

test "an attitude changes at each of its boundaries" {
  (loss, draw) = (met(:bully, :runt, :pinned(:bully)), met(:bully, :runt, :even))
  histories = [times(3, loss), times(2, loss), times(1, loss), [], times(1, draw), times(2, draw)]
  expect histories.map(history => attitude_of(history, :runt, :bully))
    == [:refusing, :wary, :wary, :willing, :willing, :friend]
}

test "a winner isn't shown as the friend of a partner that says no to it" {
  win = met(:runt, :dreamer, :pinned(:runt))
  expect attitude_of(times(2, win), :runt, :dreamer) == :friend
  expect attitude_of(times(3, win), :runt, :dreamer) == :willing
}
