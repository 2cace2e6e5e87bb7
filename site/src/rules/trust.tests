import ./samples { met, times }

const pinned = met(:bully, :runt, :pinned(:bully))
const bitten = met(:runt, :bully, :too_hard(:bully, :bite))
const string = met(:bully, :runt, :side_by_side)

test "a kitten says no after its third loss, and the winner stays keen" {
  expect accepts(times(2, pinned), :runt, :bully)
  expect not accepts(times(3, pinned), :runt, :bully)
  expect trust(times(3, pinned), :bully, :runt) == 6
}

test "getting hurt counts double" {
  expect accepts([bitten], :runt, :bully)
  expect not accepts([bitten, pinned], :runt, :bully)
  expect memories([bitten, pinned], :bully, :runt) == [:overdid, :won]
}

test "losing to one partner says nothing about another" {
  expect accepts(times(5, pinned), :runt, :scamp)
  expect accepts(times(5, pinned), :dreamer, :bully)
}

test "saying no doesn't heal anything, but sharing the string does" {
  soured = [bitten, bitten]
  expect not accepts(soured + times(9, met(:bully, :runt, :declined)), :runt, :bully)
  expect not accepts(soured + [string], :runt, :bully)
  expect accepts(soured + [string, string], :runt, :bully)
}

test "only the last five memories count" {
  history = times(4, bitten) + times(4, string)
  expect memories(history, :runt, :bully) == [:hurt, :string, :string, :string, :string]
  expect trust(history, :runt, :bully) == 2
}

test "a kitten that began by winning holds out for five losses, and no longer" {
  wins = times(9, met(:bully, :runt, :pinned(:runt)))
  expect accepts(wins + times(4, pinned), :runt, :bully)
  expect not accepts(wins + times(5, pinned), :runt, :bully)
}

test "the deepest grudge takes three turns at the string" {
  soured = times(5, met(:bully, :runt, :pinned(:runt))) + times(4, bitten)
  expect not accepts(soured + times(2, string), :runt, :bully)
  expect accepts(soured + times(3, string), :runt, :bully)
}

test "even a draw can end in a no, when it pushes an old win out of memory" {
  history = [met(:bully, :runt, :pinned(:runt)), bitten, bitten, pinned, string]
  expect accepts(history, :runt, :bully)
  expect not accepts(history + [met(:bully, :runt, :even)], :runt, :bully)
}

test "the old cat holds no grudge" {
  expect accepts(times(5, met(:bully, :elder, :too_hard(:bully, :bite))), :elder, :bully)
}
