import ../rules/samples { met, sample_litter }

test "the old cat's bouts are told in her own way" {
  expect outcome(sample_litter, met(:runt, :elder, :pinned(:runt))) == "Duchess lets Pip win."
  expect outcome(sample_litter, met(:bully, :elder, :too_hard(:bully, :pin)))
    == "Brutus pins too hard, and Duchess hisses and quits."
}

test "it's the guest who turns an invitation down" {
  refusal = met(:bully, :runt, :declined)
  expect opening(sample_litter, refusal) == "Brutus asks Pip to play on the open floor."
  expect outcome(sample_litter, refusal) == "Pip turns Brutus down."
}

test "nobody is said to ask when two cats share the string" {
  shared = met(:runt, :bully, :side_by_side, toy: :string)
  expect opening(sample_litter, shared) == "Pip and Brutus drift over to the string."
  expect outcome(sample_litter, shared) == "Pip and Brutus won't wrestle, but share the string."
  expect lesson(sample_litter, shared) is none
}
