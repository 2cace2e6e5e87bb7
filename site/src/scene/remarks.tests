import ../rules/meeting { Beat }
import ../rules/samples { met }

const bitten = Meeting {
  ..met(:scamp, :bully, :too_hard(:bully, :bite)),
  beats: [Beat { by: :bully, move: :bite, force: 5 }],
}

test "a move is shown over the cat that makes it, against the other cat's limit" {
  expect remark_of(bitten, :bully, :beat(0), 0.5) == Remark.moves(:bite, 5, 3)
  expect remark_of(bitten, :scamp, :beat(0), 0.5) is none
}

test "the hurt cat cries out, and then the other one learns" {
  expect remark_of(bitten, :scamp, :ending, 0.1) == Remark.cries("EEK!")
  expect remark_of(bitten, :bully, :ending, 0.9) == Remark.learns(:bite, 5)
}

test "the host asks, and the guest says no" {
  refusal = met(:bully, :runt, :declined)
  expect remark_of(refusal, :bully, :approach, 0.9) == Remark.says("Play?")
  expect remark_of(refusal, :runt, :ending, 0.5) == Remark.says("No.")
}
