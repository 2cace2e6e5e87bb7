import ../rules/samples { met }

test "a hurt kitten squeaks, and the old cat growls" {
  expect call_for(met(:bully, :runt, :too_hard(:bully, :bite)), :ending) == Call.squeak
  expect call_for(met(:bully, :elder, :too_hard(:bully, :bite)), :ending) == Call.growl
  expect call_for(met(:bully, :runt, :pinned(:bully)), :ending) == Call.trill
}
