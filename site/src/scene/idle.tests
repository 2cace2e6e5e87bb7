import ../rules/samples { met, times }

test "playmates watch a meeting, until the old cat has had enough" {
  room = Plan { playmates: [:bully, :scamp, :runt, :elder] }
  occasion = met(:bully, :scamp, :even).occasion
  scolding = met(:bully, :elder, :too_hard(:bully, :bite))
  expect looking_on(:runt, occasion, room, times(2, scolding)).place == layout.seat(:runt)
  expect looking_on(:dreamer, occasion, room, []) == napping(:dreamer)
  expect looking_on(:elder, occasion, room, times(1, scolding)).place == layout.seat(:elder)
  expect looking_on(:elder, occasion, room, times(2, scolding)) == napping(:elder)
}

test "a rough kitten rears up on adoption day, unless it's in a basket" {
  moments = List.filled_by(12, i => F64(i) / 2.0)
  expect moments.any(clock => posing(:bully, false, false, clock).stance == :rear)
  expect moments.all(clock => posing(:bully, false, true, clock).stance == :sit)
}
