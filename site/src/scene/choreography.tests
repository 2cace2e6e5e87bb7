import ../rules/cats { Move }
import ../rules/meeting { Ending }
import ../rules/samples { met }
import ./pose { Stance }

// The bully is the host, and the runt makes the move.
fn stances(move: Move) -> List<Stance> {
  meeting = Meeting { ..met(:bully, :runt, :even), beats: [Beat { by: :runt, move, force: 1 }] }
  [Cat.runt, Cat.bully].map(cat => cue_in(meeting, cat, :beat(0), 0.3).stance)
}

test "each move is acted out by the cat that made it" {
  expect stances(:stalk) == [:crouch, :sit]
  expect stances(:pounce) == [:leap, :arch]
  expect stances(:kick) == [:sprawl, :rear]
  expect stances(:bite) == [:crouch, :arch]
  expect stances(:pin) == [:pin, :sprawl]
}

fn last_cue(ending: Ending, cat: Cat) -> Cue {
  cue_in(met(:bully, :runt, ending), cat, :ending, 0.2)
}

test "an ending shows on the right cat" {
  expect last_cue(:pinned(:runt), :bully).stance == :sprawl
  expect last_cue(:pinned(:runt), :runt).face == :happy
  expect last_cue(:too_hard(:bully, :bite), :runt).face == :ouch
  expect last_cue(:too_hard(:bully, :bite), :bully).face == :sorry

  // The guest stands on the right, so facing right is turning its back.
  expect last_cue(:declined, :runt).facing == 1.0 and last_cue(:declined, :bully).face == :sorry
}

test "the cat that springs from a box starts inside it" {
  ambush = Meeting {
    ..met(:bully, :runt, :even, toy: :box),
    beats: [Beat { by: :runt, move: :stalk, force: 0 }],
  }

  expect cue_in(ambush, :runt, :approach, 1.0).place == layout.toy_place(:rug)
  expect cue_in(ambush, :bully, :approach, 1.0).place != layout.toy_place(:rug)
}
