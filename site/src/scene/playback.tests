import ../rules/meeting { Beat }
import ../rules/samples { met }

const history = [
  met(:bully, :runt, :declined),
  Meeting { ..met(:bully, :scamp, :even), beats: [Beat { by: :bully, move: :stalk, force: 0 }] },
  met(:bully, :runt, :declined),
]

test "playback goes through each phase, and tells of a meeting only once it has ended" {
  var steps = List<(Int, Phase, Int)>(), current: Playback? = Playback { at: 0, end: 2 }
  while current is some(playback) {
    steps.push((playback.at, playback.phase, playback.meetings_told(history)))
    current = playback.next(history)
  }

  expect steps
    == [(0, :approach, 0), (0, :ending, 1), (1, :approach, 1), (1, :beat(0), 1), (1, :ending, 2)]
}

expect Playback { at: 0, end: 1, is_replay: true }.meetings_told(history) == 3
