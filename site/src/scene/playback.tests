import ../rules/meeting { Beat }
import ../rules/samples { met }

const history = [
  met(:bully, :runt, :declined),
  Meeting { ..met(:bully, :scamp, :even), beats: [Beat { by: :bully, move: :stalk, force: 0 }] },
  met(:bully, :runt, :declined),
]

test "playback goes through each phase, and tells of a meeting only once it has ended" {
  var steps = List<(Int, Phase, Int)>(), current: Playback? = Playback(history, 0, 2)
  while current is some(playback) {
    expect playback.meeting == history[playback.at]
    steps.push((playback.at, playback.phase, playback.meetings_told(history)))
    current = playback.next(history)
  }

  expect steps
    == [(0, :approach, 0), (0, :ending, 1), (1, :approach, 1), (1, :beat(0), 1), (1, :ending, 2)]
}

expect Playback(history, 0, 1, is_replay: true).meetings_told(history) == 3
