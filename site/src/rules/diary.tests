import ./samples { by_guest, by_host, play, sample_litter }

test "a bout stops at the first move that's too hard, and only that move softens" {
  var diary = Diary(sample_litter)
  play(edit diary, :bully, :scamp, [by_host(:pounce), by_host(:bite), by_guest(:pin)])
  expect diary.meetings[0].ending == :too_hard(:bully, :bite)
  expect diary.meetings[0].beats.map(beat => beat.force) == [3, 5]
  expect contact_moves.map(move => diary.force(:bully, move)) == [3, 2, 2, 4]
}

test "a bout plays its moves in order, until a pin or the last of them" {
  var diary = Diary(sample_litter)
  play(edit diary, :scamp, :runt, [by_host(:stalk), by_guest(:kick), by_host(:bite)])
  play(edit diary, :scamp, :runt, [by_host(:pounce), by_guest(:pin), by_host(:pin)])
  expect diary.meetings.map(meeting => meeting.beats.map(beat => (beat.by, beat.move)))
    == [[(:scamp, :stalk), (:runt, :kick), (:scamp, :bite)], [(:scamp, :pounce), (:runt, :pin)]]
  expect diary.meetings.map(meeting => meeting.ending) == [:even, :pinned(:runt)]
}

test "a sturdy playmate teaches only as far as its own limit" {
  var diary = Diary(sample_litter)
  for _ in 0..4 { play(edit diary, :bully, :bruiser, [by_host(:bite)]) }
  expect diary.meetings.map(meeting => meeting.ending)
    == [:too_hard(:bully, :bite), :even, :even, :even]
  expect diary.force(:bully, :bite) == 4
}

test "a kitten that quits stops teaching, until the string brings it round" {
  var diary = Diary(sample_litter)
  for _ in 0..4 { play(edit diary, :bully, :runt, [by_host(:bite)]) }
  expect diary.meetings[3].ending == :declined and diary.force(:bully, :bite) == 3
  for _ in 0..3 {
    play(edit diary, :bully, :runt, [by_host(:bite)], toy: :string)
  }

  expect diary.meetings[4..].map(meeting => meeting.ending)
    == [:side_by_side, :side_by_side, :too_hard(:bully, :bite)]
}

test "a kitten doesn't invite a partner that it would refuse" {
  var diary = Diary(sample_litter)
  for _ in 0..5 { play(edit diary, :runt, :scamp, [by_guest(:pin)]) }
  expect diary.meetings.size == 3
}

test "an earlier page of the diary shows what had been learned by then" {
  var diary = Diary(sample_litter)
  for _ in 0..3 { play(edit diary, :bully, :elder, [by_host(:bite)]) }
  expect diary.first(1).force(:bully, :bite) == 4
  expect not diary.is_gentle(:bully)
  play(edit diary, :bully, :elder, [by_host(:pounce)])
  expect diary.is_gentle(:bully)
}
