import ../rules/carers { plan_of }
import ../rules/samples { by_guest, by_host, play, sample_litter }

fn told(notes: [Note]) -> Text { notes.map(note => note.text).join(" ") }

test "the news covers one day only" {
  var diary = Diary(sample_litter)
  for _ in 0..2 { play(edit diary, :bully, :runt, [by_host(:bite)]) }
  play(edit diary, :bruiser, :elder, [by_host(:kick)])
  play(edit diary, :bully, :elder, [by_host(:pounce)])
  expect told(news(diary, 1))
    == "Brutus learned a softer pounce and bite. Mabel is gentle at last! "
      + "Pip now says no to Brutus. Duchess had enough, and left."

  for _ in 0..2 { play(edit diary, :bully, :runt, [], toy: :string, day: 2) }
  play(edit diary, :scamp, :runt, [by_guest(:pin)], day: 2)
  expect told(news(diary, 2)) == "Pip will play again with Brutus. Pip made friends with Ziggy."

  play(edit diary, :scamp, :dreamer, [], day: 3)
  expect told(news(diary, 3)) == "A quiet day, with no squeaks."
  expect told(news(diary, 4)) == "Nobody would ask anybody to play."
}

test "the runt makes a friend only once that friend will play with it" {
  var diary = Diary(sample_litter)
  for _ in 0..3 {
    play(edit diary, :runt, :dreamer, [by_host(:pin)], toy: :box)
  }

  expect told(news(diary, 1)) == "Clover now says no to Pip."

  play(edit diary, :runt, :dreamer, [], toy: :string, day: 2)
  expect told(news(diary, 2)) == "Clover will play again with Pip. Pip made friends with Clover."
}

test "the outlook says who is too rough, and who will refuse" {
  var diary = Diary(sample_litter)
  for _ in 0..2 { play(edit diary, :bully, :runt, [by_host(:bite)]) }
  expect told(outlook(diary, plan_of([:bully, :scamp], :bare, :bare, :bare)))
    == "Nobody here is too rough for anybody else, so there'll be no lessons."

  warning =
    "Brutus is too rough for Pip. Each squeak teaches a lesson, but costs a kitten's trust. "
      + "Pip says no to Brutus."
  expect told(outlook(diary, plan_of([:runt, :bully], :box, :bare, :bare)))
    == "{warning} Only a string can mend that."
  expect told(outlook(diary, plan_of([:runt, :bully], :box, :bare, :string)))
    == "{warning} The string may win them round."
}
