import ../rules/carers { foster, haphazard, plan_of }
import ../rules/samples { by_guest, by_host, play, sample_litter }
import ../rules/season { Season }
import ./guide { attitude_of }

fn told(notes: [Note]) -> Text { notes.map(note => note.text).join(" ") }

test "the news covers one day only" {
  var diary = Diary(sample_litter)
  for _ in 0..2 { play(edit diary, :bully, :runt, [by_host(:bite)]) }
  play(edit diary, :bruiser, :elder, [by_host(:kick)])
  play(edit diary, :bully, :elder, [by_host(:pounce)])
  expect told(news(diary, 1))
    == "Brutus learned a softer pounce and bite. Mabel is gentle at last! "
      + "Pip now says no to Brutus. Duchess had enough, and left."

  for _ in 0..2 { play(edit diary, :bully, :runt, [], toy: :string, day: 2) }
  play(edit diary, :scamp, :runt, [by_guest(:pin)], day: 2)
  expect told(news(diary, 2)) == "Pip will play again with Brutus. Pip made friends with Ziggy."

  play(edit diary, :scamp, :dreamer, [], day: 3)
  expect told(news(diary, 3)) == "A quiet day, with no squeaks."
  expect told(news(diary, 4)) == "Nobody would ask anybody to play."
}

test "the runt makes a friend only once that friend will play with it" {
  var diary = Diary(sample_litter)
  for _ in 0..3 {
    play(edit diary, :runt, :dreamer, [by_host(:pin)], toy: :box)
  }

  expect told(news(diary, 1)) == "Clover now says no to Pip."

  play(edit diary, :runt, :dreamer, [], toy: :string, day: 2)
  expect told(news(diary, 2)) == "Clover will play again with Pip. Pip made friends with Clover."
}

// The runt meets each littermate in turn where it's likely to win, and can make up at the string.
fn at_boxes(season: Season) -> Plan {
  plan_of([:runt, Cat.runt.littermates()[season.plans.size % 4]], :box, :box, :string)
}

test "the news tells of each friend that the runt gains, and each of them will play with it" {
  for number in 0..40 {
    season = foster(number, if number % 2 == 0 { haphazard } else { at_boxes })
    whole = season.diary()
    var before = whole.first(0)
    for day in 1..=season.plans.size {
      after = whole.first(before.meetings.size + whole.positions_on(day).size)
      said = news(after, day).first_where(note => note.text.contains("made friends"))?.text else ""
      for cat in Cat.runt.littermates() {
        is_named = said.contains(whole.litter.name(cat))
        expect not is_named or accepts(after.meetings, cat, :runt)
        expect is_named == (is_shown_as_friend(after, cat) and not is_shown_as_friend(before, cat))
      }

      before = after
    }
  }
}

fn is_shown_as_friend(diary: Diary, cat: Cat) -> Bool {
  attitude_of(diary.meetings, :runt, cat) == :friend
}

test "the outlook says who is too rough, and who will refuse" {
  var diary = Diary(sample_litter)
  for _ in 0..2 { play(edit diary, :bully, :runt, [by_host(:bite)]) }
  expect told(outlook(diary, plan_of([:bully, :scamp], :bare, :bare, :bare)))
    == "Nobody here is too rough for anybody else, so there'll be no lessons."

  warning =
    "Brutus is too rough for Pip. Each squeak teaches a lesson, but costs a kitten's trust. "
      + "Pip says no to Brutus."
  expect told(outlook(diary, plan_of([:runt, :bully], :box, :bare, :bare)))
    == "{warning} Only a string can mend that."
  expect told(outlook(diary, plan_of([:runt, :bully], :box, :bare, :string)))
    == "{warning} The string may win them round."
}
