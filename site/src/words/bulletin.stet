// What changed on the last day, and what to expect from the plan for the next.
import ../rules/cats { Cat, Spot, contact_moves, kittens }
import ../rules/diary { Diary }
import ../rules/goals { is_friend }
import ../rules/season { Plan, has_elder_left }
import ../rules/trust { accepts }
import ./phrases { listed, names_of }

pub type Tone = plain | good | bad
pub data Note { text: Text, tone: Tone }

fn Note.new(take text: Text, tone: Tone) -> Note { Note { text, tone } }

// `day` is the last day that the diary covers.
pub fn news(diary: Diary, day: Int) -> List<Note> {
  first =
    diary.positions_on(day).first() else return [Note("Nobody would ask anybody to play.", :bad)]

  before = diary.first(first)
  var notes = kittens.filter_map(cat => softening(before, diary, cat))
  for cat in kittens { notes += changes_of_heart(before, diary, cat) }
  if has_elder_left(diary.meetings, day) {
    notes.push(Note("{diary.litter.name(:elder)} had enough, and left.", :plain))
  }

  if notes.is_empty() { [Note("A quiet day, with no squeaks.", :plain)] } else { notes }
}

fn softening(before: Diary, after: Diary, cat: Cat) -> Note? {
  softer = contact_moves.filter(move => after.force(cat, move) < before.force(cat, move))
  if softer.is_empty() { return none }

  name = after.litter.name(cat)
  if after.is_gentle(cat) { return Note("{name} is gentle at last!", :good) }

  Note("{name} learned a softer {listed(softer.map(move => move.name))}.", :good)
}

fn changes_of_heart(before: Diary, after: Diary, cat: Cat) -> List<Note> {
  (then, now) = (before.meetings, after.meetings)
  others = cat.littermates()
  soured = others.filter(other => accepts(then, cat, other) and not accepts(now, cat, other))
  forgiven = others.filter(other => accepts(now, cat, other) and not accepts(then, cat, other))
  befriended =
    others.filter(other => is_friend(now, cat, other) and not is_friend(then, cat, other))

  var notes = about(after, cat, "now says no to", soured, :bad)
  notes += about(after, cat, "will play again with", forgiven, :good)
  if cat == :runt {
    notes += about(after, cat, "made friends with", befriended, :good)
  }

  notes
}

// A sentence on how one cat stands with some others, unless there are none.
fn about(diary: Diary, cat: Cat, words: Str, others: [Cat], tone: Tone) -> List<Note> {
  if others.is_empty() { return [] }

  names = names_of(diary.litter, others)
  [Note { text: "{diary.litter.name(cat)} {words} {names}.", tone }]
}

pub fn outlook(diary: Diary, plan: Plan) -> List<Note> {
  cats = plan.cats()
  if cats.size < 2 {
    return [Note("It takes two to play. Choose more cats.", :bad)]
  }

  roughness(diary, cats) + refusals(diary, plan)
}

fn roughness(diary: Diary, cats: [Cat]) -> List<Note> {
  notes = cats.flat_map(cat => {
    outmatched = cats.filter(other => other != cat and is_too_rough(diary, cat, other))
    about(diary, cat, "is too rough for", outmatched, :plain)
  })

  if notes.is_empty() {
    return [Note("Nobody here is too rough for anybody else, so there'll be no lessons.", :plain)]
  }

  notes + [Note("Each squeak teaches a lesson, but costs a kitten's trust.", :plain)]
}

fn refusals(diary: Diary, plan: Plan) -> List<Note> {
  notes = plan.cats().flat_map(cat => {
    refused = plan.cats().filter(other => not accepts(diary.meetings, cat, other))
    about(diary, cat, "says no to", refused, :bad)
  })

  if notes.is_empty() { return [] }

  has_string = Spot.all.any(spot => plan.toys.at(spot) == :string)
  advice = if has_string {
    "The string may win them round."
  } else {
    "Only a string can mend that."
  }

  notes + [Note(advice, :plain)]
}

fn is_too_rough(diary: Diary, cat: Cat, partner: Cat) -> Bool {
  contact_moves.any(move => diary.force(cat, move) > partner.limit)
}
