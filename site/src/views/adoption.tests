import test_tabs { css, wait }
import ../helpers/readings { sketch_of }
import ../helpers/visits { open_season }
import ../rules/carers { foster, haphazard, plan_of, thoughtful }
import ../rules/cats { kittens }
import ../words/adoption { sentence }
import ../words/narration { outcome }

with test_tabs

// Brutus hurts Pip twice on the first day, and asks in vain at all 58 meetings after that.
const feud = plan_of([:bully, :runt], :bare, :bare, :bare)

test "the sketches appear once the last day has been seen" {
  tab = open_season(foster(0, _ => feud, days: 9))
  tab.click("Start day 10")
  expect not tab.is_visible("Ready for adoption")
  tab.click("Skip")
  expect tab.is_visible("Ready for adoption") and tab.is_visible("Adoption day")
  expect tab.is_visible("No rosettes this time. “How it works” has some tips.")
}

test "a sketch's counts match the meetings listed under it, which can be watched" {
  tab = open_season(foster(0, _ => feud))
  expect sketch_of(tab, :runt) == [
    "The wallflower",
    "Can't be hurried, and turned down 58 invitations.",
    "Won't play with Brutus, after being pinned or hurt twice.",
    "Would suit a quiet reader with a warm lap.",
  ]

  // Ziggy never came down, and still has the hard move that he was born with.
  expect sketch_of(tab, :scamp) == [
    "The mystery",
    "Hasn't played enough for the diary to say.",
    "Would suit an old hand with thick sleeves.",
  ]

  tab.click(css("summary", text: "Can't be hurried, and turned down 58 invitations."))
  expect tab.count(css("details[open] li")) == 58
  expect tab.texts(css("details[open] li"))[57] == "Day 10: Pip turns Brutus down."
  tab.click(css("details[open] li:first-child button"))
  wait(2s)
  expect tab.texts(css(".caption")) == ["Pip turns Brutus down."]
  wait(3s)
  expect tab.count(css(".caption")) == 0 and tab.count(css("details[open]")) == 1
}

test "the hard moves that were never made open onto all of the kitten's bouts" {
  tab = open_season(foster(0, _ => plan_of(kittens, :tunnel, :tunnel, :tunnel)))
  warning = "Has yet to learn a gentle pin, kick and bite, and made none in 27 bouts."
  expect sketch_of(tab, :bully)[..2] == ["The sprinter", warning]
  expect sketch_of(tab, :bully).last() == "Would suit an old hand with thick sleeves."

  tab.click(css("summary", text: warning))
  entries = tab.texts(css("details[open] li"))
  expect entries.size == 27 and entries.all(entry => entry.contains("Brutus"))
}

test "only a kitten that has hardly played is said not to have played enough" {
  blank = "Hasn't played enough for the diary to say."
  old_hand = "Would suit an old hand with thick sleeves."
  tab = open_season(foster(1, _ => plan_of([:bruiser, :dreamer], :box, :box, :box)))
  expect sketch_of(tab, :bruiser)
    == ["The mystery", "Has yet to learn a gentle pounce, and made none in 7 bouts.", old_hand]
  expect sketch_of(tab, :bully) == ["The mystery", blank, old_hand]
  expect sketch_of(tab, :runt) == ["The mystery", blank, "Would suit someone who likes a surprise."]
}

test "every line of every sketch opens onto the very meetings that it counts" {
  set_time_limit(2m)
  season = foster(3, haphazard)
  diary = season.diary()
  tab = open_season(season)
  for advert in adverts(diary) {
    card = "[data-sketch={advert.cat.name}]"
    expect tab.texts(css("{card} h3")) == [diary.litter.name(advert.cat)]
    expect not advert.lines.is_empty() and tab.count(css("{card} details")) == advert.lines.size
    for line in advert.lines {
      tab.click(css("{card} summary", text: sentence(diary.litter, line)))
      entries = tab.texts(css("{card} details[open] li"))
      expect entries.size == line.evidence.size
      for i, at in line.evidence {
        meeting = diary.meetings[at]
        expect entries[i].starts_with(
          "Day {meeting.occasion.day}: {outcome(diary.litter, meeting)}"
        )
      }
    }
  }
}

// Eight lines were the most in some 30,000 sketches from trial seasons.
test "a long sketch reads in order on a small phone, with nothing cut off" {
  tab = open_season(foster(9, _ => plan_of(kittens, :bare, :box, :box)))
  tab.resize(360, 700)
  expect sketch_of(tab, :bully) == [
    "The rowdy ringleader",
    "Still pins too hard, as seen in 1 bout.",
    "Still pounces too hard, as seen in 3 bouts.",
    "Still kicks too hard, as seen in 9 bouts.",
    "Learned a gentle bite, after a hard one ended 3 bouts.",
    "Started 11 bouts, and no littermate started more.",
    "Can't be hurried, and turned down 4 invitations.",
    "Won't play with Banjo, after being pinned or hurt 4 times.",
    "Won't play with Fiddle, after being pinned or hurt 3 times.",
    "Would suit an old hand with thick sleeves.",
  ]

  card = css("[data-sketch=bully]")
  expect not tab.overflows_horizontally(css("html")) and not tab.overflows_horizontally(card)
  outline = tab.bounding_box(card)
  var bottom = outline.y
  for box in tab.bounding_boxes(css("[data-sketch=bully] :is(summary, .home)")) {
    expect box.y >= bottom
    bottom = box.y + box.height
  }

  expect bottom <= outline.y + outline.height and outline.height <= 700.0
}

test "a softened bully earns a rosette, and the litter can be tried again" {
  tab = open_season(foster(0, thoughtful))
  expect tab.texts(css(".goals .met strong")) == ["The bully softens"]
  expect tab.is_visible("One rosette of three. There's some growing up left to do.")

  // Brutus was born with forces of 5, 5, 5 and 4, which is 11 notches above gentle.
  expect sketch_of(tab, :bully)[1] == "Plays gently now, after a playmate walked out 11 times."
  tab.click("Try this litter again")
  tab.click("Start from day 1")
  expect tab.is_enabled("Start day 1") and tab.is_enabled("Brutus")
  expect not tab.is_visible("Ready for adoption")
}
