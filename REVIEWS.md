# Reviews

The bugs in both reviews have been fixed. The owner has settled their questions, and README.md has
the rules as they stand.

## 2027-01-09, at df02f9d

One small bug, and two things for the owner to decide.

### Bug: the page says that the old hand won't take a kitten that they will take

1. Litter 0. Play ten days with all five kittens, and string, box and tunnel.
2. Send Brutus and Ziggy to the old hand. Press "One more day", and play day 11 with only those two,
   and no toys. Ziggy now says no to Brutus, and comes back.
3. Take Brutus back, and send Mabel to the old hand.

**The right answer:** the old hand would take Ziggy as a second kitten, since Mabel and Ziggy are
gentle and neither says no to the other (README.md, "The families"). It's only Ziggy with Brutus
that they refuse, so nothing on the page should say more than that.

**What it did:** the warning still reads "After the extra day, the old hand would no longer take
Ziggy as a second kitten." Ziggy's sketch offers the old hand at the same time, and pressing that
gives "Mabel and Ziggy". Take Ziggy back, and the warning returns. Nothing is lost, but a carer who
believes it passes over a home that's open.

### For the owner to decide

- **Should the extra day be able to cost a kitten its home?** The ticket says "The homes already
  chosen stay", and README.md puts the families' rules first. In the ticket's case 1, play day 11
  with only Ziggy and Clover, and no toys. Both lose the farmhouse, "Homes found" goes from 4 to 2,
  and the day can't be undone. The planner warns of this in general, but doesn't show who has which
  home, and that day's outlook says only "Nobody here is too rough for anybody else, so there'll be
  no lessons." When the day ends, word of the loss is below the screen, at 1280×800 and at 320×568.
- **Should a tab that holds the only good copy of a season say so, or save it again?** README.md
  says that it plays on with no message. With one tab on adoption day, replace the save with `junk`
  and open a second, which says that the season couldn't be read. "Start day 1" there asks nothing,
  and the first tab goes to "Day 2 of 10", without its ten days or its homes. This needs a damaged
  save, so it should be rare.

### What else was tried, with nothing found

All of it was on the built page, in Chromium.

- 574 random seasons over 30 litters, with random homes. 544 went on to an extra day, and 63 of
  those lost a home. A separate model read each diary off the page, and agreed on the refusals, the
  grudges, most of the sketches' counts, the dog walker's, knitter's and cat lover's answers, "could
  take", and which homes stayed. The first ten days never changed.
- Double clicks and double taps on eight buttons that move the page, at ten screen sizes. None spent
  or wiped a day. The focus after a day or a replay ends, and the extra day at 320 pixels.
- Saves that were empty, cut short, twelve days long, or had odd litter numbers or plans. Storage
  that was blocked, or full and then freed. Coming back to a tab after another had changed the homes.
- A tab on the build before the extra day, beside an eleven-day save. It said that its choice
  couldn't be saved, and left the eleven days alone.
- With the processor slowed six times, choosing a home or opening and dropping the extra day took at
  most a third of a second.

## 2027-01-09, at c0de531

A second look at the same code. It found three bugs, all in how the page is shown or handled, and
two more things for the owner to decide. None loses a save. The bug above is still open.

### Bug: on a phone held sideways, the page won't scroll when a day ends

1. Open the page on a touch screen of 844×390. Drag the page's margin to reach "Start day 1", and
   tap it.
2. Watch the day to its end. The room now fills the screen from top to bottom, with no button or
   text in sight.
3. Swipe up on the wall or the floor, to read the news and plan day 2.

**The right answer:** the carer can see how to go on, or can get there with an ordinary swipe.
The page is meant for phones, as the ticket says, and it's natural to turn one for a wide picture.

**What it did:** no swipe on the room moved the page at all, up or down, so the game looks stuck. A
swipe that began on Mabel took her out of day 2's plan instead. Only a strip about 20 pixels wide at
each edge still scrolls. It's the same at 667×331. The room won't scroll on a first visit either, or
after "One more day", where "Never mind" and "Start day 11" are below the screen, though there the
title can be dragged too. It scrolls as usual on adoption day.

### Bug: in a light high-contrast theme, the chosen playmates' names can't be read

Open the page with a light theme of forced colors, as Windows' contrast themes give
(`forced-colors: active` in Chromium), and look at the planner.

**The right answer:** every playmate's button can be read. These buttons are the only way to choose
cats by keyboard.

**What it did:** Brutus, Mabel and Ziggy, and any other cat once it's chosen, have their names and
roles in white on pale green (#fff on #e6f1e6), which is all but invisible. A dark theme is fine.

### Bug: the playmates' buttons run into each other in a window about 1,100 pixels wide

Press "New litter" once, for Dumpling's litter, and make the window 1,081 pixels wide.

**The right answer:** each cat's picture and name fit its button, as they do at 1,080 and at 1,280.

**What it did:** they spill out of both sides, and the next cat's face covers the end of "Dumpling"
and of "the bruiser". They still overlap at 1,133, and cross the button's edge at 1,194. The first
litter does it too, a little less. The exact widths will depend on the font.

### For the owner to decide

- **Should a second Enter on "Skip" or "Stop" start the next day?** Both move the focus to "Start
  day N". Two presses 150 ms apart on day 1's "Skip" played and saved day 2, with day 1's plan. While
  the extra day was being planned, the same on a replay's "Stop" spent day 11. A day can't be undone.
  A held Enter is safe, and so, by the review above, is a double click.
- **Should there be a way back to a litter?** "New litter" only counts up, and asks nothing before
  day 1 has been played. A double click on a first visit goes from Brutus's litter to Thunder's, and
  only clearing the site's data brings back either of the first two. The names come round after six
  litters, but with other families. "Try this litter again" is offered only on adoption day, so a
  carer who wants to start over on day 3 has to play out the season or give up the litter.

### What else was tried, with nothing found

All of it was on the built page, in Chromium, with touch and themes emulated. No real phone was used.

- 400 random seasons of 1 to 11 days, with 14,492 meetings. A separate model read each diary off the
  page, and agreed on what the first review hadn't compared: the day's news, the outlook, the
  "Manners" and "Friendships" figures, the rosettes and their verdict, when Duchess leaves, and six
  meetings a day otherwise. Each sketch line's number matched the meetings listed under it.
- Clicking the ends and edges of each toy, and letting a carried kitten go outside the canvas.
- Pausing and then resizing, Escape from "New litter" during a day, a day that ends behind "How it
  works", and a day with Duchess and one kitten.
- Two tabs taking turns, with one starting a day while the other was still showing the day before.
- Seven days watched through with the sound on. There was no error, and the heap grew by 1.5 MB.
- Dark mode, reduced motion, and 24 widths from 320 to 1,920, none of which scrolled sideways.
