# Reviews

## 2027-01-09, at df02f9d

One small bug, and two things for the owner to decide.

### Bug: the page says that the old hand won't take a kitten that they will take

1. Litter 0. Play ten days with all five kittens, and string, box and tunnel.
2. Send Brutus and Ziggy to the old hand. Press "One more day", and play day 11 with only those two,
   and no toys. Ziggy now says no to Brutus, and comes back.
3. Take Brutus back, and send Mabel to the old hand.

**The right answer:** the old hand would take Ziggy as a second kitten, since Mabel and Ziggy are
gentle and neither says no to the other (README.md, "The families"). It's only Ziggy with Brutus
that they refuse, so nothing on the page should say more than that.

**What it did:** the warning still reads "After the extra day, the old hand would no longer take
Ziggy as a second kitten." Ziggy's sketch offers the old hand at the same time, and pressing that
gives "Mabel and Ziggy". Take Ziggy back, and the warning returns. Nothing is lost, but a carer who
believes it passes over a home that's open.

### For the owner to decide

- **Should the extra day be able to cost a kitten its home?** The ticket says "The homes already
  chosen stay", and README.md puts the families' rules first. In the ticket's case 1, play day 11
  with only Ziggy and Clover, and no toys. Both lose the farmhouse, "Homes found" goes from 4 to 2,
  and the day can't be undone. The planner warns of this in general, but doesn't show who has which
  home, and that day's outlook says only "Nobody here is too rough for anybody else, so there'll be
  no lessons." When the day ends, word of the loss is below the screen, at 1280×800 and at 320×568.
- **Should a tab that holds the only good copy of a season say so, or save it again?** README.md
  says that it plays on with no message. With one tab on adoption day, replace the save with `junk`
  and open a second, which says that the season couldn't be read. "Start day 1" there asks nothing,
  and the first tab goes to "Day 2 of 10", without its ten days or its homes. This needs a damaged
  save, so it should be rare.

### What else was tried, with nothing found

All of it was on the built page, in Chromium.

- 574 random seasons over 30 litters, with random homes. 544 went on to an extra day, and 63 of
  those lost a home. A separate model read each diary off the page, and agreed on the refusals, the
  grudges, most of the sketches' counts, the dog walker's, knitter's and cat lover's answers, "could
  take", and which homes stayed. The first ten days never changed.
- Double clicks and double taps on eight buttons that move the page, at ten screen sizes. None spent
  or wiped a day. The focus after a day or a replay ends, and the extra day at 320 pixels.
- Saves that were empty, cut short, twelve days long, or had odd litter numbers or plans. Storage
  that was blocked, or full and then freed. Coming back to a tab after another had changed the homes.
- A tab on the build before the extra day, beside an eleven-day save. It said that its choice
  couldn't be saved, and left the eleven days alone.
- With the processor slowed six times, choosing a home or opening and dropping the extra day took at
  most a third of a second.
