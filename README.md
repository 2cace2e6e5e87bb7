# Rough and Tumble

Foster five kittens for ten days, and choose their playmates so that the bully softens and the runt
joins in. It's a web page that draws on a 2D canvas, written in Stet. Stet's pages are experimental,
and this one has been tried only in Chromium.

    stet run --watch    # serves it at http://127.0.0.1:8080
    stet test           # needs Node 22.15 or later, and Chromium
    stet prove

## How to play

Each day, carry kittens down from the sofa or press their names, set out up to three toys, and start
the day. Three sardines will lure down Duchess, the old cat, for a day each. The notebook shows how
hard each kitten plays, how it feels about the others, and a diary in which any meeting can be
watched again. After the tenth day each kitten gets an adoption sketch, and every line of it opens
onto the meetings that it counts. The season is saved in the browser.

## Where the brief was silent

- **Saying no.** A kitten adds up its last five memories of a partner: a win is +2, a draw or a shared
  string +1, being pinned −1, and being hurt −2. It says no at −3, and won't ask that partner either.
  Only sharing the string brings it round. Duchess isn't a kitten, and never refuses.
- **Ending a bout.** A move "ends a bout" when it makes the playmate quit. A fair pin finishes a bout
  too, but softens nothing.
- **Luck.** The same litter and the same plans always give the same days. A day counts as soon as it
  starts, so reloading only skips the show. Only the plans are saved, so a change to the rules would
  retell a saved season.

## The rules, and what's proved

The claims are in site/src/rules.

**Each kitten accepts or declines from its own history with that partner** (trust.stet, diary.stet).
It's proved that:
- the answer depends on that pair's meetings and on nothing else;
- every bout in the diary had two willing cats, and every refusal an unwilling guest;
- a kitten that has only ever been pinned or hurt by a partner, three times or more, says no;
- a kitten never says no to a partner that hasn't pinned or hurt it.

The worth of each memory, and the span of five, are only tested.

**A kitten softens a move only when that move ended a bout** (diary.stet). It's proved that:
- a bout stops at its first move that's harder than the playmate can take, and ends in a squeak only
  then;
- that move gets one notch softer, and no other move of any cat changes;
- each move lands as hard as its cat had learned to make it, and none is trained below gentle.

Which moves the cats try, that the bout plays them in that order, and who wins, are only tested.

**Every claim in a sketch is backed by counted events** (sketch.stet). It's proved that:
- each line cites at least one meeting, and only meetings that the kitten was in;
- it cites every meeting that counts as an example of its trait, once each, and no other;
- a kitten is never called reformed or soft-pawed while any of its moves is above gentle.

What counts as an example of each trait is only tested. So are the wording, the nicknames and homes
that are drawn from the lines, and that a sketch warns of a hard move that has been seen.

It's also proved that a season has at most ten days, and at most three with Duchess.

Everything that the page shows is only tested: the figures, the commentary, carrying and tapping, a
few of the canvas's pixels, two tabs at once, and a phone's width. The tests also check that one
thoughtful strategy wins all three rosettes for some litters, and that two ways of letting everyone
in don't. They check that sound plays without an error, but nobody has listened to it.

## The code

| In site/src | |
|-|-|
| rules/ | The litter, the diary, trust, a season and the sketches, with no vars or views |
| words/ | The same, put into sentences |
| scene/ | Poses, choreography and playback, as plain values |
| paint/ | The strokes on the canvas |
| game.stet, views/ | The page's state, and its controls |

The page uses Stet's look, icons, tabs, dialog, toasts and data table. It leaves out extra/sortable
and extra/gestures, since a carried cat isn't a row in a list and the room isn't panned or zoomed by
hand. It leaves out tooltips, since its few hints fit in a plain `title`.
