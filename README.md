# Rough and Tumble

Foster five kittens for ten days, and choose their playmates so that the bully softens and the runt
joins in. Then find each of them a family. It's a web page that draws on a 2D canvas, written in
Stet. Stet's pages are experimental, and this one has been tried only in Chromium.

    stet run --watch       # serves it at http://127.0.0.1:8080
    stet test --scripts    # needs Node 22.15 or later, and Chromium
    stet prove

## How to play

Each day, carry kittens down from the sofa or press their names, set out up to three toys, and start
the day. Three sardines will lure down Duchess, the old cat, for a day each. The notebook shows how
hard each kitten plays, how it feels about the others, whom each family would take, and a diary in
which any meeting can be watched again. After the tenth day each kitten gets an adoption sketch, and
every line of it opens onto the meetings that it counts. Send it home from there. The season is
saved in the browser as each day starts, and all tabs share it. A plan that hasn't been started
isn't saved. If the save can't be read, the page opens on the first litter, and says so until a day
is started or a litter is taken in.

- **Starting over.** "New litter" only goes forward, so there's no way back to an earlier litter.
  "Try this litter again" is offered only on adoption day.
- **On a touch screen,** a finger that lands on a cat carries it, or moves it with a tap, and the page
  stays still. A swipe from anywhere else in the room scrolls the page and leaves the plan alone, and
  so does a touch that catches the page while it's gliding.
- **On a short screen,** such as a phone held sideways, the room shrinks and keeps its shape, so that
  it fits with the commentary. Both are brought into sight when a day or a replay begins or is cut
  short, and when the phone is turned during one.
- **"Skip" and "Stop"** leave the focus on the news, where Enter and Space do nothing and Tab goes on
  into the planner. On adoption day they leave it on "Read their sketches".
- **In a high-contrast theme,** a chosen button has the theme's highlight, and a disabled one has the
  theme's color for that, and isn't faded.

## The families

Four families come for each litter. A gentle kitten has no hard move. Each count is a minimum.

| Family | Takes |
|-|-|
| The old hand | Any one kitten. A second too, if one of the two is gentle and neither says no to the other |
| The farmhouse | Only one pair: two gentle kittens, each a friend of the other |
| 1. The dog walker | One gentle kitten that has pinned a bigger cat twice |
| 2. The knitter | One gentle kitten that has shared the string 6 times |
| 3. The runner | One gentle kitten that has had 5 chases |
| 4. The parcel collector | One gentle kitten that has won 2 bouts by springing from a box |
| 5. The cat lover | One gentle kitten that was pinned 4 times, and says yes to every littermate |

The first two always come. Litter 0 gets 1 and 2 as well, litter 1 gets 2 and 3, and so on round.
Meetings count as they do for a sketch's matching line, even where the sketch leaves that line out.

- **From day 1,** the notebook's "Families" section says whom each would take, going by the meetings
  shown so far. A numbered family's yes is the sketch's sentence. Its no is the first that applies
  of a hard move, too low a count, and the biggest littermate that the kitten says no to. The other
  two list their pairs, biggest kitten first.
- **On adoption day,** each sketch has a button for every family that has room and would take that
  kitten, or else one to take it back. The farmhouse's pair goes and comes back together. A placed
  kitten sits in a basket, except during a replay. The page counts the homes found, and the most
  that could be placed at once.
- **Each choice is saved** with the season. It's dropped, with a message, if another tab has changed
  the season or its homes since the carer saw them. A choice doesn't interrupt a meeting that's
  being watched, in any tab. If a save has no homes, or its homes break a rule or can't be read, it
  opens with its diary and nobody placed. Starting over with any litter clears the homes.
- **"Would suit" is only advice.** It may name a home that didn't come, or that wouldn't take the
  kitten, and it has no say in where a kitten can go.

## The extra day

On adoption day, while some kitten has no home, "One more day" keeps the litter for day 11. A season
has only one, and starting over gives a fresh one.

- **It's planned as on any morning,** from the room as day 10 left it. Any kitten may come down,
  placed or not, and so may Duchess if a sardine is left. Opening the planner stops a replay.
- **Nothing is saved until it starts.** "Never mind" or a reload drops the planning, and so does
  another tab's change to the season or its homes. The day is then still on offer.
- **Once it has been shown,** it's adoption day again, and everything goes by all eleven days. The
  first ten are just as they were.
- **The homes already chosen stay, unless the day has made one break the families' rules.** No
  kitten may ever have a home that the rules refuse it. The farmhouse's pair comes back if they're
  no longer friends, and the cat lover's kitten if it now says no to a littermate. If one of the old
  hand's two now says no to the other, just one comes back. One with a hard move stays, as nobody
  else would take it, and otherwise the bigger does.
- **A warning says whom the family refused,** for as long as one that came back has no home. Where
  that's a pair, it names both, biggest first, and then who came back. The family may still take
  either of them with another kitten.

## Where the brief was silent

- **Saying no.** A kitten adds up its last five memories of a partner: a win is +2, a draw or a shared
  string +1, going too hard 0, being pinned −1, and being hurt −2. It says no at −3, and won't ask
  that partner either. Even a draw can take it there, by pushing an old win out of memory. Only
  sharing the string brings it round. Duchess isn't a kitten, and never refuses.
- **Ending a bout.** A move "ends a bout" when it makes the playmate quit. A fair pin finishes a bout
  too, but softens nothing.
- **Friends.** A kitten has a friend once those memories add up to +2, unless that partner says no to
  it. The runt has joined in when all four littermates are its friends. A win that Duchess gives
  away counts like any other, in a sketch too.
- **Homes.** A move is hard if the notebook shows it above 2 on adoption day. A kitten is offered to
  "an old hand with thick sleeves" just when it has one, seen or not, and even if it never came
  down. The home is advice, and goes by the notebook. Only a hard move that was seen makes a kitten
  "rowdy".
- **Warnings.** Each hard move that a kitten has made gets its own "Still … too hard" line, and
  these open the sketch. Those that it never made share the next line, "Has yet to learn a gentle
  …", which counts all of its bouts. In both, the hardest comes first, and ties go pounce, pin,
  kick, bite. A kitten with no bouts has nothing to count, and "Hasn't played enough". That's never
  said of one with three.
- **Grudges.** Each littermate that a kitten says no to on adoption day gets its own "Won't play
  with" line. These close the sketch, biggest littermate first. Only a kitten that says no to nobody
  gets a "Gave up on" line.
- **Luck.** The same litter and the same plans always give the same days. A day counts as soon as it
  starts, so reloading only skips the show. Only the plans are saved, so a change to the rules would
  retell a saved season.

## Limits

- "No family that has room would take X" goes by the homes as they stand. The farmhouse might still
  take that kitten with a friend who has been placed elsewhere.
- On a phone that's held sideways, "Read their sketches" can have the focus while it's below the
  screen.
- On a screen 320 pixels wide, the name tags in the room can overlap.

## The rules, and what's proved

The claims are in site/src/rules, apart from a few in words/ and the one on saving in app.stet.
Two limits apply to all of them:
- The proofs are about the rules, and not the page. That the page gives the rules the right season,
  and then words, shows and saves their answers rightly, is only tested.
- They cover calls that return. Where the compiler couldn't show that an index or a sum is safe,
  it's checked at run time.

**Each kitten accepts or declines from its own history with that partner** (trust.stet, diary.stet).
It's proved that:
- the answer is the sum under "Saying no", and depends on that pair's meetings and on nothing else;
- every bout in the diary had two willing cats, and every refusal an unwilling guest;
- a kitten that has only ever been pinned or hurt by a partner says no after three times. However
  well they began, it says no after five in a row, so no diary has a sixth;
- once it says no, it has no bout with that partner, and goes on saying no, until they share the
  string. Sharing it three times in a row always brings it round;
- a kitten never says no to a partner that hasn't pinned or hurt it.

Who asks whom, and that a day has any meetings at all, are only tested.

**A kitten softens a move only when that move ended a bout** (diary.stet, tussle.stet). It's proved
that:
- a bout plays the moves that the cats try, in order, until a pin, a move that's harder than the
  playmate can take, or the last of them. It ends in a squeak just when a move was too hard;
- that move gets one notch softer, and no other move of any cat changes;
- each move lands as hard as its cat had learned to make it, and none is trained below gentle;
- every bout of a season opens with a stalk and a pounce. At a box it's the smaller cat that
  pounces, and a chase only happens at a tunnel.

The rest of what the cats try, and so who wins, is only tested. Nothing is proved about how big
each cat is, how hard it starts out, or how much it can take beyond a gentle move.

**Every claim in a sketch is backed by counted events** (sketch.stet, warnings.stet). What each trait
means is written out in meaning.stet, apart from the code that writes a sketch. It's proved that:
- each line cites at least one meeting, and only meetings that the kitten was in;
- it cites every meeting that's an example of its trait, once each, and no other;
- what it says besides its count is true too, such as that no littermate started more, or that the
  kitten would play with that partner today;
- no line says that a kitten plays gently, or never hurt anyone, while any of its moves is above
  gentle, and a move is never called learned while it would hurt some cat;
- a kitten with a hard move is offered to "an old hand with thick sleeves", and no other kitten is;
- once a kitten has had a bout, its sketch names each of its hard moves in just one warning, and no
  other move. That's a "Still … too hard" line just when the kitten has made the move;
- each littermate that it says no to is named in just one "Won't play with" line, and no other is.
  There's no "Gave up on" line beside one;
- a sketch has exactly one line on each other topic that the diary bears out: manners, lessons,
  style, temper, a friend and a mended grudge. A friendship or a grudge with Duchess needn't be
  mentioned;
- the lines, and the moves within a line, are in the order given under "Warnings" and "Grudges";
- a kitten with three bouts has at least one line.

The nicknames and the other "Would suit" homes are only tested. So are how many meetings each trait
needs, which trait is picked when several fit a topic, that each is said in some real season, and
that "Hasn't played enough" is said just when a sketch has no lines.

**No kitten has two homes, or one that the rules refuse it** (homes.stet, families.stet). The table
under "The families" is written out in wishes.stet, apart from the code. A kitten has one place to
record a home, so it can't have two. It's proved that:
- the right four families come, and each takes just the kittens and pairs that the table says;
- whatever homes a save holds, they stand just when the families have come and every home keeps the
  rules. Otherwise nobody is placed;
- a kitten can be sent just when it has no home, and the family has room and would take it. Every
  such trip is offered, and it moves nobody else, apart from a companion to the farmhouse;
- taking a kitten back moves only that kitten, or both of the farmhouse's, and leaves homes that
  keep the rules;
- no kitten shares a home with one that it says no to. One with a hard move goes only to the old
  hand, and never with another that has one.

That the families come after day 10 is only tested. So are reading the homes from a save's text,
clearing them on starting over, and that nobody can be sent until the last meeting has been shown.

**Every sentence behind a yes is backed by counted meetings** (families.stet). It's proved that:
- a numbered family's yes, and both sentences of a farmhouse pair, are backed as a sketch's line is.
  Each cites every meeting of its kind from that kitten's life, at least two, and no other;
- a no gives the first reason that applies, with the true count or the biggest littermate;
- the old hand and the farmhouse list every pair that they'd take, and no other.

The order of the pairs, and that the notebook goes only by the meetings shown so far, are only
tested.

**The "could take" number can be reached, and never beaten** (homes.stet). It's proved that some
homes that keep the rules place that many, that none place more, and that the carer can get to any
such homes a trip at a time.

**The extra day never changes a meeting of the first ten** (season.stet, save.stet, homes.stet).
It's proved that:
- a new day leaves the earlier meetings just as they were, and only adds its own after them;
- after it, every home still keeps the rules, and no kitten has gained a home or moved to another;
- a kitten keeps its home if the family would still take it. Where two share a home, both keep it if
  the family would still take the two together;
- the family really refuses the kitten, or the pair, that its warning is about. Whatever the save
  holds, no homes that keep the rules have that kitten, or both of that pair, with that family.

If the old hand's two fall out, it's proved that one is picked to stay, and that it's the one with a
hard move if there is one. That the day then saves this pick, and that it's otherwise the bigger, are
only tested. So are that each lost home gets a warning, its words, and whom it says came back. So are
when the day is on offer, and that planning it saves nothing and is dropped when it should be.

**The runt joins in** (goals.stet). It's proved that this rosette is never given while the runt and
some littermate won't play together, and that the notebook never calls such a pair friends. That the
rosette can be won, the count of friends on the way, and the day's news, are only tested.

**A season** (season.stet). It's proved that it never has more than eleven days, or more than three
with Duchess. A saved season is checked for both as it's read. It's also proved that every meeting is
between cats, and at a toy, from that day's plan. That all eleven days and three sardines can be
used, the six meetings a day, the other rosettes, Duchess's patience, and that an old save still
tells the same story, are only tested.

**Saving** (game.stet). The compiler checks that every save goes through one function. It's tested
that this leaves the season alone if another tab has changed it, or its homes, since the carer saw
it. The message about a save that can't be read is tested too. If a save is damaged while a tab is
showing its season, that tab plays on with no message, and its next save mends the damage.

**The page's tests** cover each sentence of a sketch word for word, the meetings under it, the
figures, the commentary, carrying and tapping, a few of the canvas's pixels, the baskets, choosing
homes and playing the extra day by keyboard, two tabs at once, and a phone's width. They also check
that one thoughtful strategy wins all three rosettes for some litters, and that two ways of letting
everyone in don't. They check that sound plays without an error, but nobody has listened to it.

It's tested, and not proved, that scrolling never changes the plan, that a second key press after
"Skip" or "Stop" never starts a day, that the room and commentary fit a sideways phone, and that every
litter fits its buttons. Two scripts in test/ drive Chromium themselves, for what a page test can't
do: one measures the buttons' contrast in high-contrast themes, and the other catches a gliding page.
Touch and themes are emulated, and no real phone has been tried.

## The code

| In site/src | |
|-|-|
| rules/ | The litter, the diary, trust, a season, the sketches and the families, with no vars or views |
| words/ | The same, put into sentences |
| scene/ | Poses, choreography and playback, as plain values |
| paint/ | The strokes on the canvas |
| game.stet, views/ | The page's state, and its controls |

The page uses Stet's look, icons, tabs, dialog, toasts and data table. It leaves out extra/sortable
and extra/gestures, since a carried cat isn't a row in a list and the room isn't panned or zoomed by
hand. It leaves out tooltips, since its few hints fit in a plain `title`. The message about an
unreadable save is the look's alert and not a toast, since a toast can be dismissed early, and
wouldn't go when play begins. A kitten's choice of families is a few plain buttons, and not a menu or
a sortable board, so that the carer can see at a glance who can still go where. A family's answers
are a list and not a data table, since each is one sentence that opens in place. The families'
pictures are painted like the cats', since icons would look out of place beside them.
