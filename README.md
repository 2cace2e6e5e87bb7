# Rough and Tumble

Rough and Tumble is a game on a web page. You foster five kittens for ten days, and choose their
playmates so that the bully softens and the runt joins in. Then you find each of them a family.

Kittens learn by playing. A pounce, a pin, a kick and a bite each land with a force from 1 to 5. A
move is **gentle** at 2 or less, and **hard** above that, and a gentle kitten has no hard move. When
a move hurts, the playmate squeaks and quits, and the move gets softer. But a kitten that keeps
getting hurt stops playing.

You can win three **rosettes**, which are the game's prizes.

| Rosette | What it takes |
|-|-|
| The bully softens | All four of the bully's moves are gentle. |
| The runt joins in | All four of the runt's littermates are its friends. |
| Good manners | All five kittens are gentle. |

## Start it

The page is written in Stet, and draws on a 2D canvas. You need Node 22.15 or later, and Chromium
for the tests.

    stet run --watch       # serves the page at http://127.0.0.1:8080
    stet prove             # proves the claims
    stet test --scripts    # runs the tests, and the two scripts in test/

The two scripts drive Chromium themselves, and turn off its sandbox when they're run as root.

## Play your first day

On a first visit, Brutus the bully is in the playroom with Mabel and Ziggy. There's a string by the
window, a box on the rug and a tunnel by the door.

1. Leave all that as it is, and press "Start day 1". The cats come together two at a time, and each
   time is a **meeting**. A meeting in which they really play is a **bout**.
2. Watch the first one. It begins "Ziggy asks Brutus to play by the box." It ends "Brutus kicks too
   hard, and Ziggy squeaks and quits. Brutus's kick softens from 5 to 4."
3. Watch the other five, or press "Skip". The news is "Day 1: Brutus learned a softer pounce and
   kick. Mabel learned a softer pin. Ziggy now says no to Brutus."

Now plan day 2. Carry kittens down from the sofa or press their names, and choose up to three toys.
The **notebook** shows how hard each kitten plays, how it feels about the others, and whom each
family would take. It also has the **diary**, where any meeting can be watched again.

After day 10 comes **adoption day**. Each kitten gets a **sketch** of its character, and every line
opens onto the meetings that it counts. You send the kitten home from there.

## The rules

### A day

- A day takes at least two cats, and has up to six meetings. The same litter and the same plans
  always give the same days.
- A move that's harder than the playmate can take ends the bout, and gets one notch softer. Nothing
  else softens a move, not even a fair pin that wins the bout.
- Duchess, the old cat, comes down for a day in return for a sardine, and you have three. She leaves
  for the day once she has been hurt twice. A win that she gives away counts like any other.

### Friends and grudges

- A kitten adds up its last five memories of a partner. A win is +2, a draw or a shared string is +1,
  going too hard is 0, being pinned is −1, and being hurt is −2.
- At −3 it **says no** to that partner, and won't ask it to play either. Even a draw can take it
  there, by pushing an old win out of memory. Only sharing the string brings it round. Duchess never
  says no.
- At +2 the partner is its **friend**, unless that partner says no to it.

### The sketches

- A sketch opens with its **warnings**. Each hard move that the kitten has made gets a "Still … too
  hard" line. Those that it never made share the next line, "Has yet to learn a gentle …", which
  counts all of its bouts. In both, the hardest comes first, and ties go pounce, pin, kick, bite.
- It closes with a "Won't play with" line for each littermate that the kitten says no to, biggest
  first. Only a kitten that says no to nobody gets a "Gave up on" line.
- A kitten with no bouts has nothing to count, and "Hasn't played enough". That's never said of one
  with three.
- A kitten "Would suit an old hand with thick sleeves" just when it has a hard move, even if it never
  came down. Only a hard move that it has made gets it called "rowdy".
- "Would suit" is only advice. It may name a home that didn't come, or that wouldn't take the kitten.

### The families

Four families come for each litter. The old hand and the farmhouse always come. The first litter,
which is litter 0, gets families 1 and 2 as well. The next gets 2 and 3, and so on round.

| Family | Whom they take |
|-|-|
| The old hand | Any one kitten, and a second if one of the two is gentle and neither says no to the other |
| The farmhouse | Only one pair of gentle kittens, each a friend of the other |
| 1. The dog walker | One gentle kitten that has pinned a bigger cat twice |
| 2. The knitter | One gentle kitten that has shared the string 6 times |
| 3. The runner | One gentle kitten that has had 5 chases |
| 4. The parcel collector | One gentle kitten that has won 2 bouts by springing from a box |
| 5. The cat lover | One gentle kitten that was pinned 4 times, and says yes to every littermate |

- Each count is a minimum. It's counted as for the matching line of a sketch, even where the sketch
  leaves that line out.
- From day 1, the notebook gives each family's answers, going by the meetings shown so far. A
  numbered family's yes is the sketch's sentence. Its no gives the first reason that applies: a hard
  move, too low a count, or the biggest littermate that the kitten says no to. The other two list
  their pairs, biggest kitten first.
- On adoption day, a sketch has a button for each family that has room and would take the kitten, or
  else one to take it back. The farmhouse's pair goes and comes back together. No kitten may ever
  have a home that the table refuses it.
- The page counts the homes found, and the most that could be found at once. A placed kitten sits in
  a basket, except during a replay.

### The extra day

On adoption day, while some kitten has no home, "One more day" keeps the litter for day 11. A season
has only one.

- Its planner stops any replay, and starts from the room as day 10 left it. Any kitten may come down,
  placed or not, and so may Duchess if a sardine is left.
- "Never mind" or a reload drops the planning, and so does another tab's change to the season or its
  homes. The day is then still on offer.
- Afterward it's adoption day again, and everything goes by all eleven days. The first ten don't
  change.
- A kitten keeps its home unless the family would no longer take it, and then it's a **lost home**.
  The farmhouse's pair comes back if they're no longer friends, and the cat lover's kitten if it now
  says no to a littermate. If one of the old hand's two says no to the other, just one comes back.
  One with a hard move stays, as nobody else would take it, and otherwise the bigger does.
- The page tells of a lost home for as long as a kitten that came back has none. Of a pair, it names
  both, biggest first, and then who came back. The family may still take either with another kitten.

### Saving and starting over

- The season is saved in the browser as each day starts, and with each choice of a home. So a reload
  only skips the show, and drops a plan that hasn't been started. The days are saved as their plans,
  so a change to the rules would retell a saved season.
- All tabs share the save. A choice of a home is dropped, with a message, if another tab has changed
  the season or its homes since you saw them. It never interrupts a meeting, in any tab.
- If the save can't be read, the page opens on the first litter, and says so until a day is started
  or a litter is taken in. A tab that's already showing the season plays on with no message, and its
  next save mends the damage.
- If a save's homes are missing, can't be read or break a rule, it opens with its diary and nobody
  placed.
- "New litter" only goes forward, and "Try this litter again" is offered only on adoption day. Both
  clear the homes, and give a fresh extra day.

### Touch, keys and screens

- A finger that lands on a cat carries it, or moves it with a tap, and the page stays still. A swipe
  from anywhere else in the room scrolls the page and leaves the plan alone. So does a touch that
  catches the page while it's gliding.
- "Skip" and "Stop" leave the focus on the news, where Enter and Space do nothing and Tab goes on
  into the planner. On adoption day they leave it on "Read their sketches".
- On a short screen, the room shrinks and keeps its shape, so that it fits with the commentary. Both
  come into sight when a day or a replay begins or is cut short, or the phone is turned during one.
- In a high-contrast theme, a chosen button has the theme's highlight. A disabled one has the theme's
  color for that, and isn't faded.

## Limits

- "No family that has room would take X" goes by the homes as they stand. The farmhouse might still
  take that kitten with a friend who has been placed elsewhere.
- On a phone that's held sideways, "Read their sketches" can have the focus while it's below the
  screen.
- On a screen 320 pixels wide, the name tags in the room can overlap.
- Stet's pages are experimental, and this one has been tried only in Chromium. Touch and themes were
  emulated, no real phone was used, and nobody has listened to the sound.

## What's proved

The proofs are about the rules, and not the page. They cover calls that return, and an index or a sum
that couldn't be shown to be safe is checked at run time.

- **A kitten says no by its own memories of that partner,** and by nothing else. Every bout had two
  willing cats. It never says no to one that hasn't pinned or hurt it, and always does after five
  such bouts in a row. Only the string ends a no, and three shares in a row always do.
- **A move softens just when it ends a bout by hurting,** by one notch, and never below gentle. Each
  move lands as hard as its cat had learned to make it.
- **A day keeps to its plan's cats and toys,** and never changes an earlier day. No season, even a
  saved one, has more than eleven days, or three with Duchess.
- **Every line of a sketch is backed by the diary.** It cites all of that kitten's meetings of its
  kind, at least one, and no others. What it says besides its count is true too.
- **A sketch hides no hard move or grudge,** once the kitten has had a bout. Its order, and who would
  suit the old hand, follow the rules above. It has one line on each other topic that the diary bears
  out, but may leave out a friendship or a grudge with Duchess. Three bouts give at least one line.
- **The right families come, and take just whom the table says.** A numbered family's yes and a
  farmhouse pair are backed as a sketch's line is, and a no gives the first true reason.
- **No kitten has two homes, or one that the table refuses it,** whatever the save holds. Every
  allowed home is offered, and a choice moves nobody else but a farmhouse companion. No kitten lives
  with one that it says no to, and one with a hard move goes only to the old hand.
- **The most that the families "could take" can be reached,** and never beaten.
- **The extra day takes no home from a kitten or a pair that the family would still take,** and gives
  nobody a new one. The family really refuses the kitten or pair of a lost home. If the old hand's
  two fall out, one is picked to stay, and it's the one with a hard move if there is one.
- **The runt never joins in while it and a littermate won't play together,** and the notebook never
  calls such a pair friends.
- **Every save goes through one function.**

## What's only tested

- **The page is only tested,** including that it gives the rules the right season, and words, shows
  and saves their answers rightly. So are two tabs at once, reading a save's text, starting over,
  touch, keys and screens, and that nobody is sent home until day 10 has been shown.
- **How a day plays out is only tested.** That's who asks whom, who wins, the six meetings, Duchess's
  patience and most of the moves that the cats try. So are the cats' sizes, first forces and limits,
  that all of the days and sardines can be used, and that an old save tells the same story.
- **A sketch's choices are only tested.** Those are how many meetings a line needs, the pick among
  lines on one topic, the nicknames, the other "Would suit" homes, and "Hasn't played enough".
- **The notebook's order of pairs is only tested,** and that it goes by the meetings shown so far.
- **Offering and dropping the extra day are only tested.** So are that each lost home is told of, who
  is said to come back, and that the old hand's pick is saved, and is otherwise the bigger.
- **The rest of the rosettes, and the news, are only tested.** One thoughtful strategy wins all three
  for some litters, and two ways of letting everyone in don't.

## The code

| In site/src | What's there |
|-|-|
| rules/ | The rules and most of the claims, with no vars or views |
| words/ | The rules' answers, put into sentences |
| scene/ | Poses, choreography and playback, as plain values |
| paint/ | The strokes on the canvas |
| state/ | The save, the plan and what's being watched, which game.stet brings together |
| views/ | The controls, and in landmarks.stet the places that get the focus or are scrolled to |
| helpers/ | What the page's tests share |

A file's tests are beside it, and those that span the page are at the top of site/src. The seasons
and meetings that tests start from are in rules/carers.tests and rules/samples.tests.

meaning.stet, wishes.stet, the spec functions in trust.stet and the tests' own models say the rules a
second time, on purpose. Keep each apart from the code that it checks, or one slip would change both.
