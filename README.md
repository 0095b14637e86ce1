# Meet Me by the Fountain

That's what you told everyone, and it turns out that the square has four. It's minutes to midnight
on New Year's Eve, your friends are lost in the crowd, and all you have is their texts: "I can see a
clock and a pretzel stand." Work out where they are, and lead them to your fountain in time.

The game is a web page, made of HTML and SVG and written in Stet.

## How to play

    stet run --watch    # serves the page, and prints its address

Open that address, and choose one of the three nights.

| Night           | Friends | Starts at |
|-----------------|---------|-----------|
| A quiet one     | 2       | 11:57     |
| The usual crowd | 4       | 11:56     |
| Everyone came   | 6       | 11:55     |

1. **Choose a friend and one of their messages.** The map shades everywhere that it could have come
   from. The **bright dots** are the places that also fit the conversation before it.
2. **Point at a landmark.** There are four of each kind, and your friend will pick the nearest one
   that they can see, whichever you tap. Each shows its **odds**, which are the share of the bright
   dots from which it would be picked.
3. **Tap it to reply.** You can ask about it, send your friend toward it, or stop them on the way.
   Each reply costs them a bar of battery.

Someone who's ignored wanders off, and a parade cuts the square in two. At midnight, the fireworks
show everyone and the paths that they walked.

The keys 1 to 6 choose a friend, E marks where everyone could be, H hurries the clock, M mutes, and
P pauses and shows the rules. Tab goes from landmark to landmark.

### An example

Add `/?square=1` to the address, and choose "A quiet one". Mia's messages are already open. To send
each reply, tap any landmark of that kind, and choose those words.

    11:57:00  Mia  Where did you all go?! I can see a fountain and a carousel.
    11:57:00  You  Go to the fir tree!
    11:57:00  Mia  On my way! I can see a fir tree.
    11:57:08  Mia  Made it. Where are you? I'm at a fir tree. I can see a fountain.
    11:57:12  You  Go to the fountain!
    11:57:12  Mia  On my way! I can see a fountain.
    11:57:16  Mia  THERE you are! I'm at your fountain.

She has 5 of her 7 bars left, and the hint under her messages says "That's Mia found. Who's next?"
If you reply at other seconds, the crowd jostles her differently, so what follows may differ.

## What's proved, and what's only tested

The compiler proves the game's main rules, for any square and any replies, from the truth of each
clue to the cost of each reply. They're the paragraphs below that begin with **Proved**. All else is
at most tested, including the wording of the texts, that walks end, that a square can be won, and
what the page draws. "Where the proofs stop" says how.

## The finer rules

These include what was decided where SPEC.md is silent.

### Words

- The square is paved with **stones**, and a walker takes one step a second. A landmark takes up its
  own stone and the four next to it.
- Someone is **at** a landmark within two steps of it. A friend who's at your fountain is **found**,
  even on the way to somewhere else. Anyone else is **lost**.
- A **goal** is the landmark that someone is walking to. Someone without one is **waiting**.
- Friends are **together**, or **with** each other, when they're on the same stone and are both
  waiting or both have the same goal. Being at the same landmark isn't enough.
- A phone is **dead** when it has no bars. A lost friend is **stranded** if their phone is dead and
  nobody with them can be texted.

### Replies and batteries

The batteries are the friends'. The reply that takes the last bar is still answered and obeyed, and
after that the phone is silent. The nights are meant to be hard, and their bars and times are as the
owner wants them.

**Proved.** A reply costs its reader exactly one bar, and nothing else costs any. It's answered at
once, with a clue about the kind of landmark that it named. It's refused, and changes nothing, in
just four cases: the phone is dead, the friend is found, it's midnight, or it's a stop for someone
who's waiting. The only thing that it can change about a friend who isn't with its reader is to pool
their clues, if the reader has just joined them.

**Proved.** Tapping a landmark allows at most one reply, about that kind, to the friend who was
chosen when you tapped. Only a choice in the menu can send it, so a shortcut can't.

### Messages

Someone who's ignored nags first, and then wanders off, unless they have company or a dead phone. If
friends arrive and none of them can text, a lost friend who's waiting there texts "Mia is here!"
Nobody texts of falling in step on the way, or of a friend who's stopped on their stone.

**Proved.** Each clue is true of where its sender stood when it was sent. Nothing rewrites an
earlier message or path, or moves a landmark. Someone who says "Made it" was on the way a moment
before, and is at their goal. Anyone whom they name, or who "is here", is on the sender's stone.

**Proved.** A message says that its sender has found you exactly when it's sent from your fountain,
so nobody greets you from there. Anyone who's found with a working phone says so in that second,
even if they hadn't written before, and they stay found.

### Walks and the parade

Of two landmarks that are equally near, people pick the one toward the cathedral, and then the one
toward the opera. The parade marches down the central avenue. It hides any landmark but a clock,
when the line of sight crosses the middle of the avenue where it is. That nobody starts on a
landmark is checked as a night is set up.

**Proved.** Someone who's sent to a kind of landmark picks the nearest one that they can see. So
does anyone with them, and so does a wanderer, of the kind that they named. If they can't see any,
or were only asked a question, their goal doesn't change. Unless they're sent elsewhere or stopped,
they keep a goal until they're at it or are found. Nobody gets a goal in any other way, or moves
without one.

**Proved.** No landmark is on the avenue or its curbs. No path jumps a stone, steps onto a landmark,
or crosses the avenue while the parade fills it. Nobody steps into the parade from outside it,
though it can catch up with someone who's on the avenue.

### Stops

The menu's last choice is "Stop! Can you see a clock?", which is greyed out whenever it would be
refused. The avenue is in the parade's way until the tail has passed that row, and someone who's
there answers "I can't stop here!" That still costs the bar, as "Go where?" does, since greying it
out would give away where they are. "OK, stopping." rules out no stone by itself, so its dots may
include the avenue.

**Proved.** A stop gets the clue that the plain question would have, and only its reader texts. If
they're in the parade's way they say so, and they and all who are with them keep their goal.
Anywhere else they're all left waiting, with solid marks. It changes nobody else's goal. No reply
leaves a walker waiting where the parade is, or is going to be.

### Meeting

A walker joins whoever is waiting at their goal, and friends who have met stay together. So one can
fetch another whose phone is dead.

A stop leaves its reader on their own stone, and joins them only to those who are waiting on it. So
friends can be waiting apart at one landmark, and someone who's stranded away from any landmark can
be fetched only by a friend who's stopped on that very stone.

Of friends who are waiting apart, a walker joins the first in the list who was stranded as the
second began, or else the first in the list. That holds even for a walker whose own phone is dead,
who can pass over a working phone and be stranded too. Send them there again to join the others, a
stone at a time.

**Proved.** If anyone is waiting stranded at a landmark, a walk there can end only on the stone of
one of them, unless you stop or redirect it, or the walker is found first.

### Shading and bright dots

**Proved.** The shading is exactly the places where a message's clues would be true. The bright dots
are within it, and include the sender's real position. None is on a landmark's five stones, or at
your fountain for someone who was still lost, and those stones don't count toward which landmarks
could have been picked.

**Proved.** The sender had time to walk to each dot from a dot of every earlier message, at a stone
for each second on the way, whatever was in between. So someone who's waiting never gains a dot.
When a walk ends at its goal, the only dots left are at landmarks that could have been picked.

### Where's everyone?

This switch puts **marks** in place of the shading and the dots, for each lost friend who has
written. The chosen friend's are the large ones. It's off when a night begins, tapping a message
turns it off, and it's gone at midnight.

Solid marks are where a waiting friend could be standing, by the rules of the bright dots, so a
stop's dots become the marks. Hollow marks are where a walk could end, and questions and the parade
leave them alone. A dead phone keeps the marks that its last answer left, until its owner is found
or has company with a working phone. So they don't show whether or when that friend has arrived.

**Proved.** A lost friend with solid marks is standing on one. A walker has hollow marks round
exactly the landmarks that they could have picked, less any that pooling has ruled out. No mark is
on a landmark's five stones or at your fountain, so someone who can only be coming to you has none.
A walk that you don't stop ends on one of its marks, or with you, and if the phone works the marks
then turn solid. A passing second never changes a dead phone's marks, unless someone with a working
phone is on the same stone.

### Pooling clues

Lost friends who are together pool their clues if one of their phones works, even if they only fell
in step on the way. What one says narrows them all. In either view, a new message's bright dots keep
only what fits the whole group, to which a dead phone adds nothing but its marks. Earlier messages
keep their dots, and failing to meet someone rules nothing out.

**Proved.** Such friends have the same marks after each second, and after a reply to any of them.
Pooling leaves a waiting group with exactly the stones that all of them had.

### Odds and hints

The odds, the sight lines and the hint go by the bright dots, or in "Where's everyone?" by the
chosen friend's marks. There are odds only for someone who's waiting and can be texted. In "Where's
everyone?", a walker's hint names their company.

A stranded friend's hint goes by their marks, in either view. It begins "If Mia stops at a landmark"
if they're hollow, "If Mia is at a landmark" if any solid one is at a landmark, and otherwise "Mia
isn't at a landmark".

**Proved.** A landmark gets odds exactly when it could be picked, and the places that count for it
are those from which it would be. A percentage is within one point of the exact share, and is 0 or
100 only when that's exact. "Priya could fetch Mia" names exactly the lost friends who have a dead
phone, have a mark at a landmark with odds, and aren't already with Priya.

### Midnight

When there's nobody left to text, the clock rushes to the countdown. Afterward you can replay the
night, or tap a message to see where it really came from. The chosen friend is drawn on their own
stone, with any company beside them. Others move along their row if an initial would be covered,
which on a phone includes friends on touching stones.

**Proved.** The first face to be placed gets the middle of its stone, and any two are a set distance
apart. The verdict's "steps away" is measured as the rules measure it, so it's two or fewer only for
someone who's near enough to be found.

### The page

- There are 9,999 squares. The browser keeps the mute switch, and your best result for each kind of
  night, whichever square it was in. A reload ends the night, and leaving the tab pauses it.
- Until midnight, a badge on each friend counts their unread messages.
- The keys work in the reply menu too, where P, or the number of a friend who has written, closes
  it.
- If Tab reaches a landmark that's cut off or under the zoom buttons, the map moves to put it in the
  middle, or as near as the edges allow.
- The whole square comes into view at midnight, with each new square (as from "Try another"), and
  when a night begins. Tapping a landmark at the title begins a night, and that's the only time that
  pointing or tapping moves the map.
- Dots and marks on the YOU sign are small, so that it can be read.
- A screen reader hears "Mia, waiting at one place" for a single mark, and nothing for no marks.

## Where the proofs stop

A proof says nothing about a call that panics. Indexes and arithmetic that aren't proved safe are
checked as the page runs. No proved rule relies on a check of its own answer.

- **Words.** The code and the proofs share their definitions of "can see", "nearest", "at", "quite
  close", the directions and where the parade is. honesty.tests checks every sentence of random
  games, and every pick in three squares, against separate geometry.
- **Marks and dots.** To check that they give nothing away, onlooker.tests works them out from just
  what the page tells you, throughout sixty random games.
- **Walks and meetings.** Tests check that walks end, that people get off the avenue, and that they
  text and wander on time. Meeting is tried in 150 random crowds, a second send in one square, and a
  stranded friend's hint in twelve nights.
- **Fairness.** A player who knows where everyone is can win a sample of squares, and once won them
  all, on all three nights. A real player has to guess, and can be unlucky.
- **The page.** Tests try taps, keys and the zoom, read the markup, and try the layout in 48 window
  sizes. The scripts in test/ read screenshots of square 1, except for the tint that's under a
  landmark or the YOU sign.

A new badge's buzz was checked only by hand. Nothing checks how the sounds sound, how the fireworks
look, or that a drawing is a good likeness.

## Limits

- Stet's pages are experimental. This one has been tried only in Chromium, and touch and high
  contrast only in its emulation of them.
- A "found you!" notice lasts three seconds, and in a small window it can cover landmarks or the
  hint.
- Someone who was stopped by a companion's reply, and has moved since they last wrote, has odds only
  in "Where's everyone?".
- Marks can lie under the parade, and they count toward the odds.
- A pause starts the current second again.
- In a small sideways window, a tap on the menu just after midnight can land on "New square".
- "Could fetch" also names a dead phone whose company can be texted. If someone else is stranded at
  that landmark, reaching them takes a second send.
- The odds' labels may cover dots and marks while they're up.
- At the title and after midnight, a small window may have to scroll the panel.

## The code

site/src/rules/ has the game and its claims, and no vars or views. Begin with friend.stet, which is
one friend, and game.stet, which is all of them and the clock. The game's other rules are in its
parts: company, replies, meeting, pooling and speaking. Tests are filed by rule, and share the
helpers in playing.tests.

site/src/play.stet and replay.stet hold the page's state, and site/src/views/ draws it. The page's
tests share the helpers in player.tests.

    stet prove --thorough
    stet test --thorough --scripts    # needs Chromium, and Python 3 for the scripts in test/
    stet release                      # writes the site to site/dist

The page uses Stet's look, icons, avatar, tabs, menus, dialog, toasts, tooltips, shortcuts and
extra/zoomable. It leaves out extra/data_table, which might have held the results, because each
friend's result is one line on the tab that opens their messages.
