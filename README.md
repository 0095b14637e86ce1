# Meet Me by the Fountain

That's what you told everyone, and it turns out that the square has four. It's minutes to midnight
on New Year's Eve, your friends are lost in the crowd, and all you have is their texts: "I can see a
clock and a pretzel stand."

This is a game in a web page, made of HTML and SVG and written in Stet. Stet's pages are
experimental, and this one has only been tried in Chromium.

    stet run --watch    # serves the page, and prints its address
    stet release        # writes the site to site/dist

## How to play

- **Select a message** to shade everywhere that it could have come from. The bright dots are the
  places that also fit the conversation before it. They leave out each landmark's own stone and the
  four next to it, and anywhere within two steps of your fountain until that friend has found you.
- **Tap a landmark** to ask about it, or to send your friend toward it. They pick the nearest one
  that they can see, whichever you tapped. Each landmark of that kind shows the share of the bright
  dots from which it would be picked.
- **Stop someone who's on the way** with the menu's last choice, "Stop! Can you see a clock?" They
  answer the question, give up their landmark and wait, and so does everyone with them. It's greyed
  out unless they're on the way and can be texted. Nobody stops in the parade's way.
- **Lead everyone to your fountain** before midnight. Each reply costs its reader a bar of battery,
  someone who's ignored wanders off, and the parade blocks the way, and the view of all but clocks.
- Someone who walks to a landmark joins whoever is waiting there, and they stay together, so one can
  fetch another whose phone is dead. A friend who's waiting there texts "Mia is here!", for no bar,
  if none of those who came can text.
- A stop leaves its reader on their own stone, so friends can be waiting apart at one landmark. A
  walker then joins just one of those stones, and goes first to someone who's **stranded**: lost,
  with a dead phone, and with no company who can be texted. Send them there again to join the
  others, a stone at a time.
- Until midnight, a badge on each friend counts their unread messages.
- At midnight you see everyone and their paths. Replay the night, or tap a message to see where it
  really came from. The chosen friend is always drawn on their own stone, with any company beside
  them. Others move along their row if an initial would be covered.

The keys 1 to 6 choose a friend, E shows where everyone is, H hurries the clock, M mutes, and P
pauses and shows the rules. They work in the reply menu too, where P, or the number of a friend who
has written, closes it. Tab goes from landmark to landmark. If a figure is cut off or under the zoom
buttons, the map moves to put it in the middle, or as near as the edges allow. The whole square
comes into view at midnight, with each new square, and whenever a night begins, as one does if you
tap a landmark at the title. Otherwise, pointing and tapping never move the map.

There are 9,999 squares, and a link such as `/?square=1` opens one. The browser keeps the mute
switch, and your best result for each kind of night, whichever square it was in. A reload ends the
night in progress.

### Where's everyone?

This switch puts marks in place of the shading and the bright dots, for each friend who has written
and is still lost. The chosen friend's are the large ones. It's off when a night begins, tapping a
message turns it off, and it's gone at midnight.

- **Solid marks** are where a waiting friend could be standing, by the rules of the bright dots.
- **Hollow marks** are where a walk could end, unless you stop it: within two steps of each landmark
  that could have been picked when it began. No mark is on a landmark's five stones or at your
  fountain, so someone who can only be coming to you has none.
- **A dead phone** keeps the marks that its last answer left, until its owner is found or has
  company with a working phone. So they don't show whether or when that friend has arrived.
- **Friends who are together** pool their clues, if one of them has a working phone. They share the
  marks that all of them had, and what one says narrows them all. In either view, a new message's
  bright dots keep only what fits the whole group, to which a dead phone adds nothing but its marks.
  Earlier messages keep their dots, and failing to meet someone rules nothing out.
- **The odds,** the sight lines and the hint go by the chosen friend's marks, when that friend is
  waiting and can be texted. "Priya could fetch Mia" means that Mia's phone is dead, and that she
  has a mark at a landmark that Priya could pick.
- **A stranded friend's hint** goes by their marks, in either view. It begins "If Mia stops at a
  landmark" if they're hollow, "If Mia is at a landmark" if any solid one is at a landmark, and
  otherwise "Mia isn't at a landmark".

## The rules that it keeps

### Proved, for any square and any replies

Here, friends are "together", or "with" each other, when they're on the same stone and are both
waiting or both going to the same landmark. Being at the same landmark isn't enough. A "goal" is the
landmark that someone is walking to.

No square has a landmark on the avenue or its curbs. That nobody starts on a landmark is checked as
each night is set up.

- **Messages.** Each clue in each message is true of where its sender stood when it was sent. No
  reply or passing second rewrites an earlier message or path, or moves a landmark.
- **Answers.** A reply is answered at once, with a clue about the kind of landmark that it named.
  Someone who says "Made it" was still on the way a moment before, is at their goal, and is on the
  same stone as anyone they name. Someone who says that a friend "is here" is on that friend's
  stone.
- **Being found.** A message says that its sender has found you if it's sent from your fountain, and
  not otherwise, so nobody greets you from there. Anyone who's found with a working phone has said
  so by the end of that second, even if they hadn't written before.
- **The area to shade** is exactly the places where a message's clues would be true. It includes the
  sender's real position, and so do the bright dots.
- **The bright dots** are within that area. The sender had time to walk to each of them from a dot
  of every earlier message, at a stone for each second on the way. So someone who's waiting never
  gains a dot. When a walk ends at its goal, the only dots left are beside landmarks that could have
  been picked. No dot is on a landmark's five stones, or at your fountain for someone who was still
  lost, and those stones don't count toward which landmarks could have been picked.
- **The marks.** A lost friend with solid marks is standing on one. Someone on the way has hollow
  marks, round exactly the landmarks that they could have picked, less any that pooling has ruled
  out. A walk that you don't stop ends on one of the marks that they had, unless they've found you.
  With a working phone, their marks then turn solid. No mark is on a landmark's five stones or at
  your fountain.
- **Pooling.** Lost friends who are together have the same marks, if one of their phones still
  works. That's so after each second, and after a reply to any of them. Pooling leaves a waiting
  group with exactly the stones that all of them had. A passing second never changes a dead phone's
  marks, unless someone with a working phone is on the same stone.
- **Whom the hint says you could fetch.** It names every lost friend who has a dead phone, has a
  mark within two steps of a landmark with odds, and isn't already with the fetcher. It names nobody
  else.
- **Fetching.** If anyone is waiting stranded at a landmark, a walk there can end only on the stone
  of one of them, unless you stop or redirect it, or the walker finds you first. That the walk does
  end is only tested.
- **The odds.** A landmark gets odds if it could be picked, and not otherwise. The places that count
  for it are exactly those from which it would be picked. A percentage is within one point of the
  exact share, and is 0 or 100 only when that's exact.
- **Goals.** Someone who's sent to a kind of landmark picks the nearest one that they can see. So
  does anyone with them, and so does a wanderer, of the kind that they named. If they can't see any,
  their goal doesn't change. Unless they're sent elsewhere or stopped, they keep a goal until
  they're at it or have found you. Nobody gets a goal in any other way, or moves without one.
- **A reply** costs its reader exactly one bar, and costs nobody else. Time alone costs none. It
  changes nothing about a friend who isn't with its reader, except to pool the clues of one that the
  reader has just joined. A question changes nobody's goal. A reply is refused, and changes nothing,
  in four cases and no others: the phone is dead, the friend has been found, it's midnight, or it's
  a stop for someone who isn't on the way.
- **A stop** costs the same, and gets the clue that the plain question would have. If its reader is
  in the parade's way, they say so, and they and all who are with them keep their goal. Anywhere
  else, they're all left waiting, with solid marks, even on the last bar. It changes nobody else's
  goal, and only its reader texts. No reply leaves a walker waiting where the parade is, or is going
  to be.
- **One tap, one reply.** Tapping a landmark allows at most one reply, about that kind of landmark,
  to the friend who was chosen when you tapped. Only a choice in the menu can send it, and the page
  has no other way to reply, so a shortcut can't.
- **Paths.** No friend's path jumps a stone, steps onto a landmark, or crosses the avenue while the
  parade fills it. Nobody steps into the parade from outside it, but it can catch up with someone
  who's on the avenue. A friend who's been found stays found.
- **Room for faces.** When friends are placed on the map, the first gets the middle of their stone,
  and any two are a set distance apart. That the first is the chosen friend, and that the distance
  keeps the initials readable, is only tested.
- **Distances.** The verdict's "steps away" is measured as the rules measure it, so it's two or
  fewer only for someone who's near enough to be found.

### Where the proofs stop, and what's only tested

A proof says nothing about a call that panics. Indexes and arithmetic that aren't proved safe are
checked as the page runs, and none of the rules above relies on a check of its own answer.

- **What the words mean.** The code and the claims share their definitions of "can see", "nearest",
  "at", "quite close", the directions and where the parade is, and no claim covers the wording.
  honesty.tests checks each sentence of random games against separate geometry, opening words
  included, and checks which landmark is picked from every stone of three squares.
- **That the marks give nothing away.** onlooker.tests works out every lost friend's marks and
  bright dots in sixty random games, half of them with stops, from just what the page tells you. The
  game has to agree at every step. That's also the check that a new message's dots fit the whole
  group, that what one says narrows them all, that a stop's dots become the marks, and that
  questions and the parade leave hollow marks alone.
- **Walks.** That a walk gets to its landmark, that someone who's caught on the avenue gets off it,
  and that anyone texts or wanders off when they should.
- **Meeting.** That a walker joins someone who's waiting where nobody is stranded, which is tried in
  150 random crowds round one landmark. That sending them there again joins the others, which is
  tried in one square. And that friends who have met stay together.
- **A stranded friend's hint.** hint.tests checks it against the marks in twelve random nights.
- **Fairness.** That a square can be won by a player who knows where everyone is. That's tried on a
  sample of squares in the tests, and was once tried on all of them, for all three nights. A real
  player has to guess, and can be unlucky.
- **What the page handles.** Which events count as a tap or a choice, and that the page passes the
  rules the chosen friend, message, marks and draft. The tests try hovering, double clicks and held
  keys, each shortcut in the reply menu, when the stop is greyed out, Tab and taps on a zoomed
  map, and what undoes the zoom.
- **What the page draws.** The page tests read its markup. test/pictures.py reads screenshots of
  square 1: the shading, each landmark's telltale color and the batteries at a desktop's size and a
  phone's, and the parade and one friend's midnight path at a desktop's. It checks that every bright
  dot shows, but skips the tint that's under a landmark or the YOU sign. The layout during play is
  tried in windows of 48 sizes, and the badges in 24. A new badge's buzz was checked only by hand.
  test/marks.py reads screenshots of six friends' marks at both sizes: that each shows, that the
  chosen friend's are larger, and that each landmark keeps its telltale color. test/sign.py checks
  that they leave the word YOU nearly whole, in three windows. people.tests taps every message of
  two nights after midnight, one at each size, and measures that its sender is on a bright dot and
  that no initial is covered. test/contrast.py reads each bar of each battery at both sizes, in
  Chromium's emulation of dark and light high-contrast themes.

Nothing checks how the sounds sound, how the fireworks look, or that a drawing is a good likeness.

## Where the brief was silent

- The batteries are the friends', and only replies drain them. The reply that takes the last bar is
  still answered and obeyed, and after that the phone is silent.
- Friends are reunited at your fountain. Someone who passes within two steps of it is found, even on
  the way to somewhere else.
- Someone who's ignored nags first, and then wanders off. Nobody does either if they have company or
  a dead phone.
- Friends who fall in step on the way pool their clues. Nobody texts of it, and the hint in "Where's
  everyone?" names their company. Nor does anyone text of a friend who's stopped on their stone, but
  they're together from then on. Someone who's stopped on another stone at their landmark isn't.
- Of friends who are waiting apart, a walker joins the first in the list who's stranded, or else the
  first in the list. That goes by who was stranded as the second began, and holds even for a walker
  whose own phone is dead.
- Someone whose last bar stops them away from any landmark can be fetched only by a friend who's
  stopped on that very stone.
- Someone who's told to stop in the parade's way answers "I can't stop here!", says where they are,
  and walks on. It still costs the bar, as "Go where?" does, since greying it out would give away
  where they are.
- The avenue is in the parade's way until its tail has passed that row. "OK, stopping." rules out no
  stone by itself, so its dots may include the avenue.
- Between messages, the bright dots allow a walker a stone a second, whatever is in the way.
- The parade hides a landmark when the line of sight crosses the middle of the avenue where it is.
- Of two landmarks that are equally near, people pick the one toward the cathedral, and then the one
  toward the opera.
- When there's nobody left to text, the clock rushes to the countdown. Leaving the tab pauses it.
- The nights are meant to be hard. Their bars and times are as the owner wants them.
- The odds' labels may cover dots and marks while they're up. Dots and marks on the YOU sign are
  small, so that it can be read.
- Friends who have found you pool nothing, and don't text when a dead phone turns up beside them.
- A screen reader hears "Mia, waiting at one place" for a single mark, and nothing for no marks.
- At the title and after midnight, a small window may have to scroll the panel.

## Limits

- A "found you!" notice lasts three seconds, and in a small window it can cover landmarks or the
  hint.
- Someone who was stopped by a companion's reply, and has moved since they last wrote, has odds only
  in "Where's everyone?".
- Marks can lie under the parade, and they count toward the odds.
- A pause starts the current second again.
- In a small sideways window, a tap on the menu just after midnight can land on "New square".
- "Could fetch" also names a dead phone whose company can be texted. If someone else is stranded at
  that landmark, reaching that phone's owner takes a second send.

## The code

site/src/rules/ has the game and its claims, and no vars or views. Begin with friend.stet and
game.stet. site/src/play.stet and replay.stet hold the page's state, and site/src/views/ draws it.

    stet prove --thorough
    stet test --thorough --scripts    # needs Chromium, and Python 3 for the scripts in test/

The page uses Stet's look, icons, avatar, tabs, menus, dialog, toasts, tooltips, shortcuts and
extra/zoomable. It leaves out extra/data_table, which might have held the results, because each
friend's result is one line on the tab that opens their messages.
