# Reviews

## 2027-01-08, after the stop was added

Two bugs were seen in the page. Both take a stop, and both are rare.

### 1. Someone who's sent to fetch a dead phone reaches its landmark, and leaves its owner there

**Input.** Open `/?square=37`, and choose "Everyone came".

1. At 11:55:20 send Mia to the statue.
2. At 11:55:22 send Priya to the statue, and ask her about a statue three times.
3. At 11:55:28 stop Priya, by a statue, with her last bar. She says "OK, stopping. I'm at a statue."
   The hint says "If Priya stops at a landmark, send someone else there, and they'll go on
   together." She's on (8, 19) and Mia is on (9, 18), both at the statue on (10, 19).
4. Choose Zoe, press E and point at a statue. The hint ends "Zoe could fetch Priya." Send Zoe to the
   statue, and she picks that one.
5. At 11:55:43 send Zoe to the balloon cart.

**The right answer.** Zoe finds Priya, and Priya goes on with her. Both hints say so, and README.md
and the pause screen say that "friends who stop at the same landmark stay together". README.md's one
exception is for the friend who's stopped, and Zoe's walk ended in the usual way.

**What it did.** At 11:55:39 Zoe texts "Made it, and I'm with Mia!", with no word of Priya, so it
looks as if Priya is at some other statue. Zoe and Mia go to the balloon cart, and Priya is left
behind with a dead phone. Sending Zoe to the statue a second time does fetch her, for another bar,
but nothing tells the player that.

### 2. A friend can find you before their first message, which then reads as if they're lost

**Input.** Open `/?square=9702`, and choose "Everyone came". At 11:55:00 send Mia to the statue. At
11:55:06 stop her, by a clock, which leaves her on Zoe's stone, and send her to the pretzel stand.
At 11:55:07 send her to the fountain. Both get there at 11:55:15. A search found ways to do this in
more than a dozen other squares, which weren't tried in the page.

**The right answer.** Zoe's tab says "With you" once she's been found, and a message with dots at
your fountain says that she has found you. README.md and a comment in honesty.tests both took it
that the page can't bring anyone home before they've written.

**What it did.** At 11:55:15 the score is "2 of 6 with you", but Zoe's tab says "No word yet". At
11:55:16 she texts "Wait, which fountain?? I can see a fountain and a balloon cart.", with all six
of its bright dots at your fountain. She never says that she has found you.

### For the owner to decide

These follow README.md, and could still hurt a player. All but the first are in square 1, on the
usual crowd.

- **A stop at a friend's landmark doesn't join them.** After step 3 of bug 1, Mia and Priya are on
  touching stones at one statue, and aren't together. README.md has this among its decisions, but
  the pause screen says in bold, just under the stop, that friends who stop at the same landmark
  stay together.
- **A stop on the avenue costs a bar and stops nobody,** though the ticket says that even the last
  bar is obeyed. Send Mia to the clock at 11:56:00 and the fir tree at 11:56:12, and stop her at
  11:56:18. She says "I can't stop here!", 22 seconds before the parade enters the square, and walks
  on. This is README.md's open question.
- **A last-bar stop in the open all but strands that friend, without warning.** After the ticket's
  case 5, Jonas will never move again, but the hint says "If Jonas stops at a landmark, send someone
  else there".
- **A stop's marks can be in the parade.** Send Mia as above, but stop her by a clock at 11:56:17.
  At 11:56:59 she has solid marks on (23, 5) and (24, 17), under the marchers, where nobody can be
  waiting. They count toward the odds.
- **A stopped companion has no odds in the usual view.** After the stop in the ticket's case 4,
  choose Priya. Her tab says "Waiting", but the hint says only "Priya has moved since sending this."
  Her odds show once you press E.

### What was tried, and held

- 600 random nights of six friends, with many stops at landmarks. Nothing panicked, nobody stayed in
  the parade, and no friends who had met were parted.
- In 40 squares, a walk from every stone to every kind in sight, before, during and after the
  parade. Each got to the stone that it was making for.
- The built site in Chromium: three whole nights of random replies, keys and pauses, each followed
  by Replay and "Same again". No choice cost more than one bar, and the verdicts' counts were right.
- The menu of all 28 landmarks in 14 windows, and the menu on a zoomed map. Its choices stayed in
  the window. Near the bottom of a wide window, the stop overlaps the top of the landmark by 7
  pixels, but a double click there sends nothing. YOU can be read in the ticket's three windows.
- Odd square numbers in the link, best results after a reload, and a saved record that's cut short.
- A shortcut that was made to send a reply, in a scratch copy. The compiler refused it.

Sound, screen readers and other browsers weren't tried.

## 2027-01-08, a second look at the same code

This one looked where the first didn't: touch, browser settings, sound, two tabs, what follows
midnight, and nights without a stop. It found one small bug, in what's drawn, and no new one in the
rules. Bugs 1 and 2 are still open.

### 3. In a high-contrast theme, full batteries are drawn empty

**Input.** Turn on forced colors, as Windows' contrast themes do. This was seen with Chromium's
emulation of them, both dark and light. Open `/?square=1`, choose "The usual crowd", and wait until
11:56:12 without replying.

**The right answer.** All four batteries show six bars. SPEC.md says that a reply costs a bar, and
README.md that only replies drain them.

**What it did.** Only the chosen friend's battery shows its bars. Jonas's, Priya's and Otto's are
empty outlines, as if their phones were dead, so you have to choose each friend to see what they
have left.

### For the owner to decide

All are in square 1.

- **After midnight, a sender with company can be drawn outside the shading.** On "Everyone came", do
  nothing until 11:59:00, and then send Mia to the clock. After midnight, tap her "Made it" of
  11:59:08 to "see where it really came from". She sent it from (19, 7), but is drawn on (18, 7),
  which isn't shaded, and Priya is drawn on her dot. Friends on one stone are put side by side on
  purpose, but it makes a true message look false.
- **"Found you!" covers the map for three seconds, while the clock runs.** Play as above in a window
  of 844 by 390, and send Mia on to the fountain at 11:59:15. At 11:59:23 three notices cover 8 of
  the 28 landmarks, and a tap there opens no menu. At 1366 by 650 they cover two, and on an upright
  phone even one notice hides the hint. style.css says that they hide no landmarks.
- **A reply that's a moment too late can throw away the ending.** At 640 by 360, tap a clock at
  11:59:59, and tap the words "Can you see a clock?" just after midnight. "New square" has taken
  their place, so the fireworks, the paths and the square's number are gone, with no way back. It
  didn't happen in three other phone windows.
- **The zoom outlasts the night.** Pinch in on a phone, and midnight reveals only that part of the
  square. "New square" opens at the same zoom, so "Mia is somewhere in the pink" can have next to no
  pink in view. A phone has no button to show it all.
- **Pausing holds the clock back.** Each pause starts the current second again. With P pressed twice
  every 0.7 seconds, the clock moved one second in eleven, with the map in view for most of them.

### What was tried, and held

- The ticket's "A night without a stop plays just as it does today". In 150 random nights, the
  positions, bars, messages, dots and marks matched those of the commit before the ticket.
- In 150 squares, a walk from every stone that could pick a landmark to each stone where a friend
  could be waiting at it, with no parade. Each got there within 30 seconds.
- Setting up "Everyone came" in all 9,999 squares. The costliest, 4743, starts in 0.3 seconds in
  Chromium. A hurried night with the processor slowed six times took 78 seconds in place of 75.
- Emulated touch: a double tap on a landmark, a pinch and a drag that begin on one, and turning the
  phone with the menu open. None sent a reply. In random play in three small windows, the selected
  message stayed in view.
- Two tabs that finish a night, the worse one last. The better result is kept. With storage refused
  or full, a night can still be won.
- Really hiding the tab, and leaving the page and coming back. Both pause the night.
- Which notes are played, though not how they sound. Muting and "Same again" stop the tune, and
  muting reaches the other tab.
- Caps Lock, Space in the menu, and double clicks on Pause and "Give up".
- Default fonts of 20 and 24 pixels. The map and the menu fit, though at 24 the top bar's four
  buttons run together on a phone.
- Chromium's accessibility tree, in which the buttons, tabs and batteries have names.

A real phone, a real screen reader and other browsers weren't tried.
