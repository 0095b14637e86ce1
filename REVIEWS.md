# Reviews

## 2027-01-08, after the stop was added

Two bugs were seen in the page. Both take a stop, and both are rare.

### 1. Someone who's sent to fetch a dead phone reaches its landmark, and leaves its owner there

**Input.** Open `/?square=37`, and choose "Everyone came".

1. At 11:55:20 send Mia to the statue.
2. At 11:55:22 send Priya to the statue, and ask her about a statue three times.
3. At 11:55:28 stop Priya, by a statue, with her last bar. She says "OK, stopping. I'm at a statue."
   The hint says "If Priya stops at a landmark, send someone else there, and they'll go on
   together." She's on (8, 19) and Mia is on (9, 18), both at the statue on (10, 19).
4. Choose Zoe, press E and point at a statue. The hint ends "Zoe could fetch Priya." Send Zoe to the
   statue, and she picks that one.
5. At 11:55:43 send Zoe to the balloon cart.

**The right answer.** Zoe finds Priya, and Priya goes on with her. Both hints say so, and README.md
and the pause screen say that "friends who stop at the same landmark stay together". README.md's one
exception is for the friend who's stopped, and Zoe's walk ended in the usual way.

**What it did.** At 11:55:39 Zoe texts "Made it, and I'm with Mia!", with no word of Priya, so it
looks as if Priya is at some other statue. Zoe and Mia go to the balloon cart, and Priya is left
behind with a dead phone. Sending Zoe to the statue a second time does fetch her, for another bar,
but nothing tells the player that.

### 2. A friend can find you before their first message, which then reads as if they're lost

**Input.** Open `/?square=9702`, and choose "Everyone came". At 11:55:00 send Mia to the statue. At
11:55:06 stop her, by a clock, which leaves her on Zoe's stone, and send her to the pretzel stand.
At 11:55:07 send her to the fountain. Both get there at 11:55:15. A search found ways to do this in
more than a dozen other squares, which weren't tried in the page.

**The right answer.** Zoe's tab says "With you" once she's been found, and a message with dots at
your fountain says that she has found you. README.md and a comment in honesty.tests both took it
that the page can't bring anyone home before they've written.

**What it did.** At 11:55:15 the score is "2 of 6 with you", but Zoe's tab says "No word yet". At
11:55:16 she texts "Wait, which fountain?? I can see a fountain and a balloon cart.", with all six
of its bright dots at your fountain. She never says that she has found you.

### For the owner to decide

These follow README.md, and could still hurt a player. All but the first are in square 1, on the
usual crowd.

- **A stop at a friend's landmark doesn't join them.** After step 3 of bug 1, Mia and Priya are on
  touching stones at one statue, and aren't together. README.md has this among its decisions, but
  the pause screen says in bold, just under the stop, that friends who stop at the same landmark
  stay together.
- **A stop on the avenue costs a bar and stops nobody,** though the ticket says that even the last
  bar is obeyed. Send Mia to the clock at 11:56:00 and the fir tree at 11:56:12, and stop her at
  11:56:18. She says "I can't stop here!", 22 seconds before the parade enters the square, and walks
  on. This is README.md's open question.
- **A last-bar stop in the open all but strands that friend, without warning.** After the ticket's
  case 5, Jonas will never move again, but the hint says "If Jonas stops at a landmark, send someone
  else there".
- **A stop's marks can be in the parade.** Send Mia as above, but stop her by a clock at 11:56:17.
  At 11:56:59 she has solid marks on (23, 5) and (24, 17), under the marchers, where nobody can be
  waiting. They count toward the odds.
- **A stopped companion has no odds in the usual view.** After the stop in the ticket's case 4,
  choose Priya. Her tab says "Waiting", but the hint says only "Priya has moved since sending this."
  Her odds show once you press E.

### What was tried, and held

- 600 random nights of six friends, with many stops at landmarks. Nothing panicked, nobody stayed in
  the parade, and no friends who had met were parted.
- In 40 squares, a walk from every stone to every kind in sight, before, during and after the
  parade. Each got to the stone that it was making for.
- The built site in Chromium: three whole nights of random replies, keys and pauses, each followed
  by Replay and "Same again". No choice cost more than one bar, and the verdicts' counts were right.
- The menu of all 28 landmarks in 14 windows, and the menu on a zoomed map. Its choices stayed in
  the window. Near the bottom of a wide window, the stop overlaps the top of the landmark by 7
  pixels, but a double click there sends nothing. YOU can be read in the ticket's three windows.
- Odd square numbers in the link, best results after a reload, and a saved record that's cut short.
- A shortcut that was made to send a reply, in a scratch copy. The compiler refused it.

Sound, screen readers and other browsers weren't tried.
