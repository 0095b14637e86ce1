# Meet Me by the Fountain

That's what you told everyone, and it turns out that the square has four. It's minutes to midnight
on New Year's Eve, your friends are lost in the crowd, and all you have is their texts: "I can see a
clock and a pretzel stand."

This is a game in a web page, made of HTML and SVG and written in Stet. Stet's pages are
experimental, and this one has only been tried in Chromium.

    stet run --watch    # serves the page, and prints its address
    stet release        # writes the site to site/dist

## How to play

- **Select a message** to shade everywhere that it could have come from. The bright dots are the
  places that also fit the conversation before it.
- **Tap a landmark** to ask about it, or to send your friend toward it. They pick the nearest one
  that they can see, whichever you tapped. Each landmark of that kind shows the share of the bright
  dots from which it would be picked.
- **Lead everyone to your fountain** before midnight. Each reply costs its reader a bar of battery,
  anyone who's ignored wanders off, and the parade blocks the way, and the view of all but clocks.
- Friends who stop at the same landmark stay together, so one can fetch another whose phone is dead.
- At midnight you see everyone and their paths. Replay the night, or tap a message to see where it
  really came from.

The keys 1 to 6 choose a friend, H hurries the clock, M mutes, and P pauses and shows the rules.
There are 9,999 squares, and a link such as `/?square=1` opens one. Your best results are kept in
the browser.

## The rules that it keeps

These are proved, for any square and any replies:

- Each clue in each message is true of where its sender stood when it was sent.
- The area to shade is just the places where those clues would be true. It includes the sender's
  real position, and so do the bright dots.
- Someone who's sent to a kind of landmark picks the nearest one that they can see, and so does
  anyone with them. Unless they're sent elsewhere, they keep that goal until they're at it or have
  found you. If they can't see any, their goal doesn't change.
- A reply costs its reader exactly one bar, and costs nobody else. Time alone costs none. A reply
  is refused, and changes nothing, just when that phone is dead, that friend has been found, or it's
  midnight.
- Nobody moves more than one stone a second, and no passing second loses a friend who's been found.
- The function that picks each step never walks anyone into the parade, or across the avenue while
  the parade fills it.

A proof says nothing about a call that panics. These are only tested:

- What "can see", "at", "quite close" and the directions mean, since the code and the claims share
  those definitions, and how a clue is put into words. One test checks the sentences of random games
  against separate geometry, along with who a friend says is with them.
- That a walk gets to its landmark, and that friends who have met stay together.
- That a square can be won by a player who knows where everyone is. That's tried on a sample of
  squares. A real player has to guess, and can be unlucky.
- All that the page draws and handles, including the shading, the odds, the batteries and the paths.

Nothing checks how the sounds sound.

## Where the brief was silent

- The batteries are the friends', and only replies drain them. The reply that takes the last bar is
  still answered and obeyed, and after that the phone is silent.
- Friends are reunited at your fountain. Someone who passes within two steps of it is found, even on
  the way to somewhere else.
- Of two landmarks that are equally near, people pick the one toward the cathedral, and then the one
  toward the opera.
- When there's nobody left to text, the clock rushes to the countdown. Leaving the tab pauses it.

## The code

site/src/rules/ has the game and its claims, and no vars or views. Begin with friend.stet and
game.stet. site/src/play.stet and replay.stet hold the page's state, and site/src/views/ draws it.

    stet prove --thorough
    stet test --thorough --scripts    # the page tests need Chromium

The page uses Stet's look, icons, avatar, tabs, menus, dialog, toasts, tooltips, shortcuts and
extra/zoomable. It leaves out extra/data_table, which might have held the results, because each
friend's result is one line on the tab that opens their messages.
