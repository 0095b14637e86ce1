// The pause screen, which has the rules in full.
import widgets/dialog { Dialog }
import widgets/shortcuts
import ../keys
import ../play
import ../rules/clue { close_steps }
import ../rules/square { Kind, reach }
import ./figures { Figure }

pub view PauseDialog() {
  // A key press never leaves a dialog, so the page's own handler won't hear it.
  <Dialog class="pause" aria-label="Paused" on.close={play.resume()} on.keydown={keys.press(event)}>
    <header>
      <h2>"Paused"</h2>
      <button on.click={play.go_to_new_square()}>"Give up"</button>
      <button class="primary" autofocus on.click={play.resume()}>"Carry on"</button>
    </header>
    <ul>
      <li>
        <b>"Nobody lies. "</b>
        "The pale shading is everywhere that the selected message could have come from. "
        "The bright dots also fit the conversation before it. "
        "They leave out each landmark's five stones, "
        "and anywhere within {reach} steps of your fountain until that friend has found you."
      </li>
      <li>
        <b>"People pick the nearest one they can see, "</b>
        "whichever of the four you tapped. If you ignore them for long, they wander off."
      </li>
      <li>
        <b>"Each reply costs its reader one bar. "</b>
        "A question tells you which way the landmark is, "
        "and whether it's within {close_steps} steps."
      </li>
      <li>
        <b>"“Stop!” calls off a walk, "</b>
        "and asks a question too. Its reader waits where they are, and so does anyone with them. "
        "On the avenue, they walk on unless the parade has gone by."
      </li>
      <li>
        <b>"Someone who walks to a landmark joins whoever is waiting there. "</b>
        "One reply then moves them all, even those whose phones are dead. "
        "But “Stop!” leaves its reader on their own stone, so friends can be waiting apart. "
        "A walker then joins only one of them, and prefers one who's stranded, "
        "with a dead phone and no company who can be texted. "
        "Send the walker there again to join the others."
      </li>
      <li>
        <b>"“Where's everyone?” marks all who are lost. "</b>
        "Solid marks are where someone could be waiting, and hollow ones where they could stop. "
        "The chosen friend's are the large ones, and a dead phone keeps its last. "
        "Friends who are together pool their clues, if one has a phone that works."
      </li>
      <li><b>"Nobody can cross the parade, "</b>"and only clocks can be seen over it."</li>
    </ul>
    <h3>"How far away each can be seen"</h3>
    <ul class="sights">
      for kind in Kind.all.sorted_by(one => one.sight) {
        <li>
          <svg viewBox="-36 -42 72 72" aria-hidden="true"><Figure kind={kind}/></svg>
          <b>"{kind.sight} steps"</b>
          {kind.noun}
        </li>
      }
    </ul>
    <shortcuts.Sheet class="keys" commands={keys.commands}/>
  </Dialog>
}
