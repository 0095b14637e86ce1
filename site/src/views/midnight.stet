// How the night ended, and the controls for going back through it.
import browser
import icons { Icon }
import widgets/toasts
import ../play
import ../replay
import ../rules/game { Game }
import ../rules/wording

pub view Verdict() {
  <section class="verdict">
    <h2 tabindex="-1" autofocus>"Happy New Year!"</h2>
    <p>{summary(play.game)}</p>
    <div class="row">
      <button class="primary" on.click={play.go_to_new_square()}>"New square"</button>
      <button on.click={play.start(play.level)}>"Same again"</button>
      <button on.click={copy_link()}>"Copy link"</button>
    </div>
  </section>
}

action copy_link() {
  skip if running

  link = "{window.location.origin}{window.location.pathname}?square={play.square_number}"
  if await Clipboard.write(link) {
    toasts.show("Copied a link to this square.")
  } else {
    toasts.show("This square is at {link}", duration: 0s)
  }
}

fn summary(ended: Game) -> Text {
  lost = ended.friends.filter(one => not one.is_home()).map(one => one.person)
  replies = ended.reply_count().with_noun("reply", "replies")
  if lost.is_empty() { return "Everyone made it to your fountain, in {replies}." }
  if ended.found_count() == 0 { return "After {replies}, you had the fountain to yourself." }
  "After {replies}, {wording.names(lost)} watched the fireworks from somewhere else."
}

pub view Rewind() {
  time = wording.clock_time(play.game.midnight - replay.second)

  <section class="rewind">
    <p>"Tap any message to see where it really came from."</p>
    <button on.click={replay.run_through()}><Icon name={icons.rotate_ccw}/>"Replay"</button>
    <input
      type="range"
      aria-label="Time"
      aria-valuetext={time}
      min="0"
      max={play.game.midnight}
      value={replay.second}
      on.input={replay.go_to(value)}
    />
  </section>
}
