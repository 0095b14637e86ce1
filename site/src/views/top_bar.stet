// The title, the time and the score.
import ../play
import ../rules/wording

pub view TopBar() {
  <header>
    <h1>"Meet Me by the Fountain"</h1>
    <p class="time" role="timer" class.late={0 < play.seconds_left <= 30}>
      {wording.clock_time(play.seconds_left)}
    </p>
    <div class="tools">
      <p class="score">"{play.game.found_count()} of {play.game.friends.size} with you"</p>
    </div>
  </header>
}
