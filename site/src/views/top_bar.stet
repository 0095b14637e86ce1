// The title, the time and the score.
import icons { Icon }
import ../play
import ../replay
import ../rules/wording
import ../sound
import ./procession

pub view TopBar() {
  <header>
    <h1>"Meet Me by the Fountain"</h1>
    <p class="time" role="timer" class.late={0 < play.seconds_left <= 30}>
      {wording.clock_time(play.game.midnight - replay.second)}
    </p>
    <Tools/>
  </header>
}

view Tools() {
  <div class="tools">
    if not play.game.is_over()
        and procession.news(play.game.square.parade, play.game.second) is some(news) {
      <p class="parade-news"><Icon name={icons.drum}/>{news}</p>
    }
    <p class="score">"{play.game.found_count()} of {play.game.friends.size} with you"</p>
    if not play.game.is_over() {
      <button
        class="icon ghost"
        aria-label="Where's everyone?"
        data-tip="Where's everyone?"
        aria-pressed={play.is_showing_everyone}
        on.click={play.toggle_everyone()}
      >
        <Icon name={icons.users}/>
      </button>
    }
    <button
      class="icon ghost"
      aria-label={if sound.is_on { "Mute" } else { "Unmute" }}
      data-tip="Sound"
      on.click={sound.toggle()}
    >
      <Icon name={if sound.is_on { icons.volume_2 } else { icons.volume_x }}/>
    </button>
    if not play.game.is_over() {
      <button
        class="icon ghost"
        aria-label="Hurry"
        data-tip="Hurry the clock"
        aria-pressed={play.is_hurrying}
        on.click={play.toggle_hurry()}
      >
        <Icon name={icons.fast_forward}/>
      </button>
      <button
        class="icon ghost"
        aria-label="Pause"
        data-tip="Pause, and how to play"
        on.click={play.pause()}
      >
        <Icon name={icons.pause}/>
      </button>
    }
  </div>
}
