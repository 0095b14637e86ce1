// The game that's being played, and which message the player is looking at.
import router
import ./records { Score }
import ./rules/draft { Draft }
import ./rules/night { Night }
import ./rules/phone { Reply }
import ./rules/shade
import ./rules/square { Kind }

pub const countdown_seconds = 5

// Squares are numbered, so that one can be shared as /?square=1234.
const square_count = 9999
type SquareNumber = Int where 1 <= it <= square_count

type Stage = title | playing | paused

var stage = Stage.title
pub var square_number = linked_square() else any_square()
pub var level = Night.quiet
pub var game = @level.new_game(@square_number)
pub var is_hurrying = false
var next_reply = Draft()

// The friend whose messages are open.
pub var chosen: Size = 0

// The newest message is the selected one, unless the player has gone back to another.
var older_message: Size? = none

// The switch that shows everyone's marks in place of the selected message's area.
var wants_everyone = false

// How many messages each friend had sent when the player last left them.
var read_counts = Map<Size, Size>()

pub live is_at_title = @stage == :title
pub live is_paused = @stage == :paused
pub live is_running = @stage == :playing and not @game.is_over()
pub live is_showing_everyone = @wants_everyone and not @game.is_over()

pub live friend = @game.friends[@chosen]
pub live message_index: Size = @older_message else (@friend.phone.messages.size - 1)
pub live area = shade.of_message(@friend, @message_index)
pub live seconds_left = @game.midnight - @game.second

// The stones that the odds go by.
pub live places = if @is_showing_everyone { @friend.marks.stones } else { @area.bright_dots }

// Whether a reply would reach the chosen friend on one of those.
pub live are_places_current = not @game.is_over()
  and @friend.can_be_reached()
  and if @is_showing_everyone {
    @friend.goal is none
  } else {
    @friend.has_stayed_since(@message_index)
  }

// How long a second of the game takes. With nothing left to do, it rushes to the countdown.
pub live pace = if @game.is_settled() {
  if @seconds_left > countdown_seconds { 30ms } else { 1s }
} else if @is_hurrying {
  250ms
} else {
  1s
}

fn linked_square() -> SquareNumber? { SquareNumber.of(try (try router.query("square")).to_int()) }
fn any_square() -> SquareNumber { 1 + Random.below(square_count) }

fn set_up(chosen_night: Night) {
  @level = chosen_night
  @game = chosen_night.new_game(@square_number)
  @is_hurrying = false
  @wants_everyone = false
  @chosen = 0
  @older_message = none
  @read_counts = Map()
}

pub fn start(chosen_night: Night) {
  set_up(chosen_night)
  @stage = :playing
}

// Behind the title is the first second of a quiet night.
pub fn go_to_new_square() {
  @square_number = any_square()
  router.replace("?square={@square_number}")
  set_up(:quiet)
  @stage = :title
}

pub fn pause() {
  if @is_running { @stage = :paused }
}

pub fn resume() { @stage = :playing }
pub fn toggle_hurry() { @is_hurrying = not @is_hurrying }
pub fn toggle_everyone() { @wants_everyone = not @wants_everyone }

pub fn has_written(index: Size) -> Bool { not @game.friends[index].phone.messages.is_empty() }

pub fn choose(index: Size) {
  if not has_written(index) { return }
  @read_counts[@chosen] = @friend.phone.messages.size
  @chosen = index
  @older_message = none
}

pub fn select_message(index: Size) {
  @wants_everyone = false
  @older_message = if index + 1 < @friend.phone.messages.size { index } else { none }
}

pub fn unread_count(index: Size) -> Int {
  if index == @chosen or @game.is_over() { return 0 }
  @game.friends[index].phone.messages.size - (@read_counts.get(index) else 0)
}

pub fn begin_reply(kind: Kind) { @next_reply.begin(kind, @chosen) }

pub fn reply(words: Reply) {
  if @is_running and @next_reply.send(words, @chosen, edit @game) { @older_message = none }
}

task keep_time {
  run while @is_running

  loop {
    await sleep(@pace)
    @game.tick()
    if @game.is_over() and @game.found_count() > 0 {
      records.offer(@level, Score { found: @game.found_count(), replies: @game.reply_count() })
    }
  }
}

task pause_when_hidden {
  loop {
    await Window.wait_for(["visibilitychange"])
    if not Window.is_visible() { pause() }
  }
}
