// The game that's being played, and which message the player is looking at.
import router
import ./rules/night { Night }
import ./rules/phone { Reply }
import ./rules/shade

// Squares are numbered, so that one can be shared as /?square=1234.
const square_count = 9999
type SquareNumber = Int where 1 <= it <= square_count

pub var square_number = linked_square() else any_square()
pub var game = Night.busy.new_game(@square_number)

// The friend whose messages are open.
pub var chosen: Size = 0

// The newest message is the selected one, unless the player has gone back to another.
var older_message: Size? = none

// How many messages each friend had sent when the player last left them.
var read_counts = Map<Size, Size>()

pub live friend = @game.friends[@chosen]
pub live message_index: Size = @older_message else (@friend.phone.messages.size - 1)
pub live area = shade.of_message(@friend, @message_index)
pub live seconds_left = @game.midnight - @game.second

// Whether a reply would reach the chosen friend in the area that's shaded.
pub live is_area_current = @friend.can_be_reached() and @friend.has_stayed_since(@message_index)

fn linked_square() -> SquareNumber? { SquareNumber.of(try (try router.query("square")).to_int()) }
fn any_square() -> SquareNumber { 1 + Random.below(square_count) }

pub fn choose(index: Size) {
  if @game.friends[index].phone.messages.is_empty() { return }
  @read_counts[@chosen] = @friend.phone.messages.size
  @chosen = index
  @older_message = none
}

pub fn select_message(index: Size) {
  @older_message = if index + 1 < @friend.phone.messages.size { index } else { none }
}

pub fn unread_count(index: Size) -> Int {
  if index == @chosen { return 0 }
  @game.friends[index].phone.messages.size - (@read_counts.get(index) else 0)
}

pub fn reply(words: Reply) {
  if @game.reply(@chosen, words) { @older_message = none }
}

task keep_time {
  run while not @game.is_over()

  loop {
    await sleep(1s)
    @game.tick()
  }
}
