// After midnight, the player can go back through the night with everyone in view.
import ./play

pub const pace = 80ms

var rewound_to: Size? = none

// The second that the picture shows.
pub live second: Size = if play.game.is_over() {
  @rewound_to else play.game.second
} else {
  play.game.second
}

// Whether it shows the moment when the selected message was sent.
pub live is_at_message = @second == play.friend.phone.messages[play.message_index].second

pub fn go_to(moment: Size) {
  run_through.stop()
  @rewound_to = moment
}

// Skips the seconds in which nobody moves.
pub action run_through() {
  restart if running

  for moment in 0..play.game.midnight {
    if play.game.friends.any(one => one.trail[moment] != one.trail[moment + 1]) {
      @rewound_to = moment
      await sleep(pace)
    }
  }

  @rewound_to = none
}

task forget_the_last_night {
  run while not play.game.is_over()

  run_through.stop()
  @rewound_to = none
}
