// The conversation with the chosen friend.
import ../play
import ../replay
import ../rules/phone { Message }
import ../rules/wording

pub view Thread() {
  sender = play.friend

  <div class="thread" role="log" aria-label="Messages" key={play.chosen} follow={sender.phone.bars}>
    for index, message in sender.phone.messages key index {
      if message.occasion is :answer(reply) { <p class="sent">{wording.of_reply(reply)}</p> }
      <Bubble message={message} index={index}/>
    }
    if sender.is_home() {
      <p class="ending">"{sender.person.title} is with you."</p>
    } else if sender.phone.is_dead() {
      <p class="ending dead">"{sender.person.title}'s phone has died."</p>
    }
  </div>
}

view Bubble(message: Message, index: Size) {
  <button
    class="plain received"
    aria-pressed={index == play.message_index}
    on.click={
      play.select_message(index)
      if play.game.is_over() { replay.go_to(message.second) }
    }
  >
    <span>
      "{wording.opening(message, play.friend.person)} "
      <strong>{wording.of_clues(message.clues)}</strong>
    </span>
    <time>{wording.clock_time(play.game.midnight - message.second)}</time>
  </button>
}
