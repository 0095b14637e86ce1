// The first screen, which explains the game by the message that's shaded beside it.
import icons { Icon }
import ../play
import ../records
import ../rules/night { Night }
import ../rules/wording

pub view Title() {
  sender = play.friend

  <div class="title">
    <p class="date">"New Year's Eve, minutes to midnight"</p>
    <h1>"Meet Me by the Fountain"</h1>
    <p>"That's what you told everyone. It turns out that the square has four."</p>
    <p class="sample" style.background-color={sender.person.color}>
      <small>{sender.person.title}</small>
      {wording.of_message(sender.phone.messages[0], sender.person)}
    </p>
    <p>
      "{sender.person.title} is somewhere in the pink. "
      <b>"Tap a landmark"</b>
      " to ask about it, or to send her toward it. She'll pick "
      <b>"the nearest one she can see"</b>
      ", and each reply costs her a bar of battery. Lead everyone to your fountain by midnight."
    </p>
    <div class="nights">
      for choice in Night.all { <NightButton choice={choice}/> }
    </div>
    <p class="which">
      "Square no. {play.square_number} · "
      <button class="link" on.click={play.go_to_new_square()}>"Try another"</button>
    </p>
  </div>
}

view NightButton(choice: Night) {
  <button class="night" class.primary={choice == :quiet} on.click={play.start(choice)}>
    <span>
      <b>{choice.title}</b>
      <small>"{choice.friends} friends, {choice.minutes} minutes"</small>
    </span>
    if records.best_on(choice) is some(best) {
      <small class="best">
        "Best: {best.found} found in {best.replies.with_noun("reply", "replies")}"
      </small>
    }
    <Icon name={icons.play}/>
  </button>
}
