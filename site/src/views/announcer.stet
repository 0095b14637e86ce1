// Tells the player what has just happened, since they may be reading someone else's messages.
import widgets/toasts { ToastList }
import ../play
import ../rules/person { Person }
import ../sound

pub view Announcer() {
  task play_at_midnight {
    run while play.game.is_over()

    await sound.ring_in_the_year()
  }

  if not play.is_at_title {
    for one in play.game.friends key one.person {
      <Listener to={one.person} message_count={one.phone.messages.size} is_home={one.is_home()}/>
    }
  }
  <ToastList/>
}

view Listener(to: Person, message_count: Size, is_home: Bool) {
  task hear_messages {
    run while message_count > 0 and not is_home
    restart on message_count

    sound.ping(to)
  }

  task hear_reunion {
    run while is_home

    sound.fanfare()
    toasts.show("{to.title} found you!", kind: :success, duration: 3s)
  }
}
