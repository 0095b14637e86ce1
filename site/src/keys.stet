// The keyboard's shortcuts.
import widgets/shortcuts { Command, Listener }
import ./play
import ./sound

pub type Shortcut = choose(index: Size) | hurry | pause | mute

pub live commands = list_commands()
var listener = Listener()

fn list_commands() -> List<Command<Shortcut>> {
  var all: List<Command<Shortcut>> = [
    Command { id: :hurry, label: "Hurry the clock", keys: "h" },
    Command { id: :pause, label: "Pause", keys: "p" },
    Command { id: :mute, label: "Sound on or off", keys: "m" },
  ]
  for index, one in play.game.friends {
    all.push(Command { id: :choose(index), label: "Read {one.person.title}", keys: "{index + 1}" })
  }

  all
}

pub fn press(event: KeyEvent) {
  if play.is_at_title { return }
  shortcut = @listener.press(event, @commands) else return
  if event.repeat { return }
  match shortcut {
    :choose(index) => play.choose(index)
    :hurry => play.toggle_hurry()
    :pause => if play.is_paused { play.resume() } else { play.pause() }
    :mute => sound.toggle()
  }
}
