// The keyboard's shortcuts.
import browser
import widgets/shortcuts { Command, Listener }
import ./play
import ./sound
import ./views/landmarks

pub type Shortcut = choose(index: Size) | everyone | hurry | pause | mute

pub live commands = list_commands()
var listener = Listener()

fn list_commands() -> List<Command<Shortcut>> {
  var all: List<Command<Shortcut>> = [
    Command { id: :everyone, label: "Where's everyone?", keys: "e" },
    Command { id: :hurry, label: "Hurry the clock", keys: "h" },
    Command { id: :pause, label: "Pause", keys: "p" },
    Command { id: :mute, label: "Sound on or off", keys: "m" },
  ]
  for index, one in play.game.friends {
    all.push(Command { id: :choose(index), label: "Read {one.person.title}", keys: "{index + 1}" })
  }

  all
}

pub fn press(event: KeyEvent) {
  if play.is_at_title { return }
  shortcut = @listener.press(event, @commands) else return
  if not event.repeat { carry_out(shortcut) }
}

// A menu keeps every letter and digit to itself, so its shortcuts are taken on their way to it.
pub fn intercept(raw: KeyboardEvent) {
  event = KeyEvent {
    key: raw.key,
    code: raw.code,
    shift: raw.shift_key,
    ctrl: raw.ctrl_key,
    alt: raw.alt_key,
    meta: raw.meta_key,
    time_stamp: raw.time_stamp,
  }

  shortcut = @listener.press(event, @commands) else return
  raw.prevent_default()
  raw.stop_propagation()
  if not raw.repeat { carry_out(shortcut) }
}

fn carry_out(shortcut: Shortcut) {
  match shortcut {
    :choose(index) => if play.has_written(index) {
      landmarks.close_menu()
      play.choose(index)
    }
    :everyone => play.toggle_everyone()
    :hurry => play.toggle_hurry()
    :pause => if play.is_paused { play.resume() } else { play.pause() }
    :mute => sound.toggle()
  }
}
