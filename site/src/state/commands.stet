// The keyboard's shortcuts.
import widgets/shortcuts { Command }
import ./playback
import ./shift

pub type Action = play_or_pause | skip | jam_or_free | help

pub const all = [
  Command { id: Action.play_or_pause, label: "Play or pause", keys: "p" },
  Command { id: Action.skip, label: "Skip to the next pass", keys: "n" },
  Command { id: Action.jam_or_free, label: "Jam or free the dish", keys: "j" },
  Command { id: Action.help, label: "Show this guide", keys: "?" },
]

pub var shows_help = false
var listener = shortcuts.Listener()

pub fn show_help(is_shown: Bool) { @shows_help = is_shown }

pub fn press(key: KeyEvent) {
  chosen = @listener.press(key, all) else return

  // A key that is held down would flip a switch to and fro, or skip the whole night.
  if key.repeat { return }
  match chosen {
    :play_or_pause => playback.toggle()
    :skip => playback.skip_to_next_pass()
    :jam_or_free => shift.toggle_jam()
    :help => show_help(true)
  }
}
