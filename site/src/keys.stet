// The keyboard's shortcuts.
import widgets/shortcuts { Command }
import ./desk
import ./service

pub type Shortcut = ride | rehearse | blink | undo | redo

pub const commands: List<Command<Shortcut>> = [
  Command { id: :ride, label: "Carry me in, or put me down", keys: "c" },
  Command { id: :rehearse, label: "Rehearse, or stop", keys: "r" },
  Command { id: :blink, label: "Open or shut one eye", keys: "e" },
  Command { id: :undo, label: "Undo", keys: "mod+z" },
  Command { id: :redo, label: "Redo", keys: "mod+shift+z" },
]

var listener = shortcuts.Listener()

// These belong to the browser, as Alt+Left does.
pub fn is_chord(event: KeyEvent) -> Bool { event.alt or event.ctrl or event.meta }

pub fn press(event: KeyEvent) {
  // A key that's held down would make the eye flutter.
  if event.repeat { return }
  match (@listener.press(event, commands) else return) {
    :ride => service.toggle_ride()
    :rehearse => service.toggle_rehearsal()
    :blink => service.blink()
    :undo => desk.step(:back)
    :redo => desk.step(:forward)
  }
}
