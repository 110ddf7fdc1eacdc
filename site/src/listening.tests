// A speaker for the page tests, which read back what it was asked to play.
import ./score { Note }
import ./speaker { Speaker }

pub data Ear {}

pub Ear is Speaker {
  fn wake(self) {}
  fn prepare(self, _notes: [Note]) {}
  fn play(self, _notes: [Note], _due: F64) {}
  fn say(self, _words: Str) {}
  fn hush(self) {}
}

pub fn last_notes() -> List<Note> {
  (Speaker.play.calls.last() else panic("nothing has been played")).args.notes
}
