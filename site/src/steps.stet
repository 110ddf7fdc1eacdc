// The steps that Undo and Redo go through. All that's typed in a field is one step.
import extra/undo
import ./blueprint { Blueprint }
import ./house { Tune }

// What Undo goes back to. Only the draft's has a blueprint.
pub data Version { blueprint: Blueprint? = none, tune: Tune }

pub type Direction = back | forward

// How things stood before the first key, and whether the keys have made their step yet.
data Typing { before: Version, history: undo.History<Version>, has_step: Bool = false }

pub type Steps { history: undo.History<Version>, typing: Typing? = none }

pub fn Steps.new() -> Steps { Steps { history: undo.History<Version>.new() } }

pub fn Steps.is_typing(self) -> Bool { @typing is not none }

pub fn Steps.can_go(self, direction: Direction) -> Bool {
  match direction {
    :back => @history.can_undo()
    :forward => @history.can_redo()
  }
}

fn Steps.begin_typing(edit self, present: Version) {
  if @typing is none { @typing = Typing { before: present, history: @history } }
}

pub fn Steps.finish_typing(edit self) { @typing = none }

// Notes a change from this version. A typed one joins the keys before it, and any other ends them.
pub fn Steps.record(edit self, take before: Version, is_typed: Bool = false) {
  if is_typed { @begin_typing(before) } else { @finish_typing() }
  if @typing?.has_step != true { @history.record(before) }
  if edit @typing is some(typed) { typed.has_step = true }
}

// Returns the version from before the first key, with Undo and Redo as they were then. The typing
// goes on from there.
pub fn Steps.take_back_keys(edit self, present: Version) -> Version {
  @begin_typing(present)
  edit typed = @typing else panic("typing has just begun")
  typed.has_step = false
  @history = typed.history
  typed.before
}

// Returns the nearest version that way which differs from the present one. A step may change
// nothing, as when a name ends as it began.
pub fn Steps.go(edit self, direction: Direction, present: Version) -> Version? {
  var version = present
  while version == present {
    has_moved = match direction {
      :back => @history.undo(edit version)
      :forward => @history.redo(edit version)
    }

    if not has_moved { return none }
  }

  @finish_typing()
  version
}
