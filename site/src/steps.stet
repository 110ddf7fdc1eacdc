// The steps that Undo and Redo go through. All that's typed in a field is one step.
import extra/undo
import ./blueprint { Blueprint }
import ./house { Tune }

// What Undo goes back to. Only the draft's has a blueprint.
pub data Version { blueprint: Blueprint? = none, tune: Tune }

pub type Direction = back | forward

// How things stood before the first key, and whether the keys have made a step since.
data Typing { before: Version, is_step: Bool }

// Typing joins the history only when it's finished, so keys that are taken back cost no Redo.
pub type Steps { history: undo.History<Version>, typing: Typing? = none }

pub fn Steps.new() -> Steps { Steps { history: undo.History<Version>.new() } }

pub fn Steps.is_typing(self) -> Bool { @typing is not none }

fn Steps.has_typed_step(self) -> Bool { @typing?.is_step == true }

pub fn Steps.can_go(self, direction: Direction) -> Bool {
  match direction {
    :back => @has_typed_step() or @history.can_undo()
    :forward => not @has_typed_step() and @history.can_redo()
  }
}

// Notes a change from this version. A typed one joins the keys before it, and any other ends them.
pub fn Steps.record(edit self, take before: Version, is_typed: Bool = false) {
  if is_typed {
    @typing = Typing { before: @typing?.before else before, is_step: true }
  } else {
    @finish_typing()
    @history.record(before)
  }
}

// Returns the version from before the first key. The typing goes on from there.
pub fn Steps.take_back_keys(edit self, take present: Version) -> Version {
  before = copy (@typing?.before else present)
  @typing = Typing { before, is_step: false }
  before
}

pub fn Steps.finish_typing(edit self) {
  if @typing.take() is some(typed) and typed.is_step { @history.record(typed.before) }
}

// Returns the nearest version that way which differs from the present one. A step may change
// nothing, as when a name ends as it began.
pub fn Steps.go(edit self, direction: Direction, present: Version) -> Version? {
  if not @can_go(direction) { return none }
  if @has_typed_step() { @finish_typing() }
  var version = present
  while version == present {
    has_moved = match direction {
      :back => @history.undo(edit version)
      :forward => @history.redo(edit version)
    }

    if not has_moved { return none }
  }

  @finish_typing()
  version
}
