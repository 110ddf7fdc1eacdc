// What's on the map: where you are, and the tune that's being arranged there.
import extra/undo
import widgets/toasts
import ./blueprint { Blueprint }
import ./draft { Change, Draft }
import ./drags
import ./house { Tune }
import ./journey
import ./line { Loop }
import ./ride
import ./saves
import ./service
import ./wary
import ./whereabouts { Whereabouts }

pub var whereabouts = saves.last_entered().0
pub live venue = @whereabouts.venue()
pub live lodging = @venue?.lodging
pub live level = @whereabouts.level()
pub live title = @whereabouts.title()
pub live house = if wary.is_on { @whereabouts.house().wary() } else { @whereabouts.house() }

pub live is_drafting = @whereabouts is :draft(_)
pub live is_free = @venue?.is_free == true
pub live is_puzzle = @whereabouts.puzzle() is not none
pub live is_borrowed = @whereabouts is :borrowed(_)

pub var settled = saves.last_entered().1

// What Undo goes back to.
pub data Version { blueprint: Blueprint? = none, tune: Tune }

pub var history = undo.History<Version>.new()

// Whether the latest step in the history is a name that's still being typed.
var is_typing = false

// While a value is being typed in a list, this is how things stood before its first key.
var before_keys: (Version, undo.History<Version>)? = none
pub live is_typing_choice = @before_keys is not none

pub live tune = drags.stretched(@settled, drags.lengths)
pub live beats = journey.beats(@house, @tune)
pub live trouble = if @is_free { none } else { ride.first_trouble(@house, @beats) }

// A loop keeps to its own line's limits, which is no use if that line is from another house.
tested claim @house.accepts(@tune)

tested claim if @is_drafting { present_draft() is not none }

pub fn present_draft() -> Draft? { Draft.checked(try present_version().blueprint, @settled) }

fn save() {
  match @whereabouts {
    :own(here) => saves.set_tune(here, @settled)
    :borrowed(_) => {}
    :draft(_) => saves.set_draft(present_draft() else panic("the draft breaks a limit"))
  }
}

// Puts another house or tune on the map.
pub fn lay_out(next: Whereabouts, first: Tune) {
  claim not service.is_aboard and not wary.is_on

  service.stop()
  wary.reset()
  @whereabouts = next
  start_from(Version { tune: first })
}

// The trains run on through this, but Undo can't go back past it.
pub fn start_from(first: Version) {
  drags.cancel_all()
  @history.clear()
  show(first)
}

// The tune on the map has been saved as yours. A ride, Undo and the wary switch all carry on.
pub fn stop_borrowing() {
  if @whereabouts is :borrowed(kept) { @whereabouts = :own(kept) }
}

pub fn let_undo_restore(replaced: Tune?) {
  if replaced is some(earlier) and earlier != @settled {
    @history.record(Version { tune: earlier })
  }
}

fn settle(take next: Tune) {
  claim if old service.is_aboard { @tune == old @tune }

  if service.is_aboard or next == @settled { return }
  @history.record(present_version())
  switch_to(Version { tune: next })
}

fn present_version() -> Version {
  Version {
    blueprint: if @whereabouts is :draft(drafted) { drafted } else { none },
    tune: @settled,
  }
}

fn show(next: Version) {
  if next.blueprint is some(drafted) { @whereabouts = :draft(drafted) }
  @settled = next.tune
  finish_typing()
}

fn switch_to(next: Version) {
  show(next)
  save()
}

// A change to the draft, and what it does to the tune, are one step for Undo. So is all of a name.
pub fn rebuild(change: Change) {
  before = present_draft() else return
  next = before.changed(change) else panic("the page offered a change that breaks a limit")
  if next == before { return }
  drags.cancel_all()
  is_name = change is :title(_) | :name(_, _)
  if not (@is_typing and is_name) { @history.record(present_version()) }
  switch_to(Version { blueprint: next.blueprint, tune: next.tune })
  @is_typing = is_name
}

// Each key of a value that's typed in a list starts again from before the first, so the values on
// the way, such as the 1 of 12, cost no stations and leave no steps for Undo.
pub fn retype_choice(choose: fn()) {
  (version, steps) = copy (@before_keys else (present_version(), @history))
  drags.cancel_all()
  @history = steps
  if version != present_version() { switch_to(version) }
  choose()
  @before_keys = (version, steps)
}

pub fn finish_typing() {
  @is_typing = false
  @before_keys = none
}

// This ends any drag of that loop. The other loops' drags go on.
pub fn settle_loop(index: Size, take changed: Loop) {
  drags.cancel(index)
  var next = @settled
  next.loops[index] = changed
  settle(next)
}

pub fn step_back() {
  claim if old service.is_aboard { @tune == old @tune }

  if service.is_aboard { return }
  drags.cancel_all()
  var version = present_version()

  // A name that was refused leaves a step that changes nothing.
  while @history.undo(edit version) {
    if version != present_version() { return switch_to(version) }
  }
}

pub fn step_forward() {
  claim if old service.is_aboard { @tune == old @tune }

  if service.is_aboard { return }
  drags.cancel_all()
  var version = present_version()
  while @history.redo(edit version) {
    if version != present_version() { return switch_to(version) }
  }
}

pub fn clear() {
  drags.cancel_all()
  var next = @settled
  for edit each in next.loops { each.silence() }
  settle(next)
}

pub fn tap(index: Size, station: Size) {
  if service.is_aboard { return }
  var tapped = @tune.loops[index]
  if tapped.tap(station) { return settle_loop(index, tapped) }
  name = @house.lines[index].sound.label
  toasts.show("The {name} line is full. Switch one of its stations off first.")
}

pub fn resize(index: Size, length: Int) {
  var resized = @tune.loops[index]
  resized.resize(length)
  settle_loop(index, resized)
}
