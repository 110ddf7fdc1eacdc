// What's on the map: where you are, the tune that's being arranged there, and the changes to it.
import widgets/toasts
import ./draft { Change, Draft }
import ./drags
import ./house { Tune }
import ./journey
import ./line { Loop }
import ./ride
import ./saves
import ./service
import ./steps { Direction, Steps, Version }
import ./wary
import ./whereabouts { Whereabouts }

pub var whereabouts = saves.last_entered().0

// The tune, leaving out any drag that's still going on.
pub var settled = saves.last_entered().1
pub var history = Steps()

// The draft has no venue or lodging.
pub live venue = @whereabouts.venue()
pub live lodging = @venue?.lodging
pub live level = @whereabouts.level()
pub live title = @whereabouts.title()

pub live is_drafting = @whereabouts is :draft(_)
pub live is_borrowed = @whereabouts is :borrowed(_)
pub live is_free = @venue?.is_free == true
pub live is_puzzle = @whereabouts.puzzle() is not none

pub live house = if wary.is_on { @whereabouts.house().wary() } else { @whereabouts.house() }
pub live tune = drags.stretched(@settled, drags.lengths)
pub live beats = journey.beats(@house, @tune)
pub live trouble = if @is_free { none } else { ride.first_trouble(@house, @beats) }

// A loop keeps to its own line's limits, which is no use if that line is from another house.
tested claim @house.accepts(@tune)

tested claim if @is_drafting { present_draft() is not none }

pub fn present_draft() -> Draft? {
  if @whereabouts is :draft(blueprint) { Draft.checked(blueprint, @settled) } else { none }
}

fn present_version() -> Version {
  if @whereabouts is :draft(blueprint) { return Version { blueprint, tune: @settled } }
  Version { tune: @settled }
}

// Puts another house or tune on the map.
pub fn lay_out(next: Whereabouts, first: Tune) {
  claim not service.is_aboard and not wary.is_on

  service.stop()
  wary.reset()
  @whereabouts = next
  start_from(Version { tune: first })
}

// The trains run on through this, but Undo can't go back past it.
pub fn start_from(first: Version) {
  drags.cancel_all()
  @history = Steps()
  show(first)
}

// The tune on the map has been saved as yours. A ride, Undo and the wary switch all carry on.
pub fn stop_borrowing() {
  if @whereabouts is :borrowed(kept) { @whereabouts = :own(kept) }
}

fn show(next: Version) {
  if next.blueprint is some(blueprint) { @whereabouts = :draft(blueprint) }
  @settled = next.tune
}

fn show_and_save(next: Version) {
  show(next)
  match @whereabouts {
    :own(here) => saves.set_tune(here, @settled)
    :borrowed(_) => {}
    :draft(_) => saves.set_draft(present_draft() else panic("the draft breaks a limit"))
  }
}

fn settle(take next: Tune) {
  claim if old service.is_aboard { @tune == old @tune }

  if service.is_aboard or next == @settled { return }
  @history.record(present_version())
  show_and_save(Version { tune: next })
}

// This ends any drag of that loop. The other loops' drags go on.
pub fn settle_loop(index: Size, take changed: Loop) {
  drags.cancel(index)
  var next = @settled
  next.loops[index] = changed
  settle(next)
}

pub fn tap(index: Size, station: Size) {
  if service.is_aboard { return }
  var tapped = @tune.loops[index]
  if tapped.tap(station) { return settle_loop(index, tapped) }
  name = @house.lines[index].sound.label
  toasts.show("The {name} line is full. Switch one of its stations off first.")
}

pub fn resize(index: Size, length: Int) {
  var resized = @tune.loops[index]
  resized.resize(length)
  settle_loop(index, resized)
}

pub fn clear() {
  drags.cancel_all()
  var next = @settled
  for edit each in next.loops { each.silence() }
  settle(next)
}

// A change to the draft, and what it does to the tune, are one step for Undo.
pub fn rebuild(change: Change, is_typed: Bool = false) {
  before = present_draft() else return
  next = before.changed(change) else panic("the page offered a change that breaks a limit")
  if next == before { return }
  drags.cancel_all()
  @history.record(present_version(), is_typed: is_typed)
  show_and_save(Version { blueprint: next.blueprint, tune: next.tune })
}

pub fn take_back_keys() {
  drags.cancel_all()
  before = @history.take_back_keys(present_version())
  if before != present_version() { show_and_save(before) }
}

pub fn finish_typing() { @history.finish_typing() }

// Undo or Redo.
pub fn step(direction: Direction) {
  claim if old service.is_aboard { @tune == old @tune }

  if service.is_aboard { return }
  drags.cancel_all()
  if @history.go(direction, present_version()) is some(next) { show_and_save(next) }
}

pub fn let_undo_restore(replaced: Tune?) {
  if replaced is some(earlier) and earlier != @settled {
    @history.record(Version { tune: earlier })
  }
}
