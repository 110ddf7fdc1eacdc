// The house that's open and the tune that's being arranged in it.
import json { Json }
import storage
import extra/undo
import widgets/toasts
import ./announcer
import ./aside
import ./blueprint { Blueprint }
import ./built { Built }
import ./draft { Change, Draft }
import ./drags
import ./house { Tune }
import ./journey
import ./line { Loop }
import ./lodging { Lodging }
import ./notation
import ./packing
import ./ride
import ./service
import ./shelf
import ./stamps
import ./venue { Venue }
import ./wary

// Each venue's name, and its tune in notation.
data Tunebook { pages: Map<Text, Text> = Map() }
Tunebook is Json

const home = Venue { lodging: :stock(:home) }

// This is saved in place of a venue's name while you're in the draft.
const draft_name = "draft"

live saved_house = storage.slot("house", "")
live packed_draft = storage.slot("draft", "")
pub live saved_draft = packing.unpack(@packed_draft.value)
live saved_tunes = storage.slot("tunes", Tunebook {})

// In the draft, this is the one of the six that it's drawn as, and the blueprint has the rest.
pub var venue = last_venue()
pub var drafted: Blueprint? = last_draft()?.blueprint
pub live is_drafting = @drafted is not none
pub live chosen = @venue.lodging
pub live is_free = @venue.is_free

// Only a puzzle has rides, Teddy and a wary grown-up.
pub live is_puzzle = not (@is_free or @is_drafting)

live answer = wary.answer else @chosen.answer()

pub live title: Text = @drafted?.title else @chosen.title()

pub live house = if wary.is_on {
  @venue.house().wary()
} else {
  @drafted?.house else @venue.house()
}

pub var settled = last_draft()?.tune else saved_tune(@venue)

// What Undo goes back to.
pub data Version { drafted: Blueprint?, tune: Tune }

pub var history = undo.History<Version>.new()

// Whether the latest step in the history is a name that's still being typed.
var is_typing = false

// While a value is being typed in a list, this is how things stood before its first key.
var before_keys: (Version, undo.History<Version>)? = none
pub live is_typing_choice = @before_keys is not none

// A tune that came in a link isn't saved unless it's kept.
pub var is_borrowed = false

// Nor is a house.
pub live is_visiting = @is_borrowed and not shelf.has(@chosen)

pub live tune = drags.stretched(@settled, drags.lengths)
pub live beats = journey.beats(@house, @tune)
pub live trouble = if @is_free { none } else { ride.first_trouble(@house, @beats) }

// A loop keeps to its own line's limits, which is no use if that line is from another house.
tested claim @house.accepts(@tune)

// Wary or not, the puzzle that's on the map can be solved, by the tune that Teddy gives away.
tested claim if @is_puzzle {
  @house.accepts(@answer) and ride.reaches_bed(@house, @answer)
}

tested claim if @drafted is some(shown) {
  present_draft() is not none and @venue == venue_under(shown) and not @is_borrowed
}

fn venue_under(shown: Blueprint) -> Venue { Venue { lodging: :stock(shown.level) } }

fn present_draft() -> Draft? { Draft.checked(try @drafted, @settled) }

fn last_draft() -> Draft? {
  if @saved_house.value == draft_name { @saved_draft } else { none }
}

fn last_venue() -> Venue {
  if last_draft() is some(last) { return venue_under(last.blueprint) }
  if Venue.from_name(@saved_house.value) is some(last) and shelf.has(last.lodging) { return last }
  home
}

fn saved_tune(place: Venue) -> Tune {
  text = @saved_tunes.value.pages.get(place.name()) else ""
  notation.parse(place.house(), text) else place.opening()
}

fn save() {
  if present_draft() is some(latest) { return @packed_draft.set(packing.pack(latest)) }
  if not @is_borrowed { save_tune(@venue, @settled) }
}

fn save_tune(place: Venue, yours: Tune) {
  (name, text) = (place.name(), notation.write(yours))
  @saved_tunes.change(it => it.pages[name] = text)

  // Keeping a house from a fresh link doesn't cost you the tune that you'd set aside there.
  if yours != place.opening() { aside.set(place, none) }
}

// An edit has to start from what's saved, or it would wipe out another tab's work. Undo would too.
task follow_other_tabs {
  run while not (@is_borrowed or @is_drafting or service.is_aboard)
  restart on @saved_tunes.value, shelf.all

  if not shelf.has(@chosen) {
    toasts.show("{@chosen.title()} has been deleted in another tab.")
    return lay_out(home, saved_tune(home))
  }

  latest = saved_tune(@venue)
  if latest != @settled { start_from(latest) }
}

task follow_other_tabs_draft {
  run while @is_drafting
  restart on @saved_draft

  latest = @saved_draft else return enter(last_venue())
  if latest == present_draft() { return }
  if venue_under(latest.blueprint) != @venue { return lay_out_draft(latest) }
  @drafted = latest.blueprint
  start_from(latest.tune)
}

// A tab that's frozen in the background isn't told what the others save.
task catch_up_when_shown {
  loop {
    await Window.wait_for(["visibilitychange"])
    shelf.read_again()
    @saved_house.read_again()
    @packed_draft.read_again()
    @saved_tunes.read_again()
  }
}

pub fn open(choice: Lodging) {
  if @is_drafting or choice != @chosen { enter(Venue { ..@venue, lodging: choice }) }
}

pub fn set_free(is_wanted: Bool) {
  next = Venue { ..@venue, is_free: is_wanted }
  if @chosen is :built(_) { set_tune_aside() }
  if aside.tune_in(next) is some(left) { return borrow(next, left) }
  if @is_visiting { borrow(next, next.opening()) } else { enter(next) }
}

// Switching back brings the tune that was left last. But an untouched opening is nobody's work, so
// it doesn't take the place of one that was left earlier.
fn set_tune_aside() {
  is_opening = @settled == @venue.opening()
  if is_opening and not @history.can_undo() { return }
  aside.set(@venue, if @is_borrowed and not is_opening { @settled } else { none })
}

pub fn borrow(next: Venue, sent: Tune) {
  lay_out(next, sent)
  @is_borrowed = true
}

pub fn keep() {
  was_visiting = @is_visiting
  if not shelf.add(@chosen) { return }

  // Undo couldn't bring back a tune that was replaced in the other mode, so if there's one saved,
  // yours stays aside until it's kept there.
  other_mode = Venue { ..@venue, is_free: not @is_free }
  if aside.tune_in(other_mode) is some(left) and saved_tune(other_mode) == other_mode.opening() {
    save_tune(other_mode, left)
  }

  yours = saved_tune(@venue)
  if not was_visiting and yours != @settled {
    @history.record(Version { drafted: none, tune: yours })
  }

  @is_borrowed = false
  @saved_house.set(@venue.name())
  save()
}

pub fn give_back() {
  if @is_visiting {
    if last_draft() is not none { resume_draft() } else { enter(last_venue()) }
    return
  }

  // Free play shouldn't bring back a tune that you've turned down for your own.
  if aside.tune_in(@venue) == @settled { aside.set(@venue, none) }
  enter(@venue)
}

// The present house as a puzzle, with your puzzle tune there.
pub fn copy_of_house() -> Draft {
  puzzle = Venue { lodging: @chosen }
  yours = if not @is_visiting {
    saved_tune(puzzle)
  } else if @is_free {
    aside.tune_in(puzzle) else puzzle.opening()
  } else {
    @settled
  }

  copied = Blueprint { title: @chosen.title(), level: @chosen.level(), house: @chosen.house() }
  Draft.checked(copied, yours) else panic("a house breaks the builder's limits")
}

pub fn start_draft(first: Draft) {
  @packed_draft.set(packing.pack(first))
  enter_draft(first)
}

pub fn resume_draft() {
  if not @is_drafting and @saved_draft is some(latest) { enter_draft(latest) }
}

// If the house can't be saved, you're a visitor there, and the draft stays.
pub fn open_house() {
  drags.cancel_all()
  made = Built.opened(present_draft() else return) else {
    why = announcer.snags(@house, @beats).join(" ")
    return toasts.show("It can't open yet. {why}", kind: :warning, duration: 8s)
  }

  borrow(Venue { lodging: :built(made) }, made.draft.tune)
  keep()
  if @is_borrowed { return }
  @packed_draft.set("")
  toasts.show("{@title} is open. Share can send it as a puzzle.", kind: :success)
}

fn enter_draft(first: Draft) {
  lay_out_draft(first)
  @is_borrowed = false
  @saved_house.set(draft_name)
}

fn lay_out_draft(first: Draft) {
  lay_out(venue_under(first.blueprint), first.tune)
  @drafted = first.blueprint
}

pub fn delete(deleted: Built) {
  gone = Lodging.built(deleted)
  if @chosen == gone { enter(home) }
  if last_venue().lodging == gone { @saved_house.set(home.name()) }
  shelf.remove(deleted)
  stamps.forget(deleted)
  places = [false, true].map(mode => Venue { lodging: copy gone, is_free: mode })
  for place in places { aside.set(place, none) }
  names = places.map(place => place.name())
  @saved_tunes.change(it => it.pages.retain((name, _) => not names.has(name)))
}

fn enter(next: Venue) {
  lay_out(next, saved_tune(next))
  @is_borrowed = false
  @saved_house.set(next.name())
}

fn lay_out(next: Venue, first: Tune) {
  claim not service.is_aboard and not wary.is_on

  service.stop()
  @venue = next
  @drafted = none
  wary.reset()
  start_from(first)
}

fn start_from(first: Tune) {
  drags.cancel_all()
  @settled = first
  @history.clear()
  finish_typing()
}

fn settle(take next: Tune) {
  claim if old service.is_aboard { @tune == old @tune }

  if service.is_aboard or next == @settled { return }
  @history.record(present_version())
  switch_to(Version { drafted: @drafted, tune: next })
}

fn present_version() -> Version { Version { drafted: @drafted, tune: @settled } }

fn switch_to(next: Version) {
  @drafted = next.drafted
  @settled = next.tune
  finish_typing()
  save()
}

// A change to the draft, and what it does to the tune, are one step for Undo. So is all of a name.
pub fn rebuild(change: Change) {
  before = present_draft() else return
  next = before.changed(change) else panic("the page offered a change that breaks a limit")
  if next == before { return }
  drags.cancel_all()
  is_name = change is :title(_) | :name(_, _)
  if not (@is_typing and is_name) { @history.record(present_version()) }
  switch_to(Version { drafted: next.blueprint, tune: next.tune })
  @is_typing = is_name
}

// Each key of a value that's typed in a list starts again from before the first, so the values on
// the way, such as the 1 of 12, cost no stations and leave no steps for Undo.
pub fn retype_choice(choose: fn()) {
  (version, steps) = copy (@before_keys else (present_version(), @history))
  drags.cancel_all()
  @history = steps
  if version != present_version() { switch_to(version) }
  choose()
  @before_keys = (version, steps)
}

pub fn finish_typing() {
  @is_typing = false
  @before_keys = none
}

// This ends any drag of that loop. The other loops' drags go on.
fn settle_loop(index: Size, take changed: Loop) {
  drags.cancel(index)
  var next = @settled
  next.loops[index] = changed
  settle(next)
}

pub fn step_back() {
  claim if old service.is_aboard { @tune == old @tune }

  if service.is_aboard { return }
  drags.cancel_all()
  var version = present_version()

  // A name that was refused leaves a step that changes nothing.
  while @history.undo(edit version) {
    if version != present_version() { return switch_to(version) }
  }
}

pub fn step_forward() {
  claim if old service.is_aboard { @tune == old @tune }

  if service.is_aboard { return }
  drags.cancel_all()
  var version = present_version()
  while @history.redo(edit version) {
    if version != present_version() { return switch_to(version) }
  }
}

pub fn clear() {
  drags.cancel_all()
  var next = @settled
  for edit each in next.loops { each.silence() }
  settle(next)
}

// Teddy knows one answer, and gives away the first line of it that you haven't got.
pub fn ask_teddy() {
  for index, known in @answer.loops {
    if known == @tune.loops[index] { continue }
    settle_loop(index, known)
    name = if known.line.is_yours() { "your own" } else { "the {known.line.sound.label}" }
    return toasts.show("Teddy has rearranged {name} line.", duration: 3s)
  }
}

pub fn tap(index: Size, station: Size) {
  if service.is_aboard { return }
  var tapped = @tune.loops[index]
  if tapped.tap(station) { return settle_loop(index, tapped) }
  name = @house.lines[index].sound.label
  toasts.show("The {name} line is full. Switch one of its stations off first.")
}

pub fn resize(index: Size, length: Int) {
  var resized = @tune.loops[index]
  resized.resize(length)
  settle_loop(index, resized)
}
