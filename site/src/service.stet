// Runs the trains. Each step is shown and sounded in one go, from the same beat.
import ./announcer
import ./desk
import ./drags
import ./ride { Ending, Ride }
import ./score { Note }
import ./sound { Sound }
import ./speaker { Speaker }
import ./wallet

// A rehearsal goes round and round, and nobody is caught. A ride goes once, and then terminates.
pub type Mode = stopped | rehearsing | riding | terminated

const boarding_time = 200ms

pub var mode = Mode.stopped
pub var is_eye_open = false
pub var trip: Ride? = none

// The ride is judged by the tune that it began with, so that can't change on the way.
pub live is_aboard = @trip is not none

// These are tried after each event of every page test, so they cover new handlers too.
tested claim @is_aboard == (@mode is :riding | :terminated)
tested claim not (@is_aboard and (desk.is_free or desk.is_drafting))
tested claim if @trip is some(trip) { trip.beats == desk.beats and trip.house == desk.house }

// The step that has just been judged is the one that's sounding.
tested claim if @trip is some(trip) and @playing is some(step) {
  trip.passed == if trip.ending is some(:caught(_)) { step } else { step + 1 }
}

// The step that's sounding, if any.
pub var playing: Size? = none

// While nothing plays, the trains wait at the first trouble, and so point out the stations to mend.
pub live position: Size = @playing else (if @mode == :stopped { desk.trouble else 0 } else { 0 })

pub fn toggle_rehearsal() {
  if @mode == :rehearsing { stop() } else { rehearse() }
}

pub fn toggle_ride() {
  if @is_aboard { stop() } else if desk.is_puzzle { depart() }
}

fn rehearse() {
  Speaker.wake()
  stop()
  @mode = :rehearsing
}

fn depart() {
  // You set off from the car with both eyes shut, and are judged by the beats that are on the map,
  // and by its limit on suspicion.
  claim not @is_eye_open
  claim @trip is some(trip) and trip.passed == 0 and trip.beats == desk.beats
  claim @trip is some(trip) and trip.house == desk.house

  Speaker.wake()
  drags.cancel_all()
  stop()
  @trip = Ride(desk.house, desk.tune)
  @is_eye_open = false
  @mode = :riding
}

pub fn stop() {
  if @mode == :terminated { Speaker.hush() }
  announce.stop()
  @mode = :stopped
  @playing = none
  @trip = none
}

pub fn blink() { @is_eye_open = not @is_eye_open }

// Lets you hear a station that you've just switched on, unless that would be over a running tune.
pub fn audition(sound: Sound) {
  claim if old @mode != :stopped { Speaker.play never called }

  if @mode != :stopped { return }
  Speaker.wake()
  play_now(Note { sound, loudness: sound.loudness, pitch: 0, is_muffled: not @is_eye_open })
}

fn play_now(note: Note) { Speaker.play([note], F64(clock_ms()) / 1000.0) }

fn clock_ms() -> Int { Clock.monotonic_micros() / 1000 }

task keep_time {
  run while @mode is :rehearsing | :riding
  restart on @mode

  var due = clock_ms() + boarding_time.ms()
  var step: Size = 0
  loop {
    // The last step is given a moment to be drawn first.
    await sleep(40ms)
    Speaker.prepare(notes_at(step % desk.beats.size))
    await sleep(Duration.from_ms(max(due - clock_ms(), 0)))

    // After a stall, the tune carries on from here and doesn't rush to catch up.
    if clock_ms() - due > 100 { due = clock_ms() }
    if @mode == :riding { ride_step(step, due) } else { sound_step(step % desk.beats.size, due) }
    due += score.step_time(desk.level.step_time, step).ms()
    step += 1
  }
}

fn notes_at(step: Size) -> List<Note> {
  score.notes(desk.house, desk.tune, step, desk.beats[step], @is_eye_open)
}

fn sound_step(step: Size, due: Int) {
  // The speaker gets the notes of the step that's lit on the map, once.
  claim Speaker.play.calls.size == 1
  claim before Speaker.play(notes, _) {
    @playing == some(step)
      and notes == score.notes(desk.house, desk.tune, step, desk.beats[step], @is_eye_open)
  }

  @playing = step
  Speaker.play(notes_at(step), F64(due) / 1000.0)
}

fn ride_step(step: Size, due: Int) {
  if step < desk.beats.size { sound_step(step, due) }
  if edit @trip is some(trip) { trip.advance(@is_eye_open) }
  finished = @trip else return
  ending = finished.ending else return
  if ending == :in_bed {
    wallet.record(desk.lodging else panic("the draft has no rides"), finished)
  }

  @mode = :terminated
  announce(ending)
}

table chime(ending: Ending) -> [Int; 3] {
  :in_bed    => [-8, -5, 0]
  :caught(_) => [-5, -9, -12]
}

pub action announce(ending: Ending) {
  restart if running

  for pitch in chime(ending) {
    await sleep(380ms)
    play_now(Note { sound: :bell, loudness: 2, pitch, is_muffled: not @is_eye_open })
  }

  await sleep(380ms)
  Speaker.say(announcer.farewell(ending))
}

// A hidden tab's timers are too slow to keep time, and nobody can watch for a glance there.
task stop_when_hidden {
  loop {
    await Window.wait_for(["visibilitychange"])
    if not Window.is_visible() and @mode != :terminated { stop() }
  }
}
