// Runs the trains. Each step is shown and sounded in one go, from the same beat.
import ./desk
import ./score
import ./speaker { Speaker }

pub type Mode = stopped | rehearsing

const boarding_time = 200ms

pub var mode = Mode.stopped
pub var is_eye_open = false

// The step that's sounding, if any.
pub var playing: Size? = none

// While nothing plays, the trains wait at the first trouble, and so point out the stations to mend.
pub live position: Size = @playing else (if @mode == :stopped { desk.trouble else 0 } else { 0 })

pub fn rehearse() {
  Speaker.wake()
  @mode = :rehearsing
}

pub fn stop() {
  @mode = :stopped
  @playing = none
}

pub fn blink() { @is_eye_open = not @is_eye_open }

fn clock_ms() -> Int { Clock.monotonic_micros() / 1000 }

task keep_time {
  run while @mode != :stopped
  restart on @mode

  var due = clock_ms() + boarding_time.ms()
  var step: Size = 0
  loop {
    await sleep(Duration.from_ms(max(due - clock_ms(), 0)))

    // After a stall, the tune carries on from here and doesn't rush to catch up.
    if clock_ms() - due > 100 { due = clock_ms() }
    sound_step(step % desk.beats.size, due)
    due += score.step_time(desk.chosen.step_time, step).ms()
    step += 1
  }
}

fn sound_step(step: Size, due: Int) {
  @playing = step
  notes = score.notes(desk.house, desk.tune, step, desk.beats[step], @is_eye_open)
  Speaker.play(notes, F64(due) / 1000.0)
}

// A hidden tab's timers are too slow to keep time, and nobody can watch for a glance there.
task stop_when_hidden {
  loop {
    await Window.wait_for(["visibilitychange"])
    if not Window.is_visible() { stop() }
  }
}
