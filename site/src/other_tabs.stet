// Keeps this tab up with what the others save. An edit has to start from what's saved, or it would
// wipe out another tab's work. Undo would too.
import widgets/toasts
import ./desk
import ./moving
import ./saves
import ./service
import ./shelf
import ./steps { Version }
import ./venue { home }

task follow_tune {
  run while desk.whereabouts is :own(_) and not service.is_aboard
  restart on saves.tunes, shelf.all

  venue = desk.venue else return
  if not shelf.has(venue.lodging) {
    toasts.show("{desk.title} has been deleted in another tab.")
    return desk.lay_out(:own(home), saves.tune_in(home))
  }

  latest = saves.tune_in(venue)
  if latest != desk.settled { desk.start_from(Version { tune: latest }) }
}

task follow_draft {
  run while desk.is_drafting
  restart on saves.draft

  latest = saves.draft else return moving.enter_last()
  if latest == desk.present_draft() { return }
  if latest.blueprint.level == desk.level {
    desk.start_from(Version { blueprint: latest.blueprint, tune: latest.tune })
  } else {
    desk.lay_out(:draft(latest.blueprint), latest.tune)
  }
}

// A tab that's frozen in the background isn't told what the others save.
task catch_up_when_shown {
  loop {
    await Window.wait_for(["visibilitychange"])
    shelf.read_again()
    saves.read_again()
  }
}
