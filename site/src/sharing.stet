// Sending a tune as a link, and opening one that has been sent.
import browser
import icons { Icon }
import router
import widgets/dialog
import widgets/toasts
import ./borrowing
import ./desk
import ./link
import ./lodging
import ./venue { Venue }

live fragment = router.fragment()

// The draft has no link of its own, but it can have the very tune of a link to its level.
live own_fragment = link.write(desk.venue else Venue { lodging: :stock(desk.level) }, desk.settled)

fn own_address() -> Href {
  Href.on_this_site("/#{@own_fragment}") else panic("a link isn't an address")
}

task follow_link {
  restart on @fragment

  // This is the address catching up with an edit, and no new link.
  if desk.is_borrowed and @fragment == @own_fragment { return }
  if link.parse(@fragment) is some((venue, tune)) { return borrowing.borrow(venue, tune) }
  if not @fragment.is_empty() { return refuse_link() }
  if desk.is_borrowed { borrowing.give_back() }
}

// Whatever is on the map stays there, and gets its address back.
fn refuse_link() {
  why = if @fragment.starts_with(lodging.built_prefix) {
    "That link's house can't be opened. It's damaged, cut short, or breaks the building rules."
  } else {
    "That link has no tune in it. It may have been cut short."
  }

  toasts.show(why, kind: :warning)
  router.replace(if desk.is_borrowed { own_address() } else { "/" })
}

// A borrowed tune isn't saved, so its changes go in the address, for a reload or Back to find.
task update_link {
  restart on @own_fragment

  if desk.is_borrowed and @fragment != @own_fragment { router.replace(own_address()) }
}

// Once a borrowed tune has been kept or left, a reload mustn't bring it back.
task forget_link {
  restart on desk.is_borrowed

  if desk.is_borrowed or @fragment.is_empty() { return }
  is_only_copy = link.parse(@fragment) is not none and @fragment != @own_fragment
  if not is_only_copy { return router.replace("/") }
  router.step("/")
  toasts.show("That tune wasn't kept. Your browser's Back button returns to it.")
}

pub view BorrowedBanner() {
  <div class="borrowed">
    if borrowing.is_visiting {
      <p>"You're a guest in this house. Keeping it adds it to yours, with your tune and stamps."</p>
    } else {
      <p>"Someone sent you this tune. Keeping it replaces yours."</p>
    }
    <button class="small" on.click={borrowing.keep()}>"Keep it"</button>
    <button class="small" on.click={borrowing.give_back()}>"Back to mine"</button>
  </div>
}

pub view ShareDialog(on.close) {
  var page = "{window.location.origin}{window.location.pathname}"
  var wants_puzzle = false
  live is_built = desk.lodging is some(:built(_))
  live puzzle_fragment = if @is_built and @wants_puzzle {
    desk.lodging.map(lodging => link.puzzle(lodging))
  } else {
    none
  }

  live address = "{@page}#{@puzzle_fragment else @own_fragment}"
  var outcome = ""

  task forget_outcome {
    restart on @address

    @outcome = ""
  }

  action copy_link() {
    skip if running

    is_copied = await Clipboard.write(@address)
    @outcome = if is_copied {
      "Copied."
    } else {
      "This browser wouldn't copy it, so select it above."
    }
  }

  <dialog.Dialog aria-label="Share this tune" on.close={on.close()}>
    <h2>"Share this tune"</h2>
    if @is_built {
      <label class="puzzle">
        <input type="checkbox" role="switch" checked={edit @wants_puzzle}/>
        "Send as a puzzle"
      </label>
    }
    <label>
      if @puzzle_fragment is not none {
        "This link has the house with silent loops. Teddy knows the answer."
      } else if @is_built {
        "The whole house and your tune are in this link"
      } else {
        "The whole tune is in this link"
      }
      <input readonly value={@address}/>
    </label>
    <footer>
      <p role="status">{@outcome}</p>
      <button on.click={on.close()}>"Close"</button>
      <button class="primary" autofocus on.click={copy_link()}>
        <Icon name={icons.link}/>"Copy link"
      </button>
    </footer>
  </dialog.Dialog>
}
