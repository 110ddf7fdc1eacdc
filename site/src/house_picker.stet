// The dialog in which a house is chosen.
import icons { Icon }
import widgets/dialog
import ./built { Built }
import ./desk
import ./drafting
import ./level { Level }
import ./lodging { Lodging }
import ./moving
import ./plans { plan_of }
import ./saves
import ./scenery { Scenery }
import ./shelf
import ./stamps { Stamps }

pub view HousePicker(on.close) {
  <dialog.Dialog class="houses" aria-label="Houses" on.close={on.close()}>
    <header>
      <h2>"Where are you sleeping tonight?"</h2>
      <button class="ghost" on.click={on.close()}>"Close"</button>
    </header>
    <BuildButtons on.enter={on.close()}/>
    <p class="terms">
      "Only a ride that reaches Bed earns stamps. Sights, seen with an eye open, add up over "
      "rides, but Cheeky's giggles must all be hidden on one."
    </p>
    <ul tabindex="-1">
      for lodging in shelf.all key lodging.name() {
        <li>
          <button
            class="plain"
            aria-label="Go to {lodging.title()}"
            aria-current={lodging == desk.lodging}
            autofocus={lodging == desk.lodging}
            on.click={
              moving.open(lodging)
              on.close()
            }
          >
            <Thumbnail level={lodging.level()}/>
            <strong>{lodging.title()}</strong>
            <small>{lodging.story()}</small>
          </button>
          <Stamps lodging={lodging} is_small={true}/>
          if lodging is :built(built) { <DeleteButton built={built}/> }
        </li>
      }
    </ul>
  </dialog.Dialog>
}

view BuildButtons(on.enter) {
  action build() {
    skip if running

    (first, source) = (drafting.copy_of_original(), drafting.original.title())
    if saves.draft is some(earlier) {
      is_sure = await dialog.confirm(
        "Replace your draft?",
        detail: "There's room for one. {earlier.blueprint.title} will make way for a new copy of {source}.",
        accept: "Replace",
        is_destructive: true,
      )

      if not is_sure { return }
    }

    drafting.start(first)
    await on.enter()
  }

  <div class="building">
    <button class="primary" on.click={build()}><Icon name={icons.hammer}/>"Build a house"</button>
    <small>"It starts as a copy of {drafting.original.title()}."</small>
    if saves.draft is some(unfinished) {
      <button
        aria-current={desk.is_drafting}
        autofocus={desk.is_drafting}
        on.click={
          drafting.resume()
          on.enter()
        }
      >
        <Icon name={icons.pencil}/>"Your draft: {unfinished.blueprint.title}"
      </button>
    }
  </div>
}

view DeleteButton(built: Built) {
  <button
    class="ghost icon delete"
    aria-label="Delete {built.draft.blueprint.title}"
    data-tip="Delete"
    on.click={ask_to_delete(built)}
  >
    <Icon name={icons.trash_2}/>
  </button>
}

action ask_to_delete(built: Built) {
  skip if running

  is_sure = await dialog.confirm(
    "Delete {built.draft.blueprint.title}?",
    detail: "Its tunes and stamps go too, and that can't be undone. Links to it will still work.",
    accept: "Delete",
    is_destructive: true,
  )

  if is_sure { moving.delete(built) }
}

view Thumbnail(level: Level) {
  live plan = plan_of(level)

  <svg viewBox="0 0 {plans.width} {plans.height}" aria-hidden="true">
    <Scenery plan={@plan}/>
    <path class="route" d={@plan.track.path(0, @plan.track.stop_count() - 1, 0.0)}/>
  </svg>
}
