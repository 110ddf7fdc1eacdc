// The dialog in which a house is chosen.
import icons { Icon }
import widgets/dialog
import ./built { Built }
import ./desk
import ./drafting
import ./level { Level }
import ./lodging { Lodging }
import ./moving
import ./plans { plan_of }
import ./saves
import ./scenery { Scenery }
import ./shelf
import ./stamps { Stamps }

pub view HousePicker(on.close) {
  <dialog.Dialog class="houses" aria-label="Houses" on.close={on.close()}>
    <header>
      <h2>"Where are you sleeping tonight?"</h2>
      <button class="ghost" on.click={on.close()}>"Close"</button>
    </header>
    <BuildButtons on.enter={on.close()}/>
    <p class="terms">
      "Only a ride that reaches Bed earns stamps. Sights, seen with an eye open, add up over "
      "rides, but Cheeky's giggles must all be hidden on one."
    </p>
    <ul tabindex="-1">
      for choice in shelf.all key choice.name() {
        <li>
          <button
            class="plain"
            aria-label="Go to {choice.title()}"
            aria-current={choice == desk.lodging}
            autofocus={choice == desk.lodging}
            on.click={
              moving.open(choice)
              on.close()
            }
          >
            <Thumbnail choice={choice.level()}/>
            <strong>{choice.title()}</strong>
            <small>{choice.story()}</small>
          </button>
          <Stamps lodging={choice} is_small={true}/>
          if choice is :built(made) { <DeleteButton made={made}/> }
        </li>
      }
    </ul>
  </dialog.Dialog>
}

view BuildButtons(on.enter) {
  action build() {
    skip if running

    (first, source) = (drafting.copy_of_original(), drafting.original.title())
    if saves.draft is some(earlier) {
      is_sure = await dialog.confirm(
        "Replace your draft?",
        detail: "There's room for one. {earlier.blueprint.title} will make way for a new copy of {source}.",
        accept: "Replace",
        is_destructive: true,
      )

      if not is_sure { return }
    }

    drafting.start(first)
    await on.enter()
  }

  <div class="building">
    <button class="primary" on.click={build()}><Icon name={icons.hammer}/>"Build a house"</button>
    <small>"It starts as a copy of {drafting.original.title()}."</small>
    if saves.draft is some(unfinished) {
      <button
        aria-current={desk.is_drafting}
        autofocus={desk.is_drafting}
        on.click={
          drafting.resume()
          on.enter()
        }
      >
        <Icon name={icons.pencil}/>"Your draft: {unfinished.blueprint.title}"
      </button>
    }
  </div>
}

view DeleteButton(made: Built) {
  <button
    class="ghost icon delete"
    aria-label="Delete {made.draft.blueprint.title}"
    data-tip="Delete"
    on.click={ask_to_delete(made)}
  >
    <Icon name={icons.trash_2}/>
  </button>
}

action ask_to_delete(made: Built) {
  skip if running

  is_sure = await dialog.confirm(
    "Delete {made.draft.blueprint.title}?",
    detail: "Its tunes and stamps go too, and that can't be undone. Links to it will still work.",
    accept: "Delete",
    is_destructive: true,
  )

  if is_sure { moving.delete(made) }
}

view Thumbnail(choice: Level) {
  live plan = plan_of(choice)

  <svg viewBox="0 0 {plans.width} {plans.height}" aria-hidden="true">
    <Scenery plan={@plan}/>
    <path class="route" d={@plan.track.path(0, @plan.track.stop_count() - 1, 0.0)}/>
  </svg>
}
