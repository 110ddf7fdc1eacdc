// All of the house's loops, and the tools that change several at once.
import icons { Icon }
import ./desk
import ./loop_view { LoopView }
import ./service
import ./teddy

pub view LoopsPanel() {
  <section class="panel" aria-label="The loops">
    <Loops/>
    <Tools/>
  </section>
}

pub view Loops() {
  <div class="loops" key={desk.lodging?.name() else desk.level.name}>
    for index, arranged in desk.tune.loops key index {
      <LoopView index={index} arranged={arranged}/>
    }
  </div>
}

pub view Tools() {
  <fieldset class="tools" aria-label="Tools" disabled={service.is_aboard}>
    <button
      class="ghost icon"
      aria-label="Undo"
      data-tip="Undo"
      disabled={not desk.history.can_go(:back)}
      on.click={desk.step(:back)}
    >
      <Icon name={icons.undo_2}/>
    </button>
    <button
      class="ghost icon"
      aria-label="Redo"
      data-tip="Redo"
      disabled={not desk.history.can_go(:forward)}
      on.click={desk.step(:forward)}
    >
      <Icon name={icons.redo_2}/>
    </button>
    <button class="ghost" on.click={desk.clear()}><Icon name={icons.eraser}/>"Clear"</button>
    if desk.is_puzzle {
      <button
        class="ghost"
        data-tip="Teddy sets one line of a tune that works"
        disabled={desk.trouble is none}
        on.click={teddy.ask()}
      >
        <Icon name={icons.panda}/>"Ask Teddy"
      </button>
    }
  </fieldset>
}
