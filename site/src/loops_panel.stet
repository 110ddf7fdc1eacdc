// All of the house's loops.
import ./desk
import ./loop_view { LoopView }

pub view LoopsPanel() {
  <section class="loops" aria-label="The loops">
    for index, shown in desk.tune.loops key index { <LoopView index={index} shown={shown}/> }
  </section>
}
