// What goes beside the draft's map, in place of the loops alone.
import widgets/tabs
import ./drags
import ./house_editor { HouseEditor }
import ./lines_editor { LinesEditor }
import ./loops_panel { Loops, Tools }
import ./desk

table Bench | label: Str {
  house     | "House"
  lines     | "Lines"
  tune      | "Tune"
}

pub view Workshop() {
  var bench = Bench.house

  <section class="workshop" aria-label="The draft">
    <tabs.Tabs
      id="benches"
      aria-label="What to change"
      items={Bench.all}
      selected={@bench}
      on.select={
        drags.cancel_all()
        @bench = value
      }
    >
      view label(each) { {each.label} }
    </tabs.Tabs>
    <tabs.Panel id="benches" class="bench" key={@bench}>
      match @bench {
        :house => <HouseEditor/>
        :lines => <LinesEditor/>
        :tune => <Loops/>
      }
    </tabs.Panel>
    <Tools/>
  </section>
}
