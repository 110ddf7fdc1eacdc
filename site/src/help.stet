// How to play.
import widgets/dialog
import widgets/shortcuts
import ./house { wariness }
import ./keys

pub view HelpDialog(on.close) {
  <dialog.Dialog class="help" aria-label="Conditions of carriage" on.close={on.close()}>
    <header>
      <h2>"Conditions of carriage"</h2>
      <button class="ghost" on.click={on.close()}>"Close"</button>
    </header>
    <ol>
      <Condition title="Every line is a loop.">
        "Tap a station to make it sound, and drag the track to lengthen or shorten the loop. The map "
        "shows where each lap falls on the way to Bed, for as long as the line is in earshot."
      </Condition>
      <Condition title="Giggles must be let out.">
        "One grows louder for every 4 steps that you hold it, and twice as fast at a ticklish stop. "
        "Past loudness 4 it bursts out by itself, and nothing can hide that."
      </Condition>
      <Condition title="Hide each under something louder.">
        "The noise has to land on the same step, and a tie isn't enough. The house helps: a creak "
        "or a door has loudness 5, and a bell has 4."
      </Condition>
      <Condition title="Snore in the quiet stretches.">
        "Suspicion grows with every step. Only a snore with no other sound on its step clears it. "
        "With Wary grown-up switched on, the limit on suspicion is {wariness} lower."
      </Condition>
      <Condition title="Peek at your own risk.">
        "Open one eye to hear clearly and collect the sights, but have it shut as you pass a glance. "
        "Nobody is caught in a rehearsal, and nothing is earned."
      </Condition>
    </ol>
    <shortcuts.Sheet class="wide-only" commands={keys.commands}/>
  </dialog.Dialog>
}

view Condition(title: Str, children: view()) {
  <li><strong>"{title} "</strong>children()</li>
}
