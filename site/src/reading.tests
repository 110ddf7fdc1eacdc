// Ways for the page tests to read what's drawn.
import test_tabs { BrowserTab, css }

// The steps of the route map that have something matching this selector.
pub fn steps_with(tab: BrowserTab, selector: Str) -> List<Int> {
  steps = List.filled_by(tab.count(css(".step")), step => step)
  steps.filter(step => tab.count(css(".step[data-step='{step}'] {selector}")) > 0)
}
