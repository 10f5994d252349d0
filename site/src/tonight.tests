// How work that's done partway through an evening shows across the page.
import test_tabs { BrowserTab }
import ./helpers { map_night }
import ./pages { open_with, set_status, task_lines }

with test_tabs

fn with_pins_done() -> BrowserTab {
  tab = open_with(map_night())
  set_status(tab, "Pins", "Done tonight by Ana")
  tab
}

test "finishing a task doesn't give its time back" {
  expect task_lines(with_pins_done())[1..] == ["Legend: Ana", "Search: no room"]
}
