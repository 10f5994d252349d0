import json
import test_tabs { BrowserTab, css, role }
import ./evening { Evening }
import ./helpers { ana, id_of }
import ./pages { click_row, open_with, pick, two_people }
import ./project { Project }
import ./sample { sample }

with test_tabs

type Form = task | branch | paste | volunteer | wrap_up | rename

// Opens a form, and leaves it with something entered and something chosen in each select.
fn half_filled(form: Form) -> BrowserTab {
  var project = two_people()
  expect project.take_on(id_of(project.outline, "Clean"), ana)
  tab = open_with(project)
  match form {
    :task | :branch => {
      click_row(tab, if form == :task { "Clean" } else { "Data" })
      tab.type("Title", "Sources")
    }
    :paste => {
      tab.click("Paste an outline")
      tab.type("Outline as text", "Legend 20m")
      tab.type("Inside", "Atlas")
    }
    :volunteer => {
      tab.click("Add a volunteer")
      tab.type("Name", "Cy")
    }
    :wrap_up => {
      tab.click("Wrap up")
      tab.click(role(:checkbox, "Clean"))
    }
    :rename => {
      pick(tab, "Rename…")
      tab.type("Name, as it's printed on the cards", "Friday")
    }
  }

  tab
}

test "no select goes blank, whatever project takes the place of a form's" {
  tab = half_filled(each(Form.task, Form.branch, Form.paste))
  for other in [sample(), Project("Blank")] {
    tab.store(:local, "evening", json.encode(Evening(other)))
    expect tab.texts(css("h1")) == [other.title]
    expect tab.count(css("option:checked")) == tab.count(css("select")) > 0
  }
}

test "the browser asks before a reload loses what's been entered in any form" {
  set_time_limit(120s)
  tab = half_filled(each(Form.all))
  tab.reload()
  expect tab.browser_messages() == ["Leave site?"]
}

test "it doesn't ask once a form is saved, or while one is untouched" {
  tab = half_filled(:task)
  tab.click("Save")
  tab.click("Add a task")
  tab.reload()
  expect tab.browser_messages().is_empty()
}
