import json
import test_tabs { BrowserTab, css }
import ./evening { Evening }
import ./helpers { ada, id_of }
import ./pages { click_row, open_with, two_people }
import ./project { Project }
import ./sample { sample }

with test_tabs

type Form = task | branch | paste

// Opens a form, and leaves it with something entered and something chosen in each select.
fn half_filled(form: Form) -> BrowserTab {
  var project = two_people()
  expect project.take_on(id_of(project.outline, "Clean"), ada)
  tab = open_with(project)
  match form {
    :task | :branch => {
      click_row(tab, if form == :task { "Clean" } else { "Data" })
      tab.type("Title", "Sources")
    }
    :paste => {
      tab.click("Paste an outline")
      tab.type("Outline as text", "Legend 20m")
      tab.type("Inside", "Atlas")
    }
  }

  tab
}

test "no select goes blank, whatever project takes the place of a form's" {
  tab = half_filled(each(Form.task, Form.branch, Form.paste))
  for other in [sample(), Project("Blank")] {
    tab.store(:local, "evening", json.encode(Evening(other)))
    expect tab.texts(css("h1")) == [other.title]
    expect tab.count(css("option:checked")) == tab.count(css("select")) > 0
  }
}
