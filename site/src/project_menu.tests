import test_tabs { css, open_tab, role }
import ./pages { open_with, pick, task_lines, two_people }

with test_tabs

test "a first visitor starts a project of their own, and isn't welcomed again" {
  tab = open_tab("/")
  tab.click("Start your own")
  tab.click("Start")
  expect tab.texts(role(:alert)) == ["Give it a name."]
  tab.type("Name, as it's printed on the cards", "Pantry night")
  tab.click("Start")
  tab.reload()
  expect tab.texts(css("h1")) == ["Pantry night"] and not tab.is_visible("Start your own")
  expect tab.count(css(".empty")) == 2
  expect tab.texts(css(".totals dd")) == ["0 of 0", "0 min", "0 min", "0 min"]
}

test "renaming keeps everything else" {
  tab = open_with(two_people())
  before = task_lines(tab)
  pick(tab, "Rename…")
  tab.type("Name, as it's printed on the cards", "Friday")
  tab.press("enter")
  expect tab.texts(css("h1")) == ["Friday"] and task_lines(tab) == before
}

test "loading the example can be taken back" {
  tab = open_with(two_people())
  pick(tab, "Load the example")
  tab.click("Load it")
  expect tab.texts(css("h1")) == ["Tuesday civic tech night"]
  tab.click("Take back")
  expect tab.texts(css("h1")) == ["Tuesday"]
}
