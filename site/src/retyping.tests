// Typing the name of something that's already chosen, in any field that has chips.
import test_tabs { BrowserTab, css, role }
import ./pages { click_row, linked_rows, open_with_ana, task_lines }

with test_tabs

const exports = """
  Fix popups 30m #javascript
  Export 10m
  Export maps 10m
  Publish 10m
    after: Export
  """

test "retyping a skill doesn't add a longer one" {
  tab = open_with_ana(exports, skill: "java")
  tab.click("Edit Ana")
  tab.type("Skills they have", "java")
  tab.press("enter")
  tab.click("Save")
  expect tab.texts(css(".member .skill")) == ["java"]
  expect task_lines(tab)[0] == "Fix popups: needs a skill"
}

test "retyping a link doesn't add a longer one, which can still be picked" {
  tab = open_with_ana(exports)
  click_row(tab, "Publish")
  tab.type("Comes after", "Export")
  tab.press("enter")
  tab.click("Save")
  expect linked_rows(tab) == ["Publish after Export"]

  click_row(tab, "Publish")
  tab.type("Comes after", "Export")
  tab.click(role(:option, "Export maps"))
  tab.click("Save")
  expect linked_rows(tab) == ["Publish after Export and Export maps"]
}
