// Typing the name of something that's already chosen, in any field that has chips.
import test_tabs { BrowserTab, css, role }
import unicode
import ./pages { choose_earlier, click_row, linked_rows, open_with_ana, task_lines }

with test_tabs

const exports = """
  Fix popups 30m #javascript
  Export 10m
  Export maps 10m
  Publish 10m
    after: Export
  """

test "retyping a skill doesn't add a longer one" {
  tab = open_with_ana(exports, skill: "java")
  tab.click("Edit Ana")
  tab.type("Skills they have", "java")
  tab.press("enter")
  tab.click("Save")
  expect tab.texts(css(".member .skill")) == ["java"]
  expect task_lines(tab)[0] == "Fix popups: needs a skill"
}

test "retyping a link doesn't add a longer one, which can still be picked" {
  tab = open_with_ana(exports)
  click_row(tab, "Publish")
  tab.type("Comes after", "Export")
  tab.press("enter")
  tab.click("Save")
  expect linked_rows(tab) == ["Publish after Export"]

  click_row(tab, "Publish")
  tab.type("Comes after", "Export")
  tab.click(role(:option, "Export maps"))
  tab.click("Save")
  expect linked_rows(tab) == ["Publish after Export and Export maps"]
}

// Each has something chosen, and a longer name on offer that comes first in the project.
table Field       | label: Str         | name: Str       | longer: Str {
  volunteer_skill | "Skills they have" | "java"          | "corejava"
  task_skill      | "Skills it needs"  | "java"          | "corejava"
  task            | "Comes after"      | "Export"        | "Export maps"
  branch          | "Comes after"      | "Data"          | "Data checks"
  marked_branch   | "Comes after"      | "Data (branch)" | "Data (branch) notes"
  shared_title    | "Comes after"      | "Print"         | "Print cards"
}

const near_names = """
  Export maps 10m #corejava
  Data checks 10m
  Data (branch) notes 10m
  Print cards 10m
  Export 10m
  Data
    Print 10m
  Print 10m #java
    after: Export
    after: Data
  """

fn open_form(tab: BrowserTab, field: Field) {
  if field == :volunteer_skill {
    tab.click("Edit Ana")
  } else {
    tab.click(css(".line:has(.after) .title"))
  }
}

fn with_near_names() -> BrowserTab {
  tab = open_with_ana(near_names, skill: "java")
  open_form(tab, :shared_title)
  choose_earlier(tab, "Data › Print")
  tab.click("Save")
  tab
}

test "in every field, a chosen name changes nothing, however it's typed and entered" {
  set_time_limit(4m)
  field = each(Field.all)
  tab = with_near_names()
  before = tab.stored(:local, "evening")
  for text in [Text(field.name), " {unicode.upper(field.name)} "] {
    for keys in [List<Text>(), ["enter"], ["tab"]] {
      open_form(tab, field)
      tab.type(field.label, text)
      for key in keys { tab.press(key) }
      tab.click("Save")
      expect tab.count(role(:dialog)) == 0 and tab.stored(:local, "evening") == before
    }
  }

  open_form(tab, field)
  chips = tab.count(css(".chip"))
  tab.type(field.label, field.name)
  tab.click(role(:option, field.longer))
  expect tab.count(css(".chip")) == chips + 1 and tab.is_visible("Remove: {field.longer}")
}

test "a skill that's taken back into its field, and entered as it was, is kept" {
  set_time_limit(120s)
  field = each(Field.volunteer_skill, Field.task_skill)
  tab = with_near_names()
  before = tab.stored(:local, "evening")
  open_form(tab, field)
  tab.press_in(field.label, "backspace")
  tab.type(field.label, each("java", "Java"))
  tab.press("enter")
  tab.click("Save")
  expect tab.stored(:local, "evening") == before
}
