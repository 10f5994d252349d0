import test_tabs { css, open_tab, role }
import ./pages {
  add_task, click_row, linked_rows, open_with, open_with_ana, open_with_cy, outline_shape, paste,
  site_text, two_people,
}
import ./project { Project }

with test_tabs

test "the example fills an empty outline, as one step to undo" {
  tab = open_with(Project("Blank"))
  tab.click("Paste an outline")
  tab.type("Outline as text", example)
  expect tab.texts(css(".preview")) == ["That's 1 branch and 2 tasks, with 1 h 40 min of work."]
  tab.click("Add")
  expect outline_shape(tab)
    == "Food pantry finder .Fix the search box .Check opening hours by phone"
  expect linked_rows(tab) == ["Check opening hours by phone after Fix the search box"]
  tab.click("Undo")
  expect tab.count(css(".line")) == 0 and tab.count(css(".outline .empty")) == 1
}

test "a mistake names its line, and nothing is added until it's mended" {
  tab = open_with(two_people())
  tab.click("Paste an outline")
  tab.click("Add")
  expect tab.texts(role(:alert)) == ["Nothing was added. There's nothing to add yet."]
  tab.type("Outline as text", "Legend 20m\nScale")
  tab.click("Add")
  expect tab.texts(role(:alert))
    == ["Nothing was added. Line 2 is a task, so end it with a time, such as 30m."]

  tab.type("Outline as text", "Legend 20m\nScale 5m")
  tab.type("Inside", "Atlas")
  tab.click("Add")
  expect outline_shape(tab)
    == "Atlas .Map ..Zoom ..Pins .Data ..Clean ..Import .Legend .Scale Poster"
}

test "each kind of mistake has its own message, and a line's comes before a link's" {
  tab = open_with(Project("Blank"))
  tab.click("Paste an outline")
  for (text, problem) in [
    ("Pins 166h 40m", "Line 1 is longer than 9999 minutes."),
    ("Pins 1:30", "Line 1 is a task, so end it with a time, such as 30m."),
    ("Other 1:30\n  Pins 5m", "Line 1 has a time with no unit, so write it like 1h 30m."),
    ("> Hello\nPins 5m", "Line 1 is a note, but nothing comes before it."),
    ("Zoom 5m\n  after: Nope\nPins", "Line 3 is a task, so end it with a time, such as 30m."),
  ] {
    tab.type("Outline as text", text)
    tab.click("Add")
    expect tab.texts(role(:alert)) == ["Nothing was added. {problem}"]
    expect tab.count(css(".line")) == 0
  }
}

test "Tab indents, so Escape and then Tab leave the text, and keep it" {
  tab = open_with(two_people())
  tab.click("Paste an outline")
  tab.type("Outline as text", "Legend 20m")
  tab.press("escape")
  tab.press("tab")
  expect tab.is_focused("Inside") and tab.value("Outline as text") == "Legend 20m"
}

test "text for a branch that another tab has deleted is kept, and nothing is added" {
  text = each("Legend 20m", "Legend 20m\n  after: Zoom")
  first = open_with(two_people())
  first.click("Paste an outline")
  first.type("Outline as text", text)
  first.type("Inside", "Atlas")
  second = open_tab("/")
  click_row(second, "Atlas")
  second.click("Delete")
  expect first.texts(css(".preview")) == ["That's 0 branches and 1 task, with 20 min of work."]
  first.click("Add")
  expect first.texts(role(:alert)) == ["That branch has been moved or deleted. Choose another."]
  expect first.value("Outline as text") == text and outline_shape(second) == "Poster"
}

test "a title that no task has is pointed out as it's typed, and nothing is added" {
  tab = open_with(Project("Blank"))
  tab.click("Paste an outline")
  tab.type("Outline as text", site_text.replace("after: Export", "after: Exports"))
  problem = "Line 3 names “Exports”, but no task or branch has that title."
  expect tab.texts(css(".preview")) == [problem]
  tab.click("Add")
  expect tab.texts(role(:alert)) == ["Nothing was added. {problem}"]
  expect tab.count(css(".line")) == 0
}

test "a time that would be misread is pointed out, and nothing is added" {
  tab = open_with(Project("Blank"))
  paste(tab, "Map 20 min.\n  Pins 1h + 30m")
  expect tab.texts(role(:alert)) == [
    "Nothing was added. Line 2 would keep a time in its title, “Pins 1h +”. Give it one time, such as 1h 30m, or reword it.",
  ]
  expect tab.count(css(".line")) == 0

  tab.type("Outline as text", "Map 20 min.\n  Pins 1 hr. 30 min")
  tab.click("Add")
  expect outline_shape(tab) == "Map .Pins"
  expect tab.texts(css(".line .minutes")) == ["20 min of reading", "90 min"]
}

test "lines that the box shows in one column are side by side, and one that's further in is nested" {
  (indent, shape, time) = each(
    (" \t", "Map .Pins .Zoom", "60 of 120 min · 20 reading, 40 work"),
    ("  \t", "Map .Pins .Zoom", "60 of 120 min · 20 reading, 40 work"),
    ("    ", "Map .Pins .Zoom", "60 of 120 min · 20 reading, 40 work"),
    ("\t\t", "Map .Pins ..Zoom", "60 of 120 min · 50 reading, 10 work"),
  )
  tab = open_with_ana("Map 20m\n\tPins 30m\n{indent}Zoom 10m")
  expect outline_shape(tab) == shape and tab.texts(css(".figures")) == [time]
}

test "a pasted line names a branch, unless a task or a second branch has its title" {
  announce = "Announce 10m\n  after: Checks"
  tab = open_with_cy()
  paste(tab, announce)
  expect linked_rows(tab)[1..] == ["Announce after Checks (1 task left)"]
  expect tab.texts(css(".figures strong")) == ["95 of 120 min"]

  tab.click("Undo")
  add_task(tab, "Site", "Checks", 5)
  paste(tab, announce)
  expect linked_rows(tab)[1..] == ["Announce after Site › Checks"]

  for _ in 0..2 { tab.click("Undo") }
  tab.click("Add a branch")
  tab.type("Title", "Checks")
  tab.type("Inside", "Site")
  tab.click("Add")
  paste(tab, announce)
  expect tab.texts(role(:alert))
    == ["Nothing was added. Line 2 names “Checks”, but 2 branches have that title."]
}
