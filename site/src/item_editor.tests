import json
import test_tabs { css, open_tab, role }
import ./conflict { Conflict }
import ./evening { Evening }
import ./helpers { ana, id_of, map_night }
import ./pages {
  click_row, open_example_over_two_people, open_with, outline_shape, set_status, task_lines,
  two_people,
}
import ./project { Project }

with test_tabs

test "a new task goes in its branch, and to someone who has its skill" {
  tab = open_with(two_people())
  tab.hover(css(".title", text: "Map"))
  tab.click("Add a task to Map")
  tab.type("Title", " Legend ")
  tab.type("Minutes of work", "500")
  tab.type("Skills it needs", "CSS")
  tab.click("Add")
  expect outline_shape(tab) == "Atlas .Map ..Zoom ..Pins ..Legend .Data ..Clean ..Import Poster"
  expect tab.texts(css(".line .skill")) == ["css", "css"]
  expect tab.is_visible("Ana comes closest, but would need 530 min with its reading, and has 100.")
}

test "less reading in a branch shortens every bundle inside it" {
  tab = open_with(two_people())
  click_row(tab, "Atlas")
  tab.type("Minutes of reading", "0")
  tab.press("enter")
  expect tab.texts(css(".figures strong")) == ["90 of 100 min", "75 of 88 min"]
}

test "a blank title or a wrong time is refused, and nothing is added" {
  tab = open_with(two_people())
  tab.click("Add a task")
  tab.click("Add")
  expect tab.texts(role(:alert)) == ["Give it a title."]
  tab.type("Title", "Legend")
  for minutes in ["0", "-5", "10000", ""] {
    tab.type("Minutes of work", minutes)
    tab.click("Add")
    expect tab.texts(role(:alert)) == ["The minutes have to be from 1 to 9999."]
  }

  tab.click("Cancel")
  expect tab.is_disabled("Undo")
}

test "a branch has from 0 to 9999 minutes, and its field can't be left empty" {
  tab = open_with(Project("Blank"))
  tab.click("Add a branch")
  tab.type("Title", "Map")
  for minutes in ["10000", ""] {
    tab.type("Minutes of reading", minutes)
    tab.click("Add")
    expect tab.texts(role(:alert)) == ["The minutes have to be from 0 to 9999."]
  }

  tab.type("Minutes of reading", "9999")
  tab.click("Add")
  expect tab.texts(css(".branch .minutes")) == ["9999 min of reading"]
}

test "Escape asks before it throws away a half-filled form" {
  tab = open_with(two_people())
  tab.click("Add a branch")
  tab.type("Title", "Outreach")
  tab.press("escape")
  tab.click("Keep editing")
  expect tab.value("Title") == "Outreach"
  tab.press("escape")
  tab.click("Discard")
  tab.click("Add a branch")
  expect tab.value("Title") == ""
  tab.press("escape")
  expect tab.count(role(:dialog)) == 0
}

test "a claimed task keeps its owner when it's edited and moved" {
  tab = open_with(two_people())
  click_row(tab, "Zoom")
  tab.type("Status", "Claimed by Bo")
  tab.click("Save")
  click_row(tab, "Zoom")
  tab.type("Minutes of work", "300")
  tab.type("Inside", "No branch")
  tab.click("Save")
  expect outline_shape(tab) == "Atlas .Map ..Pins .Data ..Clean ..Import Poster Zoom"
  expect task_lines(tab).last() == "Zoom: claimed by Bo"
}

test "a branch can't be put inside itself" {
  tab = open_with(two_people())
  click_row(tab, "Map")
  expect tab.texts(css("option")).map(text => unicode.trim(text)) == ["No branch", "Atlas", "Data"]
}

test "a row that's dragged to another branch takes that branch's reading" {
  tab = open_with(two_people())
  tab.click("Claim Bo's bundle")
  tab.drag(css(".title", text: "Clean"), css(".title", text: "Map"))
  expect outline_shape(tab) == "Atlas .Map ..Zoom ..Pins ..Clean .Data ..Import Poster"
  expect tab.texts(css(".figures strong"))[1] == "90 of 88 min"
  expect tab.count(role(:dialog)) == 0
}

test "deleting claimed work asks first, and can be taken back" {
  tab = open_with(two_people())
  tab.click("Claim Ana's bundle")
  click_row(tab, "Map")
  tab.click("Delete")
  expect tab.is_visible("This also ends 2 claims that volunteers have made.")
  tab.click("Delete anyway")
  expect outline_shape(tab) == "Atlas .Data ..Clean ..Import Poster"
  tab.click("Take back")
  expect task_lines(tab)[..2] == ["Zoom: claimed by Ana", "Pins: claimed by Ana"]
}

test "declining to delete claimed work leaves it with its owner" {
  tab = open_with(two_people())
  tab.click("Claim Ana's bundle")
  before = task_lines(tab)
  click_row(tab, "Zoom")
  tab.click("Delete")
  expect tab.is_visible("This also ends 1 claim that volunteers have made.")
  tab.press("escape")
  tab.click("Cancel")
  expect task_lines(tab) == before
}

test "Take back doesn't undo a later change" {
  tab = open_with(two_people())
  click_row(tab, "Import")
  tab.click("Delete")
  tab.click("Claim Bo's bundle")
  tab.click("Take back")
  expect task_lines(tab)
    == ["Zoom: Ana", "Pins: Ana", "Clean: claimed by Bo", "Poster: claimed by Bo"]
}

test "Take back brings back what was deleted, after later changes that cancel out" {
  tab = open_with(two_people())
  before = task_lines(tab)
  click_row(tab, "Import")
  tab.click("Delete")
  tab.click("Claim Bo's bundle")
  tab.click("Release Bo's bundle")
  tab.click("Take back")
  expect task_lines(tab) == before
}

test "a form that was left open can't undo a claim made in another tab" {
  first = open_with(two_people())
  click_row(first, "Zoom")
  open_tab("/").click("Claim Ana's bundle")
  first.type("Title", "Pan")
  first.type("Status", "Claimed by Bo")
  first.click("Save")
  expect first.texts(role(:alert)) == [Conflict.progress_changed.message()]

  first.type("Status", "Open")
  first.click("Save")
  expect task_lines(first)[0] == "Pan: claimed by Ana"
}

test "a form that was left open can't undo an edit made in another tab" {
  first = open_with(two_people())
  click_row(first, "Zoom")
  second = open_tab("/")
  click_row(second, "Zoom")
  second.type("Minutes of work", "20")
  second.click("Save")
  first.type("Title", "Pan")
  first.click("Save")
  expect first.texts(role(:alert)) == [Conflict.item_changed.message()]
  expect second.texts(css(".task .minutes"))[0] == "20 min" and task_lines(second)[0] == "Zoom: Ana"
}

test "a task that's done leaves its bundle, and comes back when it's reopened" {
  tab = open_with(two_people())
  for (status, line) in [
    ("Done earlier", "Pins: done"),
    ("Open", "Pins: Ana"),
    ("Done tonight by Ana", "Pins: done tonight by Ana"),
    ("Done tonight by Bo", "Pins: done tonight by Bo"),
    ("Open", "Pins: Ana"),
  ] {
    set_status(tab, "Pins", status)
    expect task_lines(tab)[1] == line
  }
}

test "a task can't be done tonight by someone who has been removed meanwhile" {
  first = open_with(two_people())
  click_row(first, "Zoom")
  first.type("Status", "Done tonight by Bo")
  second = open_tab("/")
  second.click("Edit Bo")
  second.click("Remove")
  expect first.texts(css("option:checked"))[1] == "Done tonight by someone who has gone"
  first.click("Save")
  expect first.texts(role(:alert)) == [Conflict.owner_gone.message()]
}

test "the keys move a row above its sibling" {
  tab = open_with(two_people())
  click_row(tab, "Pins")
  tab.click("Cancel")
  tab.press("alt+shift+up")
  expect outline_shape(tab) == "Atlas .Map ..Pins ..Zoom .Data ..Clean ..Import Poster"
}

test "Delete in a form from another project doesn't delete the item that has its id here" {
  tab = open_example_over_two_people()
  click_row(tab, "Rider map")
  tab.click("Take back")
  tab.click("Delete")
  expect outline_shape(tab) == "Atlas .Map ..Zoom ..Pins .Data ..Clean ..Import Poster"
  expect tab.texts(role(:alert)) == [Conflict.item_changed.message()]
}

test "a form from another project doesn't move or finish the task that has its id here" {
  (field, choice) = each(("Inside", "Atlas"), ("Status", "Done earlier"))
  tab = open_example_over_two_people()
  click_row(tab, "Make popups work by keyboard")
  tab.click("Take back")
  tab.type(field, choice)
  tab.click("Save")
  expect outline_shape(tab) == "Atlas .Map ..Zoom ..Pins .Data ..Clean ..Import Poster"
  expect task_lines(tab)[2] == "Clean: Bo"
  expect tab.texts(role(:alert)) == [Conflict.item_changed.message()]
}

test "a form shows that its branch and its owner have gone, and is saved with others" {
  first = open_with(two_people())
  first.click("Add a task")
  first.type("Title", "Legend")
  first.type("Inside", "Atlas")
  first.type("Status", "Claimed by Bo")
  second = open_tab("/")
  click_row(second, "Atlas")
  second.click("Delete")
  second.click("Edit Bo")
  second.click("Remove")
  expect first.texts(css("option:checked"))
    == ["A branch that has gone", "Claimed by someone who has gone"]

  first.type("Inside", "No branch")
  first.click("Add")
  expect first.texts(role(:alert)) == ["That volunteer has been removed. Choose another status."]
  first.type("Status", "Claimed by Ana")
  first.click("Add")
  expect task_lines(first).last() == "Legend: claimed by Ana"
}

test "Delete anyway doesn't end a claim that was made while its question was showing" {
  first = open_with(map_night())
  click_row(first, "Map")
  first.click("Delete")
  expect first.is_visible("This also ends 1 claim that volunteers have made.")
  second = open_tab("/")
  second.click("Claim Ana's bundle")
  first.click("Delete anyway")
  expect task_lines(second) == ["Pins: claimed by Ana", "Legend: claimed by Ana", "Search: no room"]
  expect first.texts(role(:alert)) == [Conflict.claims_changed.message()]

  first.click("Delete")
  expect first.is_visible("This also ends 2 claims that volunteers have made.")
  first.click("Delete anyway")
  expect task_lines(second).is_empty()
}

test "a delete that had nothing to ask doesn't end a claim that its tab hasn't heard of" {
  var project = two_people()
  tab = open_with(project)
  click_row(tab, "Map")
  expect project.take_on(id_of(project.outline, "Zoom"), ana)
  tab.store(:local, "evening", json.encode(Evening(project)), is_heard: false)
  tab.click("Delete")
  expect tab.texts(role(:alert)) == [Conflict.claims_changed.message()]
  tab.click("Delete")
  expect tab.is_visible("This also ends 1 claim that volunteers have made.")
}
