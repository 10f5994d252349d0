// Every way of closing a loop is refused, and the page names the tasks and branches in it.
import json
import test_tabs { css, open_tab, role }
import ./evening { Evening }
import ./helpers { flyer_night, publish_night }
import ./pages {
  add_task, choose_earlier, click_row, linked_rows, open_file, open_with, outline_shape, set_status,
  two_people,
}

with test_tabs

test "a loop is refused and named, even through a finished task" {
  tab = open_with(flyer_night())
  if each(false, true) { set_status(tab, "Translate", "Done earlier") }
  before = tab.stored(:local, "evening")
  click_row(tab, "Design")
  choose_earlier(tab, "Print")
  tab.click("Save")
  expect tab.texts(role(:alert)) == [
    "That would make a loop: Design comes after Print, which comes after Translate, which comes after Design.",
  ]
  expect tab.stored(:local, "evening") == before
}

type Closer = own_branch | link | move | new_task

test "a loop through a branch is refused and named, however a form closes it" {
  tab = open_with(publish_night())
  before = tab.stored(:local, "evening")
  steps = match each(Closer.all) {
    :own_branch => {
      click_row(tab, "Publish")
      choose_earlier(tab, "Site (branch)")
      "Publish comes after Site, which holds Publish"
    }
    :link => {
      click_row(tab, "Verify")
      choose_earlier(tab, "Publish")
      "Verify comes after Publish, which comes after Data, which holds Verify"
    }
    :move => {
      click_row(tab, "Site")
      tab.type("Inside", "\u{2003}Checks")
      "Publish comes after Data, which holds Publish"
    }
    :new_task => {
      tab.click("Add a task")
      tab.type("Inside", "\u{2003}Checks")
      tab.type("Title", "Map")
      choose_earlier(tab, "Site (branch)")
      "Map comes after Site, which holds Publish, which comes after Data, which holds Map"
    }
  }

  tab.click(css("dialog .primary"))
  expect tab.texts(role(:alert)) == ["That would make a loop: {steps}."]
  expect tab.stored(:local, "evening") == before
}

test "a row that's dragged into a branch that it comes after stays put, and the page says why" {
  tab = open_with(publish_night())
  tab.drag(css(".title", text: "Publish"), css(".title", text: "Checks"))
  expect tab.is_visible("That would make a loop: Publish comes after Data, which holds Publish.")
  expect outline_shape(tab) == "Site .Publish Data .Export .Checks ..Verify"
  expect tab.is_disabled("Undo")
}

test "a loop that depends on the branch that's pasted into is pointed out, and nothing is added" {
  tab = open_with(publish_night())
  tab.click("Paste an outline")
  tab.type("Outline as text", "Map 25m\n  after: Publish")
  expect tab.texts(css(".preview")) == ["That's 0 branches and 1 task, with 25 min of work."]
  tab.type("Inside", "Data")
  problem =
    "Line 2 would make a loop: Map comes after Publish, which comes after Data, which holds Map."
  expect tab.texts(css(".preview")) == [problem]
  tab.click("Add")
  expect tab.texts(role(:alert)) == ["Nothing was added. {problem}"]
  expect outline_shape(tab) == "Site .Publish Data .Export .Checks ..Verify"
}

test "a form that was left open can't close a loop with a move in another tab" {
  first = open_with(two_people())
  click_row(first, "Zoom")
  choose_earlier(first, "Data (branch)")
  second = open_tab("/")
  click_row(second, "Map")
  second.type("Inside", "\u{2003}Data")
  second.click("Save")
  first.click("Save")
  expect first.texts(role(:alert))
    == ["That would make a loop: Zoom comes after Data, which holds Zoom."]
  expect linked_rows(second).is_empty()
}

test "a form that was left open can't close a loop with a link from another tab" {
  first = open_with(flyer_night())
  add_task(first, "Flyer", "Post", 15)
  click_row(first, "Design")
  choose_earlier(first, "Post")
  second = open_tab("/")
  click_row(second, "Post")
  choose_earlier(second, "Design")
  second.click("Save")
  first.click("Save")
  expect first.texts(role(:alert))
    == ["That would make a loop: Design comes after Post, which comes after Design."]
  expect linked_rows(second)
    == ["Print after Translate", "Translate after Design", "Post after Design"]
}

test "a file with a loop, or in which a task comes after its own branch, isn't opened" {
  link = each(`{"task":4,"after":2},`, `{"task":2,"after":1},`)
  tab = open_with(two_people())
  open_file(tab, json.encode(Evening(flyer_night())).replace(`"links":[`, `"links":[` + link).bytes)
  expect tab.has_text(role(:alert), "Nothing has changed.")
  expect outline_shape(tab) == "Atlas .Map ..Zoom ..Pins .Data ..Clean ..Import Poster"
}
