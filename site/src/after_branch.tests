// How a task that comes after a whole branch shows across the page.
import test_tabs { BrowserTab, css, role }
import ./pages {
  Return, add_task, add_volunteer, card_lines, choose_earlier, click_row, come_back, edit_row,
  linked_rows, open_with, paste, set_status, task_lines,
}
import ./project { Project }

with test_tabs

const publish_text = """
  Site 15m
    Publish 30m
      after: Data
  Data 5m
    Export 10m
    Checks 5m
      Verify 20m #sql
  """

// This is how the list of branches writes it.
const checks = "\u{2003}Checks"

fn open_with_cy() -> BrowserTab {
  tab = open_with(Project("Blank"))
  paste(tab, publish_text)
  add_volunteer(tab, "Cy", 120, skill: "sql")
  tab
}

fn times(tab: BrowserTab) -> List<Text> { tab.texts(css(".figures strong")) }

fn expect_cy_has_everything(tab: BrowserTab) {
  expect task_lines(tab) == ["Publish: Cy", "Export: Cy", "Verify: Cy"]
  expect times(tab) == ["85 of 120 min"]
  expect linked_rows(tab) == ["Publish after Data (2 tasks left)"]
  expect card_lines(tab) == [
    "0:00 Read up on Data",
    "0:05 Export",
    "0:15 Read up on Checks",
    "0:20 Verify",
    "0:40 Read up on Site",
    "0:55 Publish",
  ]
}

test "a task is on its card after all of the branch, and is so after a reload or from a file" {
  tab = open_with_cy()
  for way in Return.all { expect_cy_has_everything(come_back(tab, way)) }
}

test "a branch holds a task up, and is named, until none of its tasks is left" {
  tab = open_with_cy()
  tab.click("Edit Cy")
  tab.click("Remove: sql")
  tab.click("Save")
  expect task_lines(tab) == ["Publish: held up", "Export: Cy", "Verify: needs a skill"]
  expect times(tab) == ["15 of 120 min"]
  expect tab.texts(css(".leftovers p"))[1..] == ["Waits for Data (2 tasks left)."]

  set_status(tab, "Verify", "Done earlier")
  expect task_lines(tab) == ["Publish: Cy", "Export: Cy", "Verify: done"]
  expect times(tab) == ["60 of 120 min"]
  expect linked_rows(tab) == ["Publish after Data (1 task left)"]

  set_status(tab, "Export", "Done earlier")
  expect task_lines(tab) == ["Publish: Cy", "Export: done", "Verify: done"]
  expect times(tab) == ["45 of 120 min"] and linked_rows(tab).is_empty()
}

fn expect_map_holds_publish_up(tab: BrowserTab) {
  expect task_lines(tab)[0] == "Publish: held up" and times(tab) == ["40 of 120 min"]
  expect linked_rows(tab) == ["Publish after Data (3 tasks left)"]
}

test "a task that's added to the branch counts, until it's moved out" {
  tab = open_with_cy()
  add_task(tab, checks, "Map", 25, skill: "design")
  expect_map_holds_publish_up(tab)
  edit_row(tab, "Map", "Inside", "Site")
  expect task_lines(tab)[0] == "Publish: Cy" and times(tab) == ["85 of 120 min"]
  tab.click("Undo")
  expect_map_holds_publish_up(tab)
}

test "a task that's pasted or dragged into the branch counts" {
  tab = open_with_cy()
  tab.click("Paste an outline")
  tab.type("Outline as text", "Map 25m #design")
  is_dragged = each(false, true)
  if not is_dragged { tab.type("Inside", checks) }
  tab.click("Add")
  if is_dragged {
    tab.drag(css(".title", text: "Map"), css(".title", text: "Checks"))
  }

  expect_map_holds_publish_up(tab)
}

test "a held-up claim names the branch's tasks, and adds none of its reading" {
  tab = open_with_cy()
  add_volunteer(tab, "Di", 45)
  set_status(tab, "Publish", "Claimed by Di")
  expect tab.texts(css(".line:has(.held-up) .title")) == ["Publish"]
  expect times(tab) == ["40 of 120 min", "45 of 45 min"]
  awaited = "for Export, which Cy has, and for Verify, which Cy has"
  expect tab.texts(css(".member .held-up")) == ["Claimed work waits {awaited}"]
  tab.click("Handout cards")
  expect tab.texts(css(".held-up")) == ["Waits {awaited}."]
}

test "renaming the branch keeps the link, deleting it drops that, and Undo brings both back" {
  tab = open_with_cy()
  edit_row(tab, "Data", "Title", "Tables")
  expect linked_rows(tab) == ["Publish after Tables (2 tasks left)"]
  click_row(tab, "Tables")
  tab.click("Delete")
  expect linked_rows(tab).is_empty() and times(tab) == ["45 of 120 min"]
  tab.click("Undo")
  expect linked_rows(tab) == ["Publish after Tables (2 tasks left)"]
  expect times(tab) == ["85 of 120 min"]
}

test "a pasted line names a branch, unless a task or a second branch has its title" {
  announce = "Announce 10m\n  after: Checks"
  tab = open_with_cy()
  paste(tab, announce)
  expect linked_rows(tab)[1..] == ["Announce after Checks (1 task left)"]
  expect times(tab) == ["95 of 120 min"]

  tab.click("Undo")
  add_task(tab, "Site", "Checks", 5)
  paste(tab, announce)
  expect linked_rows(tab)[1..] == ["Announce after Site › Checks"]

  for _ in 0..2 { tab.click("Undo") }
  tab.click("Add a branch")
  tab.type("Title", "Checks")
  tab.type("Inside", "Site")
  tab.click("Add")
  paste(tab, announce)
  expect tab.texts(role(:alert))
    == ["Nothing was added. Line 2 names “Checks”, but 2 branches have that title."]
}

test "after a split, just the first part comes after the branch" {
  tab = open_with_cy()
  edit_row(tab, "Publish", "Minutes of work", "200")
  tab.click("Split in 2: Publish")
  expect linked_rows(tab) == [
    "Publish, part 1 of 2 after Data (2 tasks left)",
    "Publish, part 2 of 2 after Publish, part 1 of 2",
  ]
  expect task_lines(tab)[..2] == ["Publish, part 1 of 2: held up", "Publish, part 2 of 2: held up"]
  expect times(tab) == ["40 of 120 min"]
}

test "a title that's typed and not picked is the row's third name" {
  tab = open_with_cy()
  tab.click("Add a task")
  tab.type("Title", "Announce")
  tab.type("Minutes of work", "10")
  tab.type("Inside", "Site")
  for name in ["Publish", "Export"] { choose_earlier(tab, name) }
  tab.click("Add")
  edit_row(tab, "Announce", "Comes after", "Verify")
  expect linked_rows(tab)[1..] == ["Announce after Publish, Export and Verify"]
}
