// How a task that comes after other tasks, or after a branch, is cut and shown. The field that
// makes such a link is in after_field.tests, and links that are refused are in loops.tests.
import test_tabs { BrowserTab, css, role }
import ./helpers { flyer_night }
import ./pages {
  Return, add_task, add_volunteer, bar_pieces, card_lines, choose_earlier, click_row, come_back,
  edit_row, linked_rows, open_with, open_with_ana, open_with_cy, paste, pick, set_minutes,
  set_status, site_text, task_lines, two_people,
}
import ./project { Project }

with test_tabs

// This is how the list of branches writes it.
const checks = "\u{2003}Checks"

fn times(tab: BrowserTab) -> List<Text> { tab.texts(css(".figures strong")) }

fn expect_only_design_handed_out(tab: BrowserTab) {
  expect task_lines(tab) == ["Print: held up", "Translate: held up", "Design: Ana"]
  expect tab.texts(css(".figures")) == [
    "50 of 120 min · 10 reading, 40 work",
    "Nothing to do yet · Work that would fit them is held up",
  ]
  expect tab.texts(css(".leftovers strong")) == ["Print", "Translate"]
  expect tab.texts(css(".leftovers p"))
    == ["Waits for Translate, which nobody has.", "Waits for Design, which Ana has."]
  tab.click("Handout cards")
  expect tab.texts(css(".handout h2")) == ["Ana"]
}

test "work that waits for somebody else's is held up, and is so after it's saved" {
  tab = come_back(open_with(flyer_night()), each(Return.all))
  expect_only_design_handed_out(tab)
}

test "work is handed out as what it waits for is done, and is held up again if that's reopened" {
  tab = open_with(flyer_night())
  set_status(tab, "Design", "Done tonight by Ana")
  expect task_lines(tab)[..2] == ["Print: Bo", "Translate: Bo"]
  expect times(tab)[1] == "55 of 60 min"
  set_status(tab, "Translate", "Done tonight by Bo")
  expect task_lines(tab)[0] == "Print: Bo"
  tab.reload()
  expect task_lines(tab)[0] == "Print: Bo"

  for title in each(["Design", "Translate"], ["Translate", "Design"]) {
    set_status(tab, title, "Open")
  }

  expect_only_design_handed_out(tab)
}

test "a split's parts hold each other up, a delete makes no new link, and Undo brings both back" {
  tab = open_with(flyer_night())
  edit_row(tab, "Design", "Minutes of work", "200")
  expect task_lines(tab)[1..] == ["Translate: held up", "Design: too large"]

  tab.click("Split in 2: Design")
  expect task_lines(tab)[2..] == ["Design, part 1 of 2: Ana", "Design, part 2 of 2: held up"]
  expect times(tab) == ["110 of 120 min"]
  after_split = linked_rows(tab)
  expect after_split[1..]
    == ["Translate after Design, part 2 of 2", "Design, part 2 of 2 after Design, part 1 of 2"]

  click_row(tab, "Design, part 2 of 2")
  tab.click("Delete")
  expect linked_rows(tab) == ["Print after Translate"]
  expect task_lines(tab)[..2] == ["Print: Bo", "Translate: Bo"]
  tab.click("Undo")
  expect linked_rows(tab) == after_split
}

test "one person can have a whole chain, in its order, and never a task without those before it" {
  tab = open_with(flyer_night())
  tab.click("Edit Ana")
  tab.type("Skills they have", "spanish")
  tab.click("Save")
  expect times(tab) == ["95 of 120 min"]
  expect card_lines(tab) == ["0:00 Read up on Flyer", "0:10 Design", "0:50 Translate", "1:15 Print"]
  for screen in ["Handout cards", "Plan"] {
    tab.click(screen)
    expect bar_pieces(tab, 0, 120.0) == [10.0, 40.0, 25.0, 20.0]
  }

  set_minutes(tab, "Ana", 74)
  expect task_lines(tab) == ["Print: held up", "Translate: held up", "Design: Ana"]
}

test "work that's been freed is on its card in order" {
  tab = open_with(flyer_night())
  set_status(tab, "Design", "Done tonight by Ana")
  expect card_lines(tab) == ["0:00 Read up on Flyer", "0:10 Translate", "0:35 Print"]
}

test "a pasted link across branches is cut as one, with each reading just before its first task" {
  tab = open_with(Project("Blank"))
  paste(tab, site_text)
  add_volunteer(tab, "Cy", 60)
  expect card_lines(tab)
    == ["0:00 Read up on Data", "0:05 Export", "0:15 Read up on Site", "0:30 Publish"]
  expect task_lines(tab)[1] == "Tidy: no room"

  set_minutes(tab, "Cy", 95)
  expect card_lines(tab)
    == ["0:00 Read up on Site", "0:15 Tidy", "0:50 Read up on Data", "0:55 Export", "1:05 Publish"]
}

test "a held-up claim stays, is marked, goes last on its card, and holds up what comes after it" {
  tab = open_with(flyer_night())
  set_minutes(tab, "Bo", 120)
  add_task(tab, "Flyer", "Post", 15, skill: "spanish")
  set_status(tab, "Translate", "Claimed by Bo")
  expect task_lines(tab)
    == ["Print: held up", "Translate: claimed by Bo", "Design: Ana", "Post: Bo"]
  expect times(tab)[1] == "50 of 120 min"
  expect card_lines(tab)[2..] == ["0:00 Read up on Flyer", "0:10 Post", "0:25 Translate"]
  expect tab.texts(css(".line:has(.held-up) .title")) == ["Translate"]
  expect tab.texts(css(".member .held-up")) == ["Claimed work waits for Design, which Ana has"]
  expect tab.texts(css(".leftovers p")) == ["Waits for Translate, which Bo has."]
  tab.click("Handout cards")
  expect tab.texts(css("li:has(.held-up) .what")) == ["Translate"]
  expect tab.texts(css(".held-up")) == ["Waits for Design, which Ana has."]

  tab.click("Plan")
  set_status(tab, "Design", "Done earlier")
  expect tab.count(css(".held-up")) == 0 and task_lines(tab)[0] == "Print: Bo"
  tab.click("Handout cards")
  expect tab.count(css(".held-up")) == 0 and tab.count(css(".handout")) == 1
}

test "a claim names all that it waits for outside its bundle, and nothing inside" {
  tab = open_with(flyer_night())
  set_status(tab, "Print", "Claimed by Bo")
  expect tab.texts(css(".member .held-up"))
    == ["Claimed work waits for Translate, which nobody has, and for Design, which Ana has"]

  set_status(tab, "Translate", "Claimed by Bo")
  expect tab.texts(css(".line:has(.held-up) .title")) == ["Print", "Translate"]
  expect tab.texts(css(".member .held-up")) == ["Claimed work waits for Design, which Ana has"]
  expect card_lines(tab)[3..] == ["0:10 Translate", "0:35 Print"]

  set_status(tab, "Design", "Claimed by Bo")
  expect tab.count(css(".held-up")) == 0
}

test "a row lists three names with a comma" {
  tab = open_with(two_people())
  click_row(tab, "Zoom")
  for name in ["Poster", "Pins", "Clean"] { choose_earlier(tab, name) }
  tab.click("Save")
  expect linked_rows(tab) == ["Zoom after Pins, Clean and Poster"]
}

test "in the example, the translations wait for the flyer until it's wrapped up" {
  tab = open_with(flyer_night())
  pick(tab, "Load the example")
  tab.click("Load it")
  expect linked_rows(tab) == ["Spanish", "Somali"].map(language => {
    "Translate the flyer into {language} after Design a flyer for shelters"
  })

  expect task_lines(tab).has("Translate the flyer into Spanish: held up")
  expect task_lines(tab).has("Translate the flyer into Somali: needs a skill")

  tab.click("Wrap up")
  tab.click(role(:checkbox, "Design a flyer for shelters"))
  tab.click("Finish the evening")
  expect task_lines(tab).has("Translate the flyer into Spanish: Rosa")
}

fn expect_cy_has_everything(tab: BrowserTab) {
  expect task_lines(tab) == ["Publish: Cy", "Export: Cy", "Verify: Cy"]
  expect times(tab) == ["85 of 120 min"]
  expect linked_rows(tab) == ["Publish after Data (2 tasks left)"]
  expect card_lines(tab) == [
    "0:00 Read up on Data",
    "0:05 Export",
    "0:15 Read up on Checks",
    "0:20 Verify",
    "0:40 Read up on Site",
    "0:55 Publish",
  ]
}

test "a task is on its card after all of the branch, and is so after a reload or from a file" {
  tab = open_with_cy()
  for way in Return.all { expect_cy_has_everything(come_back(tab, way)) }
}

test "a branch holds a task up, and is named, until none of its tasks is left" {
  tab = open_with_cy()
  tab.click("Edit Cy")
  tab.click("Remove: sql")
  tab.click("Save")
  expect task_lines(tab) == ["Publish: held up", "Export: Cy", "Verify: needs a skill"]
  expect times(tab) == ["15 of 120 min"]
  expect tab.texts(css(".leftovers p"))[1..] == ["Waits for Data (2 tasks left)."]

  set_status(tab, "Verify", "Done earlier")
  expect task_lines(tab) == ["Publish: Cy", "Export: Cy", "Verify: done"]
  expect times(tab) == ["60 of 120 min"]
  expect linked_rows(tab) == ["Publish after Data (1 task left)"]

  set_status(tab, "Export", "Done earlier")
  expect task_lines(tab) == ["Publish: Cy", "Export: done", "Verify: done"]
  expect times(tab) == ["45 of 120 min"] and linked_rows(tab).is_empty()
}

fn expect_map_holds_publish_up(tab: BrowserTab) {
  expect task_lines(tab)[0] == "Publish: held up" and times(tab) == ["40 of 120 min"]
  expect linked_rows(tab) == ["Publish after Data (3 tasks left)"]
}

test "a task that's added to the branch counts, until it's moved out" {
  tab = open_with_cy()
  add_task(tab, checks, "Map", 25, skill: "design")
  expect_map_holds_publish_up(tab)
  edit_row(tab, "Map", "Inside", "Site")
  expect task_lines(tab)[0] == "Publish: Cy" and times(tab) == ["85 of 120 min"]
  tab.click("Undo")
  expect_map_holds_publish_up(tab)
}

test "a task that's pasted or dragged into the branch counts" {
  tab = open_with_cy()
  tab.click("Paste an outline")
  tab.type("Outline as text", "Map 25m #design")
  is_dragged = each(false, true)
  if not is_dragged { tab.type("Inside", checks) }
  tab.click("Add")
  if is_dragged {
    tab.drag(css(".title", text: "Map"), css(".title", text: "Checks"))
  }

  expect_map_holds_publish_up(tab)
}

test "a held-up claim names the branch's tasks, and adds none of its reading" {
  tab = open_with_cy()
  add_volunteer(tab, "Di", 45)
  set_status(tab, "Publish", "Claimed by Di")
  expect tab.texts(css(".line:has(.held-up) .title")) == ["Publish"]
  expect times(tab) == ["40 of 120 min", "45 of 45 min"]
  awaited = "for Export, which Cy has, and for Verify, which Cy has"
  expect tab.texts(css(".member .held-up")) == ["Claimed work waits {awaited}"]
  tab.click("Handout cards")
  expect tab.texts(css(".held-up")) == ["Waits {awaited}."]
}

test "renaming the branch keeps the link, deleting it drops that, and Undo brings both back" {
  tab = open_with_cy()
  edit_row(tab, "Data", "Title", "Tables")
  expect linked_rows(tab) == ["Publish after Tables (2 tasks left)"]
  click_row(tab, "Tables")
  tab.click("Delete")
  expect linked_rows(tab).is_empty() and times(tab) == ["45 of 120 min"]
  tab.click("Undo")
  expect linked_rows(tab) == ["Publish after Tables (2 tasks left)"]
  expect times(tab) == ["85 of 120 min"]
}

test "after a split, just the first part comes after the branch" {
  tab = open_with_cy()
  edit_row(tab, "Publish", "Minutes of work", "200")
  tab.click("Split in 2: Publish")
  expect linked_rows(tab) == [
    "Publish, part 1 of 2 after Data (2 tasks left)",
    "Publish, part 2 of 2 after Publish, part 1 of 2",
  ]
  expect task_lines(tab)[..2] == ["Publish, part 1 of 2: held up", "Publish, part 2 of 2: held up"]
  expect times(tab) == ["40 of 120 min"]
}

test "a branch that's emptied holds nothing up, until a task is added to it" {
  tab = open_with_ana("Data\n  Export 10m #sql #css\nPublish 30m\n  after: Data", skill: "sql")
  expect tab.texts(css(".leftovers p"))[0] == "Nobody here has all of these skills: sql, css."
  expect task_lines(tab) == ["Export: needs a skill", "Publish: held up"]

  click_row(tab, "Export")
  tab.click("Delete")
  expect task_lines(tab) == ["Publish: Ana"]
  add_task(tab, "Data", "Verify", 100)
  expect task_lines(tab) == ["Verify: Ana", "Publish: held up"]
  expect linked_rows(tab) == ["Publish after Data (1 task left)"]
}
