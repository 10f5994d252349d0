// What someone has read tonight stays as it was, whatever is edited afterward.
import test_tabs { BrowserTab, css, open_tab, role }
import ./pages {
  Return, card_lines, click_row, come_back, edit_row, open_with_ana, open_with_save, set_status,
  task_lines,
}

with test_tabs

const map_and_data = """
  Map 20m
    Pins 30m
    Zoom 10m
  Data 15m
    > Never edit stops.csv by hand.
    Clean 20m
  """

fn with_pins_done(text: Str, minutes: Int = 120) -> BrowserTab {
  tab = open_with_ana(text, minutes: minutes)
  set_status(tab, "Pins", "Done tonight by Ana")
  tab
}

fn figures(tab: BrowserTab) -> Text { tab.texts(css(".figures"))[0] }

fn toggle_known(tab: BrowserTab, branch: Str) {
  tab.click("Edit Ana")
  tab.click("Knows {branch}")
  tab.click("Save")
}

test "a done task that's moved leaves its reading done, and its new branch unread" {
  var tab = with_pins_done(map_and_data)
  edit_row(tab, "Pins", "Inside", "Data")
  tab = come_back(tab, each(Return.all))
  expect figures(tab) == "95 of 120 min · 35 reading, 60 work · 50 min spent"
  expect tab.texts(css(".totals dd")) == ["2 of 2", "1 h", "35 min", "20 min"]
  expect card_lines(tab) == ["0:50 Zoom", "1:00 Read up on Data", "1:15 Clean"]
  tab.click("Handout cards")
  expect tab.texts(css(".notes")) == ["Never edit stops.csv by hand."]
  expect tab.texts(css(".known")) == ["You can skip the reading for Map."]

  tab.click("Wrap up")
  tab.click("Finish the evening")
  tab.click("Plan")
  tab.click("Edit Ana")
  expect tab.is_checked("Knows Map") and not tab.is_checked("Knows Data")
}

test "reading stays spent when its branch is left or deleted, until its task is reopened" {
  tab = with_pins_done("Map 20m\n  Pins 40m\nPoster 50m", minutes: 90)
  spent = "60 of 90 min · 20 reading, 40 work · 60 min spent"
  edit_row(tab, "Pins", "Inside", "No branch")
  expect figures(tab) == spent and task_lines(tab).has("Poster: no room")

  click_row(tab, "Map")
  tab.click("Delete")
  expect figures(tab) == spent and task_lines(tab).has("Poster: no room")
  expect tab.texts(css(".totals dd")) == ["0 of 1", "40 min", "20 min", "0 min"]

  set_status(tab, "Pins", "Open")
  expect figures(tab) == "90 of 90 min · 0 reading, 90 work"
  expect task_lines(tab) == ["Poster: Ana", "Pins: Ana"]
  tab.click("Undo")
  expect figures(tab) == spent
}

test "ticking a branch gives no time back, and correcting the task's minutes does" {
  tab = with_pins_done("Map 40m\n  Pins 50m\nPoster 70m")
  toggle_known(tab, "Map")
  expect figures(tab) == "90 of 120 min · 40 reading, 50 work · 90 min spent"
  expect task_lines(tab)[1] == "Poster: no room"

  edit_row(tab, "Pins", "Minutes of work", "10")
  expect figures(tab) == "120 of 120 min · 40 reading, 80 work · 50 min spent"
  expect task_lines(tab)[1] == "Poster: Ana"
}

test "a heading that's given reading hasn't been read, and then counts at the minutes that it had" {
  tab = with_pins_done("Map\n  Pins 30m\n  Zoom 10m")
  edit_row(tab, "Map", "Minutes of reading", "20")
  expect figures(tab) == "60 of 120 min · 20 reading, 40 work · 30 min spent"
  expect card_lines(tab) == ["0:30 Read up on Map", "0:50 Zoom"]

  set_status(tab, "Zoom", "Done tonight by Ana")
  edit_row(tab, "Map", "Minutes of reading", "45")
  expect figures(tab) == "60 of 120 min · 20 reading, 40 work · 60 min spent"
}

test "a branch that was known, and is then unticked, has yet to be read" {
  tab = open_with_ana("Map 20m\n  Pins 30m\n  Zoom 10m")
  toggle_known(tab, "Map")
  set_status(tab, "Pins", "Done tonight by Ana")
  toggle_known(tab, "Map")
  expect figures(tab) == "60 of 120 min · 20 reading, 40 work · 30 min spent"
  expect card_lines(tab) == ["0:30 Read up on Map", "0:50 Zoom"]
}

test "reading that two tasks needed keeps its first minutes until neither is done" {
  tab = with_pins_done("Map 20m\n  Pins 30m\n  Zoom 10m")
  edit_row(tab, "Map", "Minutes of reading", "45")
  set_status(tab, "Zoom", "Done tonight by Ana")
  set_status(tab, "Pins", "Open")
  expect figures(tab) == "60 of 120 min · 20 reading, 40 work · 30 min spent"

  click_row(tab, "Zoom")
  tab.click("Delete")
  expect figures(tab) == "75 of 120 min · 45 reading, 30 work"
}

test "a tick on a list that was left open doesn't teach the branch that a done task was moved to" {
  first = open_with_ana(map_and_data)
  first.click("Wrap up")
  first.click(role(:checkbox, "Pins"))
  second = open_tab("/")
  set_status(second, "Pins", "Done tonight by Ana")
  edit_row(second, "Pins", "Inside", "Data")
  if each(false, true) {
    second.click("Wrap up")
    second.click("Finish the evening")
  }

  first.click("Finish the evening")
  first.click("Edit Ana")
  expect first.is_checked("Knows Map") and not first.is_checked("Knows Data")
}

// The page saved this before it kept what was read. Ana has done Pins, and knows Atlas.
const older_save = [
  `{"project":{"title":"Tuesday","outline":{"rows":[`,
  `{"id":1,"depth":0,"item":{"kind":"branch","title":"Atlas","minutes":5,"skills":[],"notes":""}},`,
  `{"id":2,"depth":1,"item":{"kind":"branch","title":"Map","minutes":20,"skills":[],"notes":""}},`,
  `{"id":3,"depth":2,"item":{"kind":"task","title":"Pins","minutes":40,"skills":[],"notes":""}},`,
  `{"id":4,"depth":2,"item":{"kind":"task","title":"Zoom","minutes":10,"skills":[],"notes":""}}`,
  `],"next_id":5},"volunteers":[[1,`,
  `{"name":"Ana","minutes":90,"skills":[],"knows":[1],"is_here":true,"color":0}`,
  `]],"owners":[],"finished":[3],"doers":[[3,1]],"links":[],"next_id":2},`,
  `"offers":[{"task":3,"to":1},{"task":4,"to":1}]}`,
].join("")

test "an older save opens with the times that it had, and keeps them through an edit" {
  tab = open_with_save(older_save)
  expect figures(tab) == "70 of 90 min · 20 reading, 50 work · 60 min spent"
  expect tab.texts(css(".totals dd")) == ["1 of 1", "50 min", "20 min", "30 min"]

  edit_row(tab, "Pins", "Inside", "No branch")
  tab.reload()
  expect figures(tab) == "70 of 90 min · 20 reading, 50 work · 60 min spent"
}
