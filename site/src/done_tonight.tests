// Work that's done tonight: the time that it takes, and the reading that stays read after an edit.
import test_tabs { BrowserTab, css }
import ./helpers { map_night }
import ./pages {
  Return, add_volunteer, bar_pieces, card_lines, click_row, come_back, edit_row, map_and_data,
  open_with, open_with_ana, set_minutes, set_status, task_lines,
}

with test_tabs

fn with_pins_done(tab: BrowserTab) -> BrowserTab {
  set_status(tab, "Pins", "Done tonight by Ana")
  tab
}

fn figures(tab: BrowserTab) -> List<Text> { tab.texts(css(".figures")) }

fn toggle_known(tab: BrowserTab, branch: Str) {
  tab.click("Edit Ana")
  tab.click("Knows {branch}")
  tab.click("Save")
}

test "finishing a task doesn't give its time back" {
  tab = with_pins_done(open_with(map_night()))
  expect task_lines(tab)[1..] == ["Legend: Ana", "Search: no room"]
}

test "the time spent shows in the entry, the totals and the card, and is saved" {
  tab = come_back(with_pins_done(open_with(map_night())), each(Return.all))
  expect task_lines(tab) == ["Pins: done tonight by Ana", "Legend: Ana", "Search: no room"]
  expect figures(tab) == ["90 of 90 min · 20 reading, 70 work · 60 min spent"]
  expect tab.texts(css(".totals dd")) == ["1 of 2", "1 h 10 min", "20 min", "20 min"]
  expect bar_pieces(tab, 0, 90.0) == [60.0, 30.0]

  tab.click("Handout cards")
  expect tab.texts(css(".what")) == ["Legend"] and tab.texts(css(".start")) == ["1:00"]
  expect tab.texts(css(".total")) == ["90 of 90 min"]
  expect tab.texts(css(".finish"))
    == ["That's 1 h 30 min in all, counting the 1 h that you've spent."]
  expect tab.texts(css(".known")) == ["You can skip the reading for Map."]
}

test "proposals go by the time that's left, and with nothing left there's no card" {
  tab = with_pins_done(open_with(map_night()))
  set_minutes(tab, "Ana", 150)
  expect task_lines(tab)[1..] == ["Legend: Ana", "Search: Ana"]
  expect tab.texts(css(".figures strong")) == ["150 of 150 min"]

  set_minutes(tab, "Ana", 89)
  expect task_lines(tab)[1..] == ["Legend: no room", "Search: no room"]
  expect figures(tab) == ["60 of 89 min · 20 reading, 40 work · 60 min spent"]
  tab.click("Handout cards")
  expect tab.count(css(".handout")) == 0 and tab.is_disabled("Print cards")
  expect not tab.is_disabled("Wrap up")
}

test "too large, and the split on offer, go by the whole evening" {
  tab = with_pins_done(open_with(map_night()))
  set_minutes(tab, "Ana", 70)
  expect task_lines(tab)[1..] == ["Legend: no room", "Search: too large"]
  expect tab.is_visible("Ana comes closest, but would need 80 min with its reading, and has 70.")
  expect tab.is_visible("Split in 2: Search")
}

test "the time that someone spent still counts after they leave, and their claims don't" {
  tab = with_pins_done(open_with(map_night()))
  tab.click("Claim Ana's bundle")
  tab.click("Ana is here")
  expect figures(tab) == ["Away, and keeps 1 claimed task · 60 min spent"]
  expect tab.texts(css(".totals dd")) == ["0 of 2", "40 min", "20 min", "0 min"]
  tab.click("Release Ana's bundle")
  expect figures(tab) == ["Away · 60 min spent"]
}

test "a task that's done earlier or is deleted takes nobody's time, and teaches nothing" {
  tab = with_pins_done(open_with(map_night()))
  if each(true, false) {
    set_status(tab, "Pins", "Done earlier")
  } else {
    click_row(tab, "Pins")
    tab.click("Delete")
  }

  expect figures(tab) == ["80 of 90 min · 20 reading, 60 work"]
  tab.click("Handout cards")
  expect tab.texts(css(".what")) == ["Read up on Map", "Search"]
  expect tab.texts(css(".start")) == ["0:00", "0:20"]
}

test "done and claimed work that runs over is pointed out, and the claim stays" {
  tab = open_with(map_night())
  set_status(tab, "Search", "Done tonight by Ana")
  expect task_lines(tab)
    == ["Pins: claimed by Ana", "Legend: no room", "Search: done tonight by Ana"]
  expect figures(tab)
    == ["120 of 90 min · 20 reading, 100 work · 80 min spent Tonight's work runs 30 min over"]
}

test "a done task that's moved leaves its reading done, and its new branch unread" {
  var tab = with_pins_done(open_with_ana(map_and_data))
  edit_row(tab, "Pins", "Inside", "Data")
  tab = come_back(tab, each(Return.all))
  expect figures(tab) == ["95 of 120 min · 35 reading, 60 work · 50 min spent"]
  expect tab.texts(css(".totals dd")) == ["2 of 2", "1 h", "35 min", "20 min"]
  expect card_lines(tab) == ["0:50 Zoom", "1:00 Read up on Data", "1:15 Clean"]
  tab.click("Handout cards")
  expect tab.texts(css(".notes")) == ["Never edit stops.csv by hand."]
  expect tab.texts(css(".known")) == ["You can skip the reading for Map."]

  tab.click("Wrap up")
  tab.click("Finish the evening")
  tab.click("Plan")
  tab.click("Edit Ana")
  expect tab.is_checked("Knows Map") and not tab.is_checked("Knows Data")
}

test "reading stays spent when its branch is left or deleted, until its task is reopened" {
  tab = with_pins_done(open_with_ana("Map 20m\n  Pins 40m\nPoster 50m", minutes: 90))
  spent = "60 of 90 min · 20 reading, 40 work · 60 min spent"
  edit_row(tab, "Pins", "Inside", "No branch")
  expect figures(tab) == [spent] and task_lines(tab).has("Poster: no room")

  click_row(tab, "Map")
  tab.click("Delete")
  expect figures(tab) == [spent] and task_lines(tab).has("Poster: no room")
  expect tab.texts(css(".totals dd")) == ["0 of 1", "40 min", "20 min", "0 min"]

  set_status(tab, "Pins", "Open")
  expect figures(tab) == ["90 of 90 min · 0 reading, 90 work"]
  expect task_lines(tab) == ["Poster: Ana", "Pins: Ana"]
  tab.click("Undo")
  expect figures(tab) == [spent]
}

test "ticking a branch gives no time back, and correcting the task's minutes does" {
  tab = with_pins_done(open_with_ana("Map 40m\n  Pins 50m\nPoster 70m"))
  toggle_known(tab, "Map")
  expect figures(tab) == ["90 of 120 min · 40 reading, 50 work · 90 min spent"]
  expect task_lines(tab)[1] == "Poster: no room"

  edit_row(tab, "Pins", "Minutes of work", "10")
  expect figures(tab) == ["120 of 120 min · 40 reading, 80 work · 50 min spent"]
  expect task_lines(tab)[1] == "Poster: Ana"
}

test "a heading that's given reading hasn't been read, and then counts at the minutes that it had" {
  tab = with_pins_done(open_with_ana("Map\n  Pins 30m\n  Zoom 10m"))
  edit_row(tab, "Map", "Minutes of reading", "20")
  expect figures(tab) == ["60 of 120 min · 20 reading, 40 work · 30 min spent"]
  expect card_lines(tab) == ["0:30 Read up on Map", "0:50 Zoom"]

  set_status(tab, "Zoom", "Done tonight by Ana")
  edit_row(tab, "Map", "Minutes of reading", "45")
  expect figures(tab) == ["60 of 120 min · 20 reading, 40 work · 60 min spent"]
}

test "a branch that was known, and is then unticked, has yet to be read" {
  tab = open_with_ana("Map 20m\n  Pins 30m\n  Zoom 10m")
  toggle_known(tab, "Map")
  set_status(tab, "Pins", "Done tonight by Ana")
  toggle_known(tab, "Map")
  expect figures(tab) == ["60 of 120 min · 20 reading, 40 work · 30 min spent"]
  expect card_lines(tab) == ["0:30 Read up on Map", "0:50 Zoom"]
}

test "reading that two tasks needed keeps its first minutes until neither is done" {
  tab = with_pins_done(open_with_ana("Map 20m\n  Pins 30m\n  Zoom 10m"))
  edit_row(tab, "Map", "Minutes of reading", "45")
  set_status(tab, "Zoom", "Done tonight by Ana")
  set_status(tab, "Pins", "Open")
  expect figures(tab) == ["60 of 120 min · 20 reading, 40 work · 30 min spent"]

  click_row(tab, "Zoom")
  tab.click("Delete")
  expect figures(tab) == ["75 of 120 min · 45 reading, 30 work"]
}

test "each person reads a branch at their own first minutes, and a removal can be undone" {
  tab = open_with_ana("Map 20m\n  Pins 30m\n  Zoom 10m")
  add_volunteer(tab, "Bo", 120)
  set_status(tab, "Pins", "Done tonight by Ana")
  edit_row(tab, "Map", "Minutes of reading", "45")
  set_status(tab, "Zoom", "Done tonight by Bo")
  expect figures(tab) == [
    "50 of 120 min · 20 reading, 30 work · 50 min spent",
    "55 of 120 min · 45 reading, 10 work · 55 min spent",
  ]

  set_status(tab, "Pins", "Done tonight by Bo")
  handed_over: List<Text> = [
    "Nothing that's left fits their skills and 120 min",
    "85 of 120 min · 45 reading, 40 work · 85 min spent",
  ]
  expect figures(tab) == handed_over

  tab.click("Edit Bo")
  tab.click("Remove")
  expect task_lines(tab) == ["Pins: done", "Zoom: done"]
  expect tab.texts(css(".totals dd"))[1..3] == ["0 min", "0 min"]
  tab.click("Undo")
  expect figures(tab) == handed_over
}

test "a form that moves a task and marks it done has its volunteer read the new branch" {
  tab = open_with_ana(map_and_data)
  click_row(tab, "Pins")
  tab.type("Inside", "Data")
  tab.type("Status", "Done tonight by Ana")
  tab.click("Save")
  expect figures(tab) == ["95 of 120 min · 35 reading, 60 work · 45 min spent"]
  expect card_lines(tab) == ["0:45 Read up on Map", "1:05 Zoom", "1:15 Clean"]
  tab.click("Handout cards")
  expect tab.texts(css(".known")) == ["You can skip the reading for Data."]
}

test "a branch with a note and no time is read, then skipped, and known after a wrap-up" {
  tab = open_with_ana("Keys\n  > Ask for the key.\n  Unlock 10m\n  Sweep 20m")
  expect card_lines(tab) == ["0:00 Read up on Keys", "0:00 Unlock", "0:10 Sweep"]
  set_status(tab, "Unlock", "Done tonight by Ana")
  expect card_lines(tab) == ["0:10 Sweep"]
  tab.click("Handout cards")
  expect tab.texts(css(".known")) == ["You can skip the reading for Keys."]

  tab.click("Wrap up")
  tab.click("Finish the evening")
  expect card_lines(tab) == ["0:00 Sweep"]
  tab.click("Edit Ana")
  expect tab.is_checked("Knows Keys")
}
