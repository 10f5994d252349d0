import test_tabs { css, open_tab, role }
import ./helpers { ana, id_of, map_night }
import ./project { Progress }
import ./pages {
  click_row, edit_row, map_and_data, open_example_over_two_people, open_with, open_with_ana,
  repeated_titles, set_status, task_lines, two_people,
}

with test_tabs

test "what was finished is done, its reading is known, and an unfinished claim stays" {
  tab = open_with(two_people())
  tab.click("Claim Ana's bundle")
  tab.click("Wrap up")
  for title in ["Zoom", "Poster"] { tab.click(role(:checkbox, title)) }
  tab.click("Finish the evening")

  expect task_lines(tab)
    == ["Zoom: done", "Pins: claimed by Ana", "Clean: Bo", "Import: too large", "Poster: done"]

  // Poster is in no branch, so it taught Bo nothing.
  expect tab.texts(css(".figures"))
    == ["40 of 100 min · 0 reading, 40 work", "50 of 88 min · 25 reading, 25 work"]
}

test "ticks that are canceled aren't kept" {
  tab = open_with(two_people())
  tab.click("Wrap up")
  tab.click(role(:checkbox, "Zoom"))
  tab.click("Cancel")
  tab.click("Wrap up")
  tab.click("Finish the evening")
  expect tab.count(role(:dialog)) == 0 and tab.is_disabled("Undo")
}

test "a list that was left open can't finish a task that someone else has claimed since" {
  first = open_with(two_people())
  first.click("Wrap up")
  first.click(role(:checkbox, "Zoom"))
  second = open_tab("/")
  click_row(second, "Zoom")
  second.type("Status", "Claimed by Bo")
  second.click("Save")
  first.click("Finish the evening")
  expect task_lines(first)[0] == "Zoom: claimed by Bo"
  expect first.has_text(css(".toasts"), "Not marked done: Zoom.")
}

test "a list from another project doesn't finish the task that has its id here, and says so" {
  tab = open_example_over_two_people()
  tab.click("Wrap up")
  tab.click(role(:checkbox, "Show shelter and bench icons"))
  tab.click("Take back")
  tab.click("Finish the evening")
  expect task_lines(tab)[1] == "Pins: Ana"
  expect tab.has_text(css(".toasts"), "Not marked done: Show shelter and bench icons.")
}

test "a wrap-up doesn't excuse anyone from reading that a bare heading is given later" {
  tab = open_with(two_people())
  tab.click("Claim Ana's bundle")
  click_row(tab, "Map")
  tab.type("Minutes of reading", "0")
  tab.click("Save")
  tab.click("Wrap up")
  tab.click(role(:checkbox, "Zoom"))
  tab.click("Finish the evening")

  click_row(tab, "Map")
  tab.type("Minutes of reading", "20")
  tab.click("Save")
  tab.click("Handout cards")
  expect tab.texts(css(".color-0 .what"))[..2] == ["Read up on Map", "Pins"]
  expect tab.texts(css(".color-0 .known")) == ["You can skip the reading for Atlas."]
}

test "tasks that have one title can be told apart" {
  tab = open_with(repeated_titles())
  tab.click("Wrap up")
  expect tab.texts(css("dialog label")) == ["Map › Setup › Test it", "Data › Setup › Test it"]
  tab.click(role(:checkbox, "Data › Setup › Test it"))
  tab.click("Finish the evening")
  expect task_lines(tab) == ["Test it: Ana", "Test it: done"]
}

test "the claims of someone who has gone home can be recorded" {
  tab = open_with(map_night())
  tab.click("Ana is here")
  expect not tab.is_disabled("Wrap up")
  tab.click("Wrap up")
  tab.click(role(:checkbox, "Pins"))
  tab.click("Finish the evening")
  expect task_lines(tab)[0] == "Pins: done"
}

test "work done tonight is listed as done already, and accepting teaches it and frees its time" {
  tab = open_with(map_night())
  set_status(tab, "Pins", "Done tonight by Ana")
  tab.click("Ana is here")
  expect not tab.is_disabled("Wrap up")
  tab.click("Wrap up")
  expect tab.texts(css("dialog label")) == ["Pins · done already"]
  expect tab.count(css("dialog input:checked:disabled")) == 1
  tab.click("Finish the evening")

  tab.click("Ana is here")
  expect task_lines(tab) == ["Pins: done", "Legend: Ana", "Search: Ana"]
  expect tab.texts(css(".figures")) == ["90 of 90 min · 0 reading, 90 work"]
}

test "a wrap-up lists whoever has any kind of work, here or not, and leaves no time spent" {
  set_time_limit(4m)
  pins = each(Progress.open, :claimed(ana), :done_tonight(ana), :done_earlier)
  (is_here, has_room) = each((true, true), (true, false), (false, true))
  var project = map_night()
  expect project.set_progress(id_of(project.outline, "Pins"), :claimed(ana), pins)
  expect project.update_volunteer(ana, Volunteer {
    name: "Ana",
    minutes: if has_room { 150 } else { 1 },
  })

  project.set_here(ana, is_here)
  tab = open_with(project)

  var listed = List<Text>()
  if pins == :done_tonight(ana) { listed.push("Pins · done already") }
  if pins == :claimed(ana) or (pins == :open and is_here and has_room) { listed.push("Pins") }
  if is_here and has_room { listed += ["Legend", "Search"] }
  expect tab.is_disabled("Wrap up") == listed.is_empty()
  if listed.is_empty() { return }

  tab.click("Wrap up")
  expect tab.texts(css("dialog label")) == listed
  tab.click("Finish the evening")
  expect not tab.has_text(css(".figures"), "spent")
  expect (task_lines(tab)[0] == "Pins: claimed by Ana") == (pins == :claimed(ana))
  tab.click("Edit Ana")
  expect tab.is_checked("Knows Map") == (pins == :done_tonight(ana))
}

test "a claim that's left unticked stays with someone who has gone home" {
  tab = open_with(map_night())
  set_status(tab, "Search", "Done tonight by Ana")
  tab.click("Ana is here")
  tab.click("Wrap up")
  expect tab.texts(css("dialog label")) == ["Pins", "Search · done already"]
  expect not tab.is_checked(role(:checkbox, "Pins"))
  tab.click("Finish the evening")
  expect task_lines(tab) == ["Pins: claimed by Ana", "Legend: waiting", "Search: done"]
}

test "a list that was left open doesn't finish or teach work that's no longer done tonight" {
  (status, line) = each(("Claimed by Ana", "Pins: claimed by Ana"), ("Done earlier", "Pins: done"))
  first = open_with(map_night())
  set_status(first, "Pins", "Done tonight by Ana")
  first.click("Wrap up")
  set_status(open_tab("/"), "Pins", status)
  first.click("Finish the evening")
  expect task_lines(first)[0] == line
  first.click("Edit Ana")
  expect not first.is_checked("Knows Map")
}

test "work that's done while the list is open is wrapped up if it was listed, and named if not" {
  first = open_with(two_people())
  first.click("Wrap up")
  first.click(role(:checkbox, "Clean"))
  second = open_tab("/")
  for title in ["Zoom", "Clean"] { set_status(second, title, "Done tonight by Ana") }
  first.click("Finish the evening")
  expect task_lines(first)[0] == "Zoom: done"
    and task_lines(first)[2] == "Clean: done tonight by Ana"
  expect first.has_text(css(".toasts"), "Still to wrap up: Clean.")
  first.click("Edit Bo")
  expect not first.is_checked("Knows Data")
}

test "a tick on a list that was left open doesn't teach the branch that a done task was moved to" {
  first = open_with_ana(map_and_data)
  first.click("Wrap up")
  first.click(role(:checkbox, "Pins"))
  second = open_tab("/")
  set_status(second, "Pins", "Done tonight by Ana")
  edit_row(second, "Pins", "Inside", "Data")
  if each(false, true) {
    second.click("Wrap up")
    second.click("Finish the evening")
  }

  first.click("Finish the evening")
  first.click("Edit Ana")
  expect first.is_checked("Knows Map") and not first.is_checked("Knows Data")
}
