import test_tabs { css, open_tab, role, wait }
import ./helpers { ana, id_of }
import ./pages { open_with, task_lines, two_people }
import ./project { Project }
import ./volunteer { Volunteer }

with test_tabs

test "the totals add up the bundles" {
  // Apart, Zoom and Pins would need 30 minutes of reading each, and Clean 25.
  expect open_with(two_people()).texts(css(".totals dd"))
    == ["4 of 5", "2 h 10 min", "55 min", "30 min"]
}

test "the totals leave out finished tasks, and the claims of someone who is away" {
  var project = two_people()
  project.mark_done_earlier(id_of(project.outline, "Zoom"))
  expect project.take_on(id_of(project.outline, "Pins"), ana)
  project.set_here(ana, false)
  expect open_with(project).texts(css(".totals dd")) == ["2 of 4", "1 h", "25 min", "0 min"]
}

test "a change is undone and redone, by the buttons or the keys" {
  tab = open_with(two_people())
  before = task_lines(tab)
  expect tab.is_disabled("Undo") and tab.is_disabled("Redo")
  tab.click("Claim Ana's bundle")
  after = task_lines(tab)
  expect after != before

  tab.click("Undo")
  expect task_lines(tab) == before and tab.is_disabled("Undo")
  tab.press("control+shift+z")
  expect task_lines(tab) == after
  tab.press("control+z")
  tab.reload()
  expect task_lines(tab) == before
}

test "Undo goes back 200 changes, and no further" {
  set_time_limit(4m)
  var project = Project("Blank")
  _ = project.add_volunteer(Volunteer { name: "Ana" })
  tab = open_with(project)
  for _ in 0..201 { tab.click("Ana is here") }
  for _ in 0..199 { tab.press("control+z") }
  tab.click("Undo")
  expect tab.is_disabled("Undo") and not tab.is_checked("Ana is here")
}

test "two tabs see each other's claims, and neither can undo the other's" {
  first = open_with(two_people())
  second = open_tab("/")
  first.click("Claim Ana's bundle")
  second.click("Claim Bo's bundle")
  expect task_lines(first).count(line => line.contains("claimed by")) == 4
  expect task_lines(second) == task_lines(first) and first.is_disabled("Undo")
}

test "the keys can find out what the spared reading is compared with" {
  tab = open_with(two_people())
  tab.press_in("Project", "tab")
  wait(1s)
  expect tab.texts(role(:tooltip))
    == ["Compared with giving each of these tasks to a different newcomer"]
}
