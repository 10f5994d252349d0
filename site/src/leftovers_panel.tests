import test_tabs { css }
import ./helpers { ana, id_of, link, night }
import ./pages { open_with, task_lines, two_people }
import ./volunteer { Volunteer }

with test_tabs

test "what's too large comes first, and each task has its reason" {
  tab = open_with(night([Volunteer { name: "Ana", minutes: 70 }]))
  expect tab.texts(css(".leftovers strong")) == ["Import", "Pins", "2 tasks for another night"]
  expect tab.texts(css(".leftovers p")) == [
    "Ana comes closest, but would need 225 min with its reading, and has 70.",
    "Nobody here has this skill: css.",
    "Someone here could do that work, but their bundle has no room for it.",
  ]
}

test "splitting a task that's too large gives parts that someone could do" {
  tab = open_with(two_people())
  tab.click("Split in 3: Import")
  expect tab.texts(css(".task .minutes"))[3..6] == ["67 min", "67 min", "66 min"]
  expect not task_lines(tab).any(line => line.ends_with("too large"))
}

test "no split is offered when the reading alone fills the evening" {
  tab = open_with(night([Volunteer { name: "Ana", minutes: 30 }]))
  expect tab.texts(css(".leftovers button")) == ["Split in 2"]
  expect tab.is_visible("Split in 2: Poster")
  expect tab.texts(css(".leftovers p"))[1].ends_with("has 30. Nobody here has its skills, either.")
}

test "with nobody here, no task is called too large" {
  tab = open_with(night([]))
  expect task_lines(tab).all(line => line.ends_with("waiting"))
    and tab.count(css(".leftovers")) == 0
}

test "a task that's left out for another reason also names all that it comes directly after" {
  var project = two_people()
  for title in ["Poster", "Zoom", "Clean"] { link(edit project, "Import", title) }
  project.mark_done_earlier(id_of(project.outline, "Clean"))
  expect project.take_on(id_of(project.outline, "Zoom"), ana)
  expect open_with(project).texts(css(".leftovers p")) == [
    "Ana comes closest, but would need 225 min with its reading, and has 100. "
      + "Waits for Zoom, which Ana has, and for Poster, which Bo has.",
  ]
}
