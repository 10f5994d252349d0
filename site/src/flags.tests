import test_tabs { css }
import ./helpers { ana, bo, id_of, link, map_night, night }
import ./outline { Place }
import ./pages { click_row, open_with, task_lines, two_people }
import ./project { Progress }
import ./volunteer { Volunteer }

with test_tabs

test "what's too large comes first, and each task has its reason" {
  tab = open_with(night([Volunteer { name: "Ana", minutes: 70 }]))
  expect tab.texts(css(".leftovers strong")) == ["Import", "Pins", "2 tasks for another night"]
  expect tab.texts(css(".leftovers p")) == [
    "Ana comes closest, but would need 225 min with its reading, and has 70.",
    "Nobody here has this skill: css.",
    "Someone here could do that work, but their bundle has no room for it.",
  ]
}

test "splitting a task that's too large gives parts that someone could do" {
  tab = open_with(two_people())
  tab.click("Split in 3: Import")
  expect tab.texts(css(".task .minutes"))[3..6] == ["67 min", "67 min", "66 min"]
  expect not task_lines(tab).any(line => line.ends_with("too large"))
}

test "no split is offered when the reading alone fills the evening" {
  tab = open_with(night([Volunteer { name: "Ana", minutes: 30 }]))
  expect tab.texts(css(".leftovers button")) == ["Split in 2"]
  expect tab.is_visible("Split in 2: Poster")
  expect tab.texts(css(".leftovers p"))[1].ends_with("has 30. Nobody here has its skills, either.")
}

test "with nobody here, no task is called too large" {
  tab = open_with(night([]))
  expect task_lines(tab).all(line => line.ends_with("waiting"))
    and tab.count(css(".leftovers")) == 0
}

test "a claim without the skill is marked on its row, its entry and its card, until that's learned" {
  tab = open_with(map_night())
  click_row(tab, "Pins")
  tab.type("Skills it needs", "css")
  tab.click("Save")
  expect task_lines(tab)[0] == "Pins: claimed by Ana"
  expect tab.texts(css(".line:has(.lacking) .title")) == ["Pins"]
  expect tab.texts(css(".lacking")) == ["owner lacks a skill", "Lacks css for claimed work"]
  tab.click("Handout cards")
  expect tab.texts(css(".handout .lacking")) == ["You lack css for work that you've claimed."]

  tab.click("Plan")
  tab.click("Edit Ana")
  tab.type("Skills they have", "css")
  tab.click("Save")
  expect tab.count(css(".lacking")) == 0
  tab.click("Handout cards")
  expect tab.count(css(".handout")) == 1 and tab.count(css(".lacking")) == 0
}

test "an entry names each missing skill once, for their own claims alone, even while they're away" {
  var project = two_people()
  tasks: List<(List<Text>, Progress)> = [
    (["css", "sql"], :claimed(ana)),
    (["sql", "maps"], :claimed(ana)),
    (["art"], :done_tonight(ana)),
    (["go"], :claimed(bo)),
  ]

  for (skills, progress) in tasks {
    id = project.add_item(Item { kind: :task, title: "More", minutes: 5, skills }, Place {})
      else panic("the top is always there")
    expect project.set_progress(id, :open, progress)
  }

  project.set_here(ana, false)
  tab = open_with(project)
  expect tab.texts(css(".member .lacking"))
    == ["Lacks sql, maps for claimed work", "Lacks go for claimed work"]
  expect tab.count(css(".line .lacking")) == 3
}

test "a task that's left out for another reason also names all that it comes directly after" {
  var project = two_people()
  for title in ["Poster", "Zoom", "Clean"] { link(edit project, "Import", title) }
  project.mark_done_earlier(id_of(project.outline, "Clean"))
  expect project.take_on(id_of(project.outline, "Zoom"), ana)
  expect open_with(project).texts(css(".leftovers p")) == [
    "Ana comes closest, but would need 225 min with its reading, and has 100. "
      + "Waits for Zoom, which Ana has, and for Poster, which Bo has.",
  ]
}
