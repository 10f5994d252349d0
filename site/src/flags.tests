import test_tabs { css }
import ./helpers { ana, bo, map_night }
import ./outline { Item, Place }
import ./pages { click_row, open_with, task_lines, two_people }
import ./project { Progress }

with test_tabs

test "a claim without the skill is marked on its row, its entry and its card, until that's learned" {
  tab = open_with(map_night())
  click_row(tab, "Pins")
  tab.type("Skills it needs", "css")
  tab.click("Save")
  expect task_lines(tab)[0] == "Pins: claimed by Ana"
  expect tab.texts(css(".line:has(.lacking) .title")) == ["Pins"]
  expect tab.texts(css(".lacking")) == ["owner lacks a skill", "Lacks css for claimed work"]
  tab.click("Handout cards")
  expect tab.texts(css(".handout .lacking")) == ["You lack css for work that you've claimed."]

  tab.click("Plan")
  tab.click("Edit Ana")
  tab.type("Skills they have", "css")
  tab.click("Save")
  expect tab.count(css(".lacking")) == 0
  tab.click("Handout cards")
  expect tab.count(css(".handout")) == 1 and tab.count(css(".lacking")) == 0
}

test "an entry names each missing skill once, for their own claims alone, even while they're away" {
  var project = two_people()
  tasks: List<(List<Text>, Progress)> = [
    (["css", "sql"], :claimed(ana)),
    (["sql", "maps"], :claimed(ana)),
    (["art"], :done_tonight(ana)),
    (["go"], :claimed(bo)),
  ]

  for (skills, progress) in tasks {
    id = project.add_item(Item { kind: :task, title: "More", minutes: 5, skills }, Place {})
      else panic("the top is always there")
    expect project.set_progress(id, :open, progress)
  }

  project.set_here(ana, false)
  tab = open_with(project)
  expect tab.texts(css(".member .lacking"))
    == ["Lacks sql, maps for claimed work", "Lacks go for claimed work"]
  expect tab.count(css(".line .lacking")) == 3
}
