import test_tabs { css, open_tab, role }
import ./helpers { ana, id_of, night }
import ./pages { open_with, task_lines, two_people }
import ./outline_text { read_outline }
import ./paste { add_pasted }
import ./volunteer { Volunteer }

with test_tabs

test "the page opens on the sample, already cut" {
  tab = open_tab("/")
  expect tab.texts(css("h1")) == ["Tuesday civic tech night"]
  expect task_lines(tab).has("Show shelter and bench icons: claimed by Maya")
  expect task_lines(tab).has("Merge duplicate stops: Dev")
}

test "each task has its time, and the name and color of its bundle" {
  tab = open_with(two_people())
  expect task_lines(tab)
    == ["Zoom: Ana", "Pins: Ana", "Clean: Bo", "Import: too large", "Poster: Bo"]
  expect tab.texts(css(".task .minutes")) == ["30 min", "40 min", "25 min", "200 min", "35 min"]
  expect tab.texts(css(".line.color-0 .title")) == ["Zoom", "Pins"]
  expect tab.texts(css(".line.color-1 .title")) == ["Clean", "Poster"]
}

test "each branch shows its reading, and who does it" {
  tab = open_with(two_people())
  expect tab.texts(css(".branch .minutes"))
    == ["10 min of reading", "20 min of reading", "15 min of reading"]
  expect tab.texts(css(".branch .initial.color-0")) == ["A", "A"]
  expect tab.count(role(:img, "Bo reads this")) == 2
}

test "claimed and finished tasks are marked" {
  var project = two_people()
  expect project.take_on(id_of(project.outline, "Import"), ana)
  project.mark_done_earlier(id_of(project.outline, "Zoom"))
  expect task_lines(open_with(project))
    == ["Zoom: done", "Pins: no room", "Clean: Bo", "Import: claimed by Ana", "Poster: Bo"]
}

test "a branch that many people read shows how many more there are" {
  var project = night(["A", "B", "C", "D", "E"].map(name => Volunteer { name, minutes: 20 }))
  add_pasted(edit project, read_outline("Calls 5m" + "\n  Call 15m".repeat(5)), none)
  tab = open_with(project)
  expect tab.texts(css(".branch .initial")) == ["A", "B", "C"]
  expect tab.texts(css(".branch .state")) == ["+2"]
}

test "someone who is away isn't shown as reading, though they keep their claims" {
  tab = open_with(two_people())
  tab.click("Claim Ana's bundle")
  tab.click("Ana is here")
  expect tab.texts(css(".branch .initial")) == ["B", "B"]
}
