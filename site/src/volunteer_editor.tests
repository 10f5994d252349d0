import test_tabs { css, open_tab, role }
import ./helpers { bo, id_of, map_night }
import ./pages {
  add_volunteer, click_row, open_example_over_two_people, open_with, task_lines, two_people,
}
import ./project { Project }

with test_tabs

test "a late arrival takes what nobody else could, and leaves claimed work alone" {
  tab = open_with(two_people())
  tab.click("Claim Ana's bundle")
  tab.click("Claim Bo's bundle")
  tab.click("Add a volunteer")
  tab.type("Name", "Cy")
  tab.type("Minutes they have", "210")
  tab.click("Knows Data")
  tab.click("Add")
  expect task_lines(tab)[2..4] == ["Clean: claimed by Bo", "Import: Cy"]
  expect tab.texts(css(".figures"))[2] == "210 of 210 min · 10 reading, 200 work"
}

test "without the skill, a task is no longer proposed" {
  tab = open_with(two_people())
  tab.click("Edit Ana")
  tab.click(css(".chip-remove"))
  tab.click("Save")
  expect task_lines(tab)[1] == "Pins: needs a skill"

  tab.click("Edit Ana")
  tab.type("Skills they have", "cs")
  tab.click(role(:option, "css"))
  tab.click("Save")
  expect task_lines(tab)[1] == "Pins: Ana"
}

test "a missing name, a name that's taken and a wrong time are each refused" {
  tab = open_with(two_people())
  tab.click("Add a volunteer")
  tab.click("Add")
  expect tab.texts(role(:alert)) == ["Give them a name."]
  tab.type("Name", " ana ")
  tab.click("Add")
  expect tab.texts(role(:alert)) == ["That name is taken. Add an initial to tell them apart."]
  tab.type("Name", "Ana L")
  tab.type("Minutes they have", "0")
  tab.click("Add")
  expect tab.texts(role(:alert)) == ["The minutes have to be from 1 to 1440."]
  expect tab.count(css(".member")) == 2
}

test "a volunteer has at most a day, and the thirteenth has the first one's color" {
  set_time_limit(120s)
  tab = open_with(Project("Blank"))
  add_volunteer(tab, "Person 1", 1441)
  expect tab.texts(role(:alert)) == ["The minutes have to be from 1 to 1440."]
  tab.type("Minutes they have", "1440")
  tab.click("Add")

  for number in 2..=13 { add_volunteer(tab, "Person {number}", 60) }
  expect tab.texts(css(".member.color-0 h3")) == ["Person 1", "Person 13"]
  for color in 1..12 {
    expect tab.texts(css(".member.color-{color} h3")) == ["Person {color + 1}"]
  }
}

test "removing someone who has claims asks first" {
  tab = open_with(two_people())
  tab.click("Claim Ana's bundle")
  tab.click("Edit Ana")
  tab.click("Remove")
  tab.press("escape")
  expect tab.count(css(".member")) == 2
  tab.click("Remove")
  tab.click("Remove anyway")
  expect tab.texts(css(".member h3")) == ["Bo"]
  expect not task_lines(tab).any(line => line.contains("claimed"))
}

test "a single claim is enough for Remove to ask first" {
  var project = two_people()
  expect project.take_on(id_of(project.outline, "Poster"), bo)
  tab = open_with(project)
  tab.click("Edit Bo")
  tab.click("Remove")
  expect tab.has_text(css("body"), "That releases 1 claimed task.")
  expect tab.count(css(".member")) == 2
}

test "saving a form doesn't bring back someone who has left meanwhile" {
  tab = open_with(two_people())
  tab.click("Edit Bo")
  open_tab("/").click("Bo is here")
  tab.type("Name", "Bob")
  tab.click("Save")
  expect not tab.is_checked("Bob is here")
}

test "saving a form doesn't bring back someone who was removed meanwhile" {
  first = open_with(two_people())
  first.click("Edit Bo")
  second = open_tab("/")
  second.click("Edit Bo")
  second.click("Remove")
  first.click("Save")
  expect first.texts(role(:alert)) == ["They've been removed since the form was opened."]
  expect second.texts(css(".member h3")) == ["Ana"]
}

test "a branch's reading is skipped while it's ticked, and comes back when it isn't" {
  tab = open_with(two_people())
  tab.click("Claim Ana's bundle")
  tab.click("Claim Bo's bundle")
  for figures in ["70 of 88 min · 10 reading, 60 work", "85 of 88 min · 25 reading, 60 work"] {
    tab.click("Edit Bo")
    tab.click("Knows Data")
    tab.click("Save")
    expect tab.texts(css(".figures"))[1] == figures
  }
}

test "a branch that was ticked and then undone doesn't excuse anyone from the next one" {
  first = open_with(two_people())
  first.click("Add a branch")
  first.type("Title", "Slip")
  first.click("Add")
  second = open_tab("/")
  second.click("Edit Bo")
  second.click("Knows Slip")
  first.click("Undo")
  second.click("Save")

  first.click("Add a branch")
  first.type("Title", "Safety")
  first.click("Add")
  first.click("Edit Bo")
  expect not first.is_checked("Knows Safety")
}

test "Enter keeps a new skill as it's typed, though it's part of another" {
  tab = open_with(two_people())
  tab.click("Edit Bo")
  tab.type("Skills they have", "C")
  tab.press("enter")
  tab.click("Save")
  expect tab.texts(css(".member.color-1 .skill")) == ["c"]
}

const stale_message = "They've changed since the form was opened. Cancel, and open it again."

test "a form that was left open can't erase what a wrap-up has taught someone" {
  first = open_with(two_people())
  first.click("Edit Ana")
  second = open_tab("/")
  second.click("Wrap up")
  second.click(role(:checkbox, "Zoom"))
  second.click("Finish the evening")
  first.type("Minutes they have", "90")
  first.click("Save")

  second.click("Edit Ana")
  expect second.is_checked("Knows Map")
  expect first.texts(role(:alert)) == [stale_message]
}

test "a form from another project doesn't overwrite or remove whoever has its id here" {
  tab = open_example_over_two_people()
  tab.click("Edit Dev")
  tab.click("Take back")
  tab.click(each("Save", "Remove"))
  expect tab.texts(css(".member h3")) == ["Ana", "Bo"]
  expect tab.texts(role(:alert)) == [stale_message]
}

test "an accent is the same in a name or a skill, as one character or as two" {
  tab = open_with(two_people())
  click_row(tab, "Poster")
  tab.type("Skills it needs", "espan\u{303}ol")
  tab.click("Save")
  tab.click("Edit Bo")
  tab.type("Name", "Jos\u{e9}")
  tab.type("Skills they have", "espa\u{f1}ol")
  tab.click("Save")
  expect task_lines(tab)[4] == "Poster: Jos\u{e9}"

  tab.click("Add a volunteer")
  tab.type("Name", "Jose\u{301}")
  tab.click("Add")
  expect tab.texts(role(:alert)) == ["That name is taken. Add an initial to tell them apart."]
}

test "Remove anyway doesn't end a claim that was made while its question was showing" {
  first = open_with(map_night())
  first.click("Edit Ana")
  first.click("Remove")
  expect first.has_text(css("body"), "That releases 1 claimed task.")
  second = open_tab("/")
  second.click("Claim Ana's bundle")
  first.click("Remove anyway")
  expect task_lines(second) == ["Pins: claimed by Ana", "Legend: claimed by Ana", "Search: no room"]

  first.click("Remove")
  expect first.has_text(css("body"), "That releases 2 claimed tasks.")
  first.click("Remove anyway")
  expect second.count(css(".member")) == 0
}
