import test_tabs { css, open_tab, role }
import ./conflict { Conflict }
import ./helpers { ana, id_of, map_night }
import ./outline { Item }
import ./volunteer { Volunteer }
import ./pages { come_back, open_file, open_with, open_with_save, pick, task_lines, two_people }

with test_tabs

test "a first visitor starts a project of their own, and isn't welcomed again" {
  tab = open_tab("/")
  tab.click("Start your own")
  tab.click("Start")
  expect tab.texts(role(:alert)) == ["Give it a name."]
  tab.type("Name, as it's printed on the cards", "Pantry night")
  tab.click("Start")
  tab.reload()
  expect tab.texts(css("h1")) == ["Pantry night"] and not tab.is_visible("Start your own")
  expect tab.count(css(".empty")) == 2
  expect tab.texts(css(".totals dd")) == ["0 of 0", "0 min", "0 min", "0 min"]
}

test "renaming keeps everything else" {
  tab = open_with(two_people())
  before = task_lines(tab)
  pick(tab, "Rename…")
  tab.type("Name, as it's printed on the cards", "Friday")
  tab.press("enter")
  expect tab.texts(css("h1")) == ["Friday"] and task_lines(tab) == before
}

test "a saved file brings the project, its claims and its proposals to another browser" {
  tab = open_with(two_people())
  tab.click("Claim Bo's bundle")
  other = come_back(tab, :from_file)
  expect tab.downloads()[0].name == "Tuesday.json"
  expect other.texts(css("h1")) == ["Tuesday"] and task_lines(other) == task_lines(tab)
}

test "a file that isn't a project changes nothing" {
  tab = open_with(two_people())
  open_file(tab, `{"title": "Hello"}`.bytes, name: "notes.json")
  expect tab.has_text(role(:alert), "notes.json isn't a project")
  tab.click("Cancel")
  expect tab.texts(css("h1")) == ["Tuesday"] and tab.is_disabled("Undo")
}

test "a file that has a claim on a task that doesn't exist isn't opened" {
  tab = open_with(two_people())
  damaged = json.encode(desk.example).replace(`"owners":[`, `"owners":[[23,2],`)
  open_file(tab, damaged.bytes, name: "stray.json")
  expect tab.has_text(
    role(:alert),
    "stray.json isn't a project that this page saved, or it's damaged",
  )
  expect tab.texts(css("h1")) == ["Tuesday"]
}

test "loading the example can be taken back" {
  tab = open_with(two_people())
  pick(tab, "Load the example")
  tab.click("Load it")
  expect tab.texts(css("h1")) == ["Tuesday civic tech night"]
  tab.click("Take back")
  expect tab.texts(css("h1")) == ["Tuesday"]
}

test "a damaged save is reported, and its text is kept" {
  tab = open_with_save("half a proj")
  expect tab.has_text(role(:alert), "can't be read")
  tab.click("Claim Dev's bundle")
  expect tab.stored(:local, "evening.unread") == "half a proj"
}

test "a file whose ids leave no room to add items or volunteers isn't opened" {
  tab = open_with(two_people())
  saved = json.encode(Evening(map_night()))
  next_id = each(`"next_id":5`, `"next_id":2`)
  open_file(tab, saved.replace(next_id, `"next_id":9223372036854775807`).bytes)
  expect tab.texts(css("h3")) == ["Ana", "Bo"] and tab.is_disabled("Undo")
  expect tab.has_text(role(:alert), "Nothing has changed.")
}

test "a project that reaches the last id says that it can't grow, and is still there after a reload" {
  tab = open_tab("/")
  saved = json.encode(Evening(two_people()))
  open_file(tab, saved.replace(`"next_id":9`, `"next_id":8999999999999999999`).bytes)
  tab.click("Split in 3: Import")
  expect tab.has_text(css(".toasts"), Conflict.out_of_ids.message())

  tab.click("Paste an outline")
  tab.type("Outline as text", "Legend 20m\nScale 5m")
  tab.click("Add")
  expect tab.texts(css("dialog .alert")) == [Conflict.out_of_ids.message()]
  tab.type("Outline as text", "Legend 20m")
  tab.click("Add")
  tab.reload()
  expect tab.texts(css(".task .title")).last() == "Legend"
}

test "a project that was edited by hand is tidied, from a file or from the browser" {
  var project = map_night()
  legend = Item { kind: :task, title: "Legend", minutes: 30, skills: ["CSS"] }
  expect project.update_item(id_of(project.outline, "Legend"), legend)
  expect project.update_volunteer(ana, Volunteer { name: "Ana", minutes: 90, skills: ["css"] })
  for _ in 0..2 {
    _ = project.add_volunteer(Volunteer { name: "Ana", is_here: false })
  }

  is_file = each(true, false)
  tab = open_with(if is_file { two_people() } else { project })
  if is_file { open_file(tab, json.encode(Evening(project)).bytes) }
  expect task_lines(tab)[1] == "Legend: Ana"
  expect tab.texts(css("h3")) == ["Ana", "Ana 2", "Ana 3"]
}
