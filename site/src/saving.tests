// Keeping a project in the browser or in a file, and opening one that's older, damaged or edited.
import json
import test_tabs { css, open_tab, role }
import ./conflict { Conflict }
import ./desk
import ./evening { Evening }
import ./helpers { ana, id_of, map_night }
import ./outline { Item }
import ./pages {
  click_row, come_back, edit_row, open_file, open_with, open_with_save, task_lines, two_people,
}
import ./volunteer { Volunteer }

with test_tabs

test "a saved file brings the project, its claims and its proposals to another browser" {
  tab = open_with(two_people())
  tab.click("Claim Bo's bundle")
  other = come_back(tab, :from_file)
  expect tab.downloads()[0].name == "Tuesday.json"
  expect other.texts(css("h1")) == ["Tuesday"] and task_lines(other) == task_lines(tab)
}

test "with the browser's storage full, a change still shows, and is reported as unsaved" {
  tab = open_with(two_people())
  tab.set_storage_full(true)
  tab.click("Claim Ana's bundle")
  expect tab.is_visible("Release Ana's bundle")
  expect tab.has_text(css("body"), "Your changes couldn't be saved on this device.")
  tab.click("Undo")
  expect tab.is_visible("Claim Ana's bundle")
}

// The page saved this before a task could be done tonight.
const before_done_tonight = [
  `{"project":{"title":"Tuesday","outline":{"rows":[`,
  `{"id":1,"depth":0,"item":{"kind":"branch","title":"Map","minutes":20,"skills":[],"notes":""}},`,
  `{"id":2,"depth":1,"item":{"kind":"task","title":"Pins","minutes":40,"skills":[],"notes":""}},`,
  `{"id":3,"depth":1,"item":{"kind":"task","title":"Legend","minutes":30,"skills":[],"notes":""}},`,
  `{"id":4,"depth":1,"item":{"kind":"task","title":"Search","minutes":60,"skills":[],"notes":""}}`,
  `],"next_id":5},"volunteers":[[1,`,
  `{"name":"Ana","minutes":90,"skills":[],"knows":[],"is_here":true,"color":0}`,
  `]],"owners":[],"finished":[2],"next_id":2},"offers":[{"task":4,"to":1}]}`,
].join("")

test "a task that's finished in an older save takes nobody's time" {
  tab = open_with_save(before_done_tonight)
  expect task_lines(tab) == ["Pins: done", "Legend: no room", "Search: Ana"]
  expect tab.texts(css(".figures")) == ["80 of 90 min · 20 reading, 60 work"]
  click_row(tab, "Pins")
  expect tab.texts(css("option:checked"))[1] == "Done earlier"
}

// The page saved this before it kept what was read. Ana has done Pins, and knows Atlas.
const before_visits = [
  `{"project":{"title":"Tuesday","outline":{"rows":[`,
  `{"id":1,"depth":0,"item":{"kind":"branch","title":"Atlas","minutes":5,"skills":[],"notes":""}},`,
  `{"id":2,"depth":1,"item":{"kind":"branch","title":"Map","minutes":20,"skills":[],"notes":""}},`,
  `{"id":3,"depth":2,"item":{"kind":"task","title":"Pins","minutes":40,"skills":[],"notes":""}},`,
  `{"id":4,"depth":2,"item":{"kind":"task","title":"Zoom","minutes":10,"skills":[],"notes":""}}`,
  `],"next_id":5},"volunteers":[[1,`,
  `{"name":"Ana","minutes":90,"skills":[],"knows":[1],"is_here":true,"color":0}`,
  `]],"owners":[],"finished":[3],"doers":[[3,1]],"links":[],"next_id":2},`,
  `"offers":[{"task":3,"to":1},{"task":4,"to":1}]}`,
].join("")

test "an older save opens with the times that it had, and keeps them through an edit" {
  tab = open_with_save(before_visits)
  expect tab.texts(css(".figures")) == ["70 of 90 min · 20 reading, 50 work · 60 min spent"]
  expect tab.texts(css(".totals dd")) == ["1 of 1", "50 min", "20 min", "30 min"]

  edit_row(tab, "Pins", "Inside", "No branch")
  tab.reload()
  expect tab.texts(css(".figures")) == ["70 of 90 min · 20 reading, 50 work · 60 min spent"]
}

test "a damaged save is reported, and its text is kept" {
  tab = open_with_save("half a proj")
  expect tab.has_text(role(:alert), "can't be read")
  tab.click("Claim Dev's bundle")
  expect tab.stored(:local, "evening.unread") == "half a proj"
}

test "a file that isn't a project changes nothing" {
  tab = open_with(two_people())
  open_file(tab, `{"title": "Hello"}`.bytes, name: "notes.json")
  expect tab.has_text(role(:alert), "notes.json isn't a project")
  tab.click("Cancel")
  expect tab.texts(css("h1")) == ["Tuesday"] and tab.is_disabled("Undo")
}

test "a file that has a claim on a task that doesn't exist isn't opened" {
  tab = open_with(two_people())
  damaged = json.encode(desk.example).replace(`"owners":[`, `"owners":[[23,2],`)
  open_file(tab, damaged.bytes, name: "stray.json")
  expect tab.has_text(
    role(:alert),
    "stray.json isn't a project that this page saved, or it's damaged",
  )
  expect tab.texts(css("h1")) == ["Tuesday"]
}

test "a project that was edited by hand is tidied, from a file or from the browser" {
  var project = map_night()
  legend = Item { kind: :task, title: "Legend", minutes: 30, skills: ["CSS"] }
  expect project.update_item(id_of(project.outline, "Legend"), legend)
  expect project.update_volunteer(ana, Volunteer { name: "Ana", minutes: 90, skills: ["css"] })
  for _ in 0..2 {
    _ = project.add_volunteer(Volunteer { name: "Ana", is_here: false })
  }

  is_file = each(true, false)
  tab = open_with(if is_file { two_people() } else { project })
  if is_file { open_file(tab, json.encode(Evening(project)).bytes) }
  expect task_lines(tab)[1] == "Legend: Ana"
  expect tab.texts(css("h3")) == ["Ana", "Ana 2", "Ana 3"]
}

test "a file whose ids leave no room to add items or volunteers isn't opened" {
  tab = open_with(two_people())
  saved = json.encode(Evening(map_night()))
  next_id = each(`"next_id":5`, `"next_id":2`)
  open_file(tab, saved.replace(next_id, `"next_id":9223372036854775807`).bytes)
  expect tab.texts(css("h3")) == ["Ana", "Bo"] and tab.is_disabled("Undo")
  expect tab.has_text(role(:alert), "Nothing has changed.")
}

test "a project that reaches the last id says that it can't grow, and is still there after a reload" {
  tab = open_tab("/")
  saved = json.encode(Evening(two_people()))
  open_file(tab, saved.replace(`"next_id":9`, `"next_id":8999999999999999999`).bytes)
  tab.click("Split in 3: Import")
  expect tab.has_text(css(".toasts"), Conflict.out_of_ids.message())

  tab.click("Paste an outline")
  tab.type("Outline as text", "Legend 20m\nScale 5m")
  tab.click("Add")
  expect tab.texts(css("dialog .alert")) == [Conflict.out_of_ids.message()]
  tab.type("Outline as text", "Legend 20m")
  tab.click("Add")
  tab.reload()
  expect tab.texts(css(".task .title")).last() == "Legend"
}
