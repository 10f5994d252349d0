import ../helpers { flyer_night, id_of, link_names, publish_night }

test "nobody knows a new branch, though its id was saved as known" {
  var it = small()
  knows = [it.branch, ItemId(3)]
  expect it.project.update_volunteer(it.ana, Volunteer { name: "Ana", knows })
  expect it.project.add_item(Item { kind: :branch, title: "Data", minutes: 5 }, Place {})
    == ItemId(3)
  expect it.project.volunteers[it.ana].knows == [it.branch]
}

test "renaming, moving and finishing a task keep its links" {
  var project = flyer_night()
  task = id_of(project.outline, "Translate")
  expect project.update_item(task, Item { kind: :task, title: "Reword", minutes: 5 })
  expect project.move_item(task, Place {})
  project.mark_done_earlier(task)
  expect link_names(project) == ["Print after Reword", "Reword after Design"]
}

test "a delete drops the links of what it takes, and makes no new ones" {
  (title, left) =
    each(("Translate", List<Text>()), ("Flyer", []), ("Print", ["Translate after Design"]))
  var project = flyer_night()
  project.remove_item(id_of(project.outline, title))
  expect link_names(project) == left
}

test "renaming, moving or emptying a branch keeps a link to it, and deleting it drops that" {
  var project = publish_night()
  data = id_of(project.outline, "Data")
  expect project.update_item(data, Item { kind: :branch, title: "Tables", minutes: 5 })
  expect project.move_item(data, Place { parent: id_of(project.outline, "Site") })
  for title in ["Export", "Checks"] { project.remove_item(id_of(project.outline, title)) }
  expect link_names(project) == ["Publish after Tables"]
  project.remove_item(data)
  expect link_names(project).is_empty()
}

test "a move that would close a loop is refused, even through a finished task" {
  var project = publish_night()
  if each(false, true) { project.mark_done_earlier(id_of(project.outline, "Publish")) }
  before = copy project
  moved = id_of(project.outline, each("Publish", "Site"))
  place = Place { parent: id_of(project.outline, each("Data", "Checks")) }
  expect project.move_item(moved, place) fails Loop { .. }
  expect project == before
}
