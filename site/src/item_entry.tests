import ./helpers { ana, atlas, form_for, id_of, link_names, night, publish_night }
import ./sample { sample }
import ./volunteer { Volunteer }

test "a form from another project doesn't touch the task or the branch that has its id here" {
  seen = form_for(night([]), id_of(atlas(), each("Zoom", "Pins")))
  var project = sample()
  renamed = ItemEntry { ..seen, item: Item { ..seen.item, title: "Pan" } }
  expect renamed.save(seen, edit project) fails :item_changed
  expect project == sample()
}

test "a branch isn't marked done by the form of a task that had its id" {
  seen = form_for(night([]), id_of(atlas(), "Zoom"))
  var project = sample()
  expect ItemEntry { ..seen, progress: :done_earlier }.save(seen, edit project) fails :item_changed
}

test "a form isn't saved at all if its item or its new branch has been deleted" {
  var project = night([Volunteer { name: "Ana" }])
  seen = form_for(project, id_of(project.outline, "Zoom"))
  data = id_of(project.outline, "Data")
  entry = ItemEntry {
    ..seen,
    item: Item { ..seen.item, title: "Pan" },
    parent: data,
    progress: :claimed(ana),
  }

  project.remove_item(data)
  before = copy project
  expect entry.save(seen, edit project) fails :branch_gone
  expect project == before

  project.remove_item(id_of(project.outline, "Zoom"))
  expect entry.save(seen, edit project) fails :item_gone
}

test "a new task can be claimed as it's added" {
  var project = night([Volunteer { name: "Ana" }])
  blank = ItemEntry.blank(:task, id_of(project.outline, "Map"))
  entry = ItemEntry { ..blank, item: Item { ..blank.item, title: "Pan" }, progress: :claimed(ana) }
  entry.save(blank, edit project)
  id = id_of(project.outline, "Pan")
  expect form_for(project, id) == ItemEntry { ..entry, id }
}

test "a form that moves a task and changes its links is judged by where it ends up" {
  var project = publish_night()
  (site, data) = (id_of(project.outline, "Site"), id_of(project.outline, "Data"))
  publish = id_of(project.outline, "Publish")
  seen = form_for(project, publish)
  expect ItemEntry { ..seen, parent: data }.save(seen, edit project) fails :makes_loop(
    "Publish comes after Data, which holds Publish"
  )
  expect project == publish_night()

  ItemEntry { ..seen, parent: data, after: Set.of([site]) }.save(seen, edit project)
  expect link_names(project) == ["Publish after Site"]
  expect form_for(project, publish).parent == data
}
