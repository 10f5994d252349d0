import ./helpers { flyer_night, id_of, link, link_names, publish_night }

// Has two volunteers, and one task in one branch.
data Small { project: Project, branch: ItemId, task: ItemId, ana: VolunteerId, bo: VolunteerId }

fn small() -> Small {
  var project = Project("Tuesday")
  branch = project.add_item(Item { kind: :branch, title: "Map", minutes: 20 }, Place {})
    else panic("the top is always there")
  task = project.add_item(
    Item { kind: :task, title: "Zoom", minutes: 30 },
    Place { parent: branch },
  ) else panic("the branch was just added")
  ana = project.add_volunteer(Volunteer { name: "Ana" })
  bo = project.add_volunteer(Volunteer { name: "Bo" })
  Small { project, branch, task, ana, bo }
}

test "nobody knows a new branch, though its id was saved as known" {
  var it = small()
  knows = [it.branch, ItemId(3)]
  expect it.project.update_volunteer(it.ana, Volunteer { name: "Ana", knows })
  expect it.project.add_item(Item { kind: :branch, title: "Data", minutes: 5 }, Place {})
    == ItemId(3)
  expect it.project.volunteers[it.ana].knows == [it.branch]
}

test "a task's parts add up to it, and stay in its branch" {
  var it = small()
  it.project.split(it.task, 4)
  expect it.project.outline.rows[1..].map(row => "{row.depth} {row.item.title} {row.item.minutes}")
    == [
      "1 Zoom, part 1 of 4 8",
      "1 Zoom, part 2 of 4 8",
      "1 Zoom, part 3 of 4 7",
      "1 Zoom, part 4 of 4 7",
    ]
}

test "a claimed task isn't split from under its owner" {
  var it = small()
  expect it.project.take_on(it.task, it.ana)
  it.project.split(it.task, 2)
  expect it.project.outline.rows.size == 2 and it.project.claimed_by(it.ana) == [1]
}

test "renaming, moving and finishing a task keep its links" {
  var project = flyer_night()
  task = id_of(project.outline, "Translate")
  expect project.update_item(task, Item { kind: :task, title: "Reword", minutes: 5 })
  expect project.move_item(task, Place {})
  project.mark_done_earlier(task)
  expect link_names(project) == ["Print after Reword", "Reword after Design"]
}

test "a delete drops the links of what it takes, and makes no new ones" {
  (title, left) =
    each(("Translate", List<Text>()), ("Flyer", []), ("Print", ["Translate after Design"]))
  var project = flyer_night()
  project.remove_item(id_of(project.outline, title))
  expect link_names(project) == left
}

test "a split's parts come one after another, where the whole did" {
  var project = flyer_night()
  project.split(id_of(project.outline, "Translate"), 3)
  expect link_names(project) == [
    "Print after Translate, part 3 of 3",
    "Translate, part 1 of 3 after Design",
    "Translate, part 2 of 3 after Translate, part 1 of 3",
    "Translate, part 3 of 3 after Translate, part 2 of 3",
  ]
}

test "renaming, moving or emptying a branch keeps a link to it, and deleting it drops that" {
  var project = publish_night()
  data = id_of(project.outline, "Data")
  expect project.update_item(data, Item { kind: :branch, title: "Tables", minutes: 5 })
  expect project.move_item(data, Place { parent: id_of(project.outline, "Site") })
  for title in ["Export", "Checks"] { project.remove_item(id_of(project.outline, title)) }
  expect link_names(project) == ["Publish after Tables"]
  project.remove_item(data)
  expect link_names(project).is_empty()
}

test "a move that would close a loop is refused, even through a finished task" {
  var project = publish_night()
  if each(false, true) { project.mark_done_earlier(id_of(project.outline, "Publish")) }
  before = copy project
  moved = id_of(project.outline, each("Publish", "Site"))
  place = Place { parent: id_of(project.outline, each("Data", "Checks")) }
  expect project.move_item(moved, place) fails Loop { .. }
  expect project == before
}

test "what comes after a branch still does after a task inside is split, and waits for each part" {
  var project = publish_night()
  link(edit project, "Verify", "Export")
  project.split(id_of(project.outline, "Export"), 2)
  expect link_names(project) == [
    "Export, part 2 of 2 after Export, part 1 of 2",
    "Publish after Data",
    "Verify after Export, part 2 of 2",
  ]
  expect project.unfinished_before(1) == [2] and project.left_in(2) == [3, 4, 6]
}
