import ../helpers { flyer_night, id_of, link, link_names, publish_night }

test "a task's parts add up to it, and stay in its branch" {
  var it = small()
  it.project.split(it.task, 4)
  expect it.project.outline.rows[1..].map(row => "{row.depth} {row.item.title} {row.item.minutes}")
    == [
      "1 Zoom, part 1 of 4 8",
      "1 Zoom, part 2 of 4 8",
      "1 Zoom, part 3 of 4 7",
      "1 Zoom, part 4 of 4 7",
    ]
}

test "a claimed task isn't split from under its owner" {
  var it = small()
  expect it.project.take_on(it.task, it.ana)
  it.project.split(it.task, 2)
  expect it.project.outline.rows.size == 2 and it.project.claimed_by(it.ana) == [1]
}

test "a split's parts come one after another, where the whole did" {
  var project = flyer_night()
  project.split(id_of(project.outline, "Translate"), 3)
  expect link_names(project) == [
    "Print after Translate, part 3 of 3",
    "Translate, part 1 of 3 after Design",
    "Translate, part 2 of 3 after Translate, part 1 of 3",
    "Translate, part 3 of 3 after Translate, part 2 of 3",
  ]
}

test "what comes after a branch still does after a task inside is split, and waits for each part" {
  var project = publish_night()
  link(edit project, "Verify", "Export")
  project.split(id_of(project.outline, "Export"), 2)
  expect link_names(project) == [
    "Export, part 2 of 2 after Export, part 1 of 2",
    "Publish after Data",
    "Verify after Export, part 2 of 2",
  ]
  expect project.unfinished_before(1) == [2] and project.left_in(2) == [3, 4, 6]
}
