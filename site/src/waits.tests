import ./helpers { flyer_night, id_of, linked_project, plain_waits }

test "a task waits through unfinished tasks, and not through finished ones" {
  var project = flyer_night()
  expect Waits.of(project).sets.map(set => set.keys().sorted()) == [[], [2, 3], [3], []]
  project.finish(id_of(project.outline, "Translate"))
  expect Waits.of(project).sets[1].is_empty()
}

test "each task waits for what a walk along its links finds" (seed: Int) {
  project = linked_project(seed, rows: 14)
  for at, set in Waits.of(project).sets { expect set == plain_waits(project, at) }
}
