import random
import ./outline { Place }
import ./helpers { flyer_night, id_of, linked_project, plain_waits, publish_night }

test "a task waits through unfinished tasks, and not through finished ones" {
  var project = flyer_night()
  expect Waits.of(project).sets.map(set => set.keys().sorted()) == [[], [2, 3], [3], []]
  project.mark_done_earlier(id_of(project.outline, "Translate"))
  expect Waits.of(project).sets[1].is_empty()
}

test "each task waits for what a walk along its links finds" (seed: Int) {
  project = linked_project(seed, rows: 14)
  for at, set in Waits.of(project).sets { expect set == plain_waits(project, at) }
}

test "a task waits for the unfinished tasks of a branch, at any depth" {
  var project = publish_night()
  expect Waits.of(project).sets[1] == Set.of([Size(3), 5])
  project.mark_done_earlier(id_of(project.outline, "Export"))
  expect Waits.of(project).sets[1] == Set.of([Size(5)])
}

test "what a task waits for follows the outline as things are moved" (seed: Int) {
  var project = linked_project(seed, rows: 14), rng = random.new(seed)
  for _ in 0..10 {
    place = Place { parent: ItemId(1 + rng.below(14)) }
    _ = project.move_item(ItemId(1 + rng.below(14)), place) catch _ { continue }
    for at, set in Waits.of(project).sets { expect set == plain_waits(project, at) }
  }
}
