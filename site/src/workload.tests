import ./helpers { ana, id_of, map_night }

// Ana has 90 minutes, and has claimed Pins. Returns her time, what's spent, over and to spare.
fn after_doing(title: Str) -> (Text, Int, Int, Int) {
  var project = map_night()
  task = id_of(project.outline, title)
  expect project.set_progress(task, project.progress(task), :done_tonight(ana))
  workload = Workload.of(Plan(project, []), ana)
  (workload.in_words(), workload.spent, workload.minutes_over(), workload.minutes_to_spare())
}

test after_doing {
  "Pins"   => ("90 of 90 min", 60, 0, 0)
  "Search" => ("120 of 90 min", 80, 30, 0)
}

test "a short evening has time to spare, and none over" {
  workload = Workload { work_minutes: 40, reading_minutes: 20, spent: 0, available: 90 }
  expect workload.minutes_to_spare() == 30 and workload.minutes_over() == 0
}
