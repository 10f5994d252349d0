test "finishing a task teaches its branches, but only its owner can finish it" {
  var it = small()
  expect it.project.take_on(it.task, it.ana)
  it.project.wrap_up_task(it.task, it.bo)
  expect it.project.progress(it.task) == :claimed(it.ana)
  it.project.wrap_up_task(it.task, it.ana)
  it.project.wrap_up_task(it.task, it.ana)
  expect it.project.progress(it.task) == :done_earlier
  expect it.project.volunteers.values().map(person => person.knows) == [[it.branch], []]
}
