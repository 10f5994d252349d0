test "nobody else can take or release a claimed task" {
  var it = small()
  expect it.project.take_on(it.task, it.ana)
  expect not it.project.take_on(it.task, it.bo)
  it.project.release(it.task, it.bo)
  expect it.project.progress(it.task) == :claimed(it.ana)
  expect it.project.claimed_by(it.ana) == [1] and it.project.claimed_by(it.bo).is_empty()

  it.project.release(it.task, it.ana)
  expect it.project.take_on(it.task, it.bo)
}

test "a branch or a finished task can't be claimed" {
  var it = small()
  expect not it.project.take_on(it.branch, it.ana)
  it.project.mark_done_earlier(it.task)
  expect it.project.progress(it.task) == :done_earlier and not it.project.take_on(it.task, it.ana)
  it.project.reopen(it.task)
  expect it.project.take_on(it.task, it.ana)
}

test "a task only changes hands if it's still as it was seen" {
  var it = small()
  expect it.project.set_progress(it.task, :open, :claimed(it.ana))
  expect not it.project.set_progress(it.task, :open, :claimed(it.bo))
  expect not it.project.set_progress(it.task, :claimed(it.ana), :claimed(VolunteerId(99)))
  expect it.project.progress(it.task) == :claimed(it.ana)
  expect it.project.set_progress(it.task, :claimed(it.ana), :claimed(it.bo))
  expect it.project.claims_within(it.branch).keys() == [it.task]
  it.project.remove_item(it.branch)
  expect it.project.owners.is_empty()
}

test "work that's done tonight is one person's, until it's reopened or deleted, or they're removed" {
  var it = small()
  expect it.project.set_progress(it.task, :open, :done_tonight(it.ana))
  expect it.project.set_progress(it.task, :done_tonight(it.ana), :done_tonight(it.bo))
  it.project.wrap_up_task(it.task, it.ana)
  expect not it.project.take_on(it.task, it.ana)
  expect it.project.done_by(it.ana).is_empty() and it.project.done_by(it.bo) == [1]

  var reopened = copy it.project, deleted = copy it.project, removed = copy it.project
  reopened.reopen(it.task)
  deleted.remove_item(it.task)
  removed.remove_volunteer(it.bo)
  expect reopened.progress(it.task) == :open and removed.progress(it.task) == :done_earlier
  for project in [reopened, deleted, removed] {
    expect project.doers.is_empty()
      and project.volunteers.all((_, person) => person.knows.is_empty())
  }
}
