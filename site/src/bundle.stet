// What a set of tasks costs one person, once the reading is counted.
import ./outline { Item, Outline, Row, is_ancestor, is_divided }
import ./volunteer { Volunteer }

// `tasks` and `readings` are positions in the outline.
pub data Bundle { tasks: List<Size>, readings: List<Size>, work_minutes: Int, reading_minutes: Int }

pub fn Bundle.minutes(self) -> Int { @work_minutes + @reading_minutes }

// A branch has to be read if it's above any of the tasks, unless the volunteer knows it.
pub spec fn must_read(rows: [Row], volunteer: Volunteer, tasks: [Size], branch: Int) -> Bool {
  (any task in tasks { is_ancestor(rows, branch, task) })
    and not volunteer.knows.has(rows[branch].id)
}

// Whoever has done some tasks tonight has already read what those needed.
pub spec fn has_yet_to_read(
  rows: [Row],
  volunteer: Volunteer,
  done: [Size],
  tasks: [Size],
  branch: Int,
) -> Bool {
  must_read(rows, volunteer, tasks, branch) and not must_read(rows, volunteer, done, branch)
}

spec fn reading_due(rows: [Row], volunteer: Volunteer, tasks: [Size], branch: Int) -> Int {
  if must_read(rows, volunteer, tasks, branch) { rows[branch].item.minutes } else { 0 }
}

// The sum visits each row once, so no reading can count twice, however many tasks share it.
pub spec fn time_needed(rows: [Row], volunteer: Volunteer, tasks: [Size]) -> Int {
  require every task in tasks { task < rows.size }

  tasks.sum(task => rows[task].item.minutes)
    + range_list(0, rows.size).sum(branch => reading_due(rows, volunteer, tasks, branch))
}

// Says that a bundle lists the right reading for its tasks, and takes just the time that it adds to
// those that are `done`.
pub spec fn is_timed(bundle: Bundle, rows: [Row], volunteer: Volunteer, done: [Size]) -> Bool {
  (every task in bundle.tasks { task < rows.size })
    and (every task in done { task < rows.size })
    and (every branch in bundle.readings { branch < rows.size })
    and (every branch in 0..rows.size {
      bundle.readings.count(listed => listed == branch)
        == if has_yet_to_read(rows, volunteer, done, bundle.tasks, branch) { 1 } else { 0 }
    })
    and bundle.work_minutes == bundle.tasks.sum(task => rows[task].item.minutes)
    and bundle.reading_minutes == bundle.readings.sum(branch => rows[branch].item.minutes)
    and bundle.work_minutes + bundle.reading_minutes
      == time_needed(rows, volunteer, done + bundle.tasks) - time_needed(rows, volunteer, done)
}

pub fn Bundle.of(
  outline: Outline,
  volunteer: Volunteer,
  tasks: [Size],
  done: [Size] = [],
) -> Bundle {
  spec rows = outline.rows
  require every task in tasks { task < outline.rows.size }
  require every task in done { task < outline.rows.size }
  claim result.tasks == tasks
  claim is_timed(result, rows, volunteer, done)
  claim if done.is_empty() {
    result.work_minutes + result.reading_minutes == time_needed(rows, volunteer, tasks)
  }

  var readings = List<Size>(), reading_minutes = 0
  for at, row in outline.rows {
    invariant every branch in 0..outline.rows.size {
      readings.count(listed => listed == branch)
        == if branch < at and has_yet_to_read(rows, volunteer, done, tasks, branch) { 1 } else { 0 }
    }

    invariant reading_minutes == readings.sum(branch => rows[branch].item.minutes)
    invariant if done.is_empty() {
      reading_minutes
        == range_list(0, at).sum(branch => reading_due(rows, volunteer, tasks, branch))
    }

    invariant reading_minutes
      == range_list(0, at).sum(branch => reading_due(rows, volunteer, done + tasks, branch))
        - range_list(0, at).sum(branch => reading_due(rows, volunteer, done, branch))

    end = outline.end_of(at)
    if tasks.any(task => at < task < end)
        and not volunteer.knows.has(row.id)
        and not done.any(task => at < task < end) {
      readings.push(at)
      reading_minutes += row.item.minutes
    }
  }

  work_minutes = tasks.sum(task => outline.rows[task].item.minutes)
  Bundle { tasks, readings, work_minutes, reading_minutes }
}

// A part of a task needs the same reading as the whole did.
pub proof fn part_reads_the_same(
  before: [Row],
  after: [Row],
  whole: Size,
  parts: [Item],
  part: Size,
  volunteer: Volunteer,
) {
  require is_divided(before, after, whole, parts) and whole <= part < whole + parts.size
  claim time_needed(after, volunteer, [part]) - after[part].item.minutes
    == time_needed(before, volunteer, [whole]) - before[whole].item.minutes

  prove every branch in whole..after.size { not is_ancestor(after, branch, part) }

  only_earlier_rows_count(before, volunteer, whole, whole, before.size)
  only_earlier_rows_count(after, volunteer, part, whole, after.size)
  sum_same(
    range_list(0, whole),
    branch => reading_due(after, volunteer, [part], branch),
    branch => reading_due(before, volunteer, [whole], branch),
  )
}

proof fn only_earlier_rows_count(
  rows: [Row],
  volunteer: Volunteer,
  task: Size,
  from: Size,
  to: Int,
) {
  require from <= to <= rows.size
  require every branch in from..to { not is_ancestor(rows, branch, task) }
  claim range_list(0, to).sum(branch => reading_due(rows, volunteer, [task], branch))
    == range_list(0, from).sum(branch => reading_due(rows, volunteer, [task], branch))

  if to > from { only_earlier_rows_count(rows, volunteer, task, from, to - 1) }
}
