// What a set of tasks costs one person, once the reading is counted.
import ./outline { Item, Outline, Row, is_ancestor, is_divided }
import ./visits { BranchesRead }
import ./volunteer { Volunteer }

// `tasks` are positions in the outline, and so are the branches that are still `to_read` for them.
pub data Bundle { tasks: List<Size>, to_read: List<Size>, work_minutes: Int, reading_minutes: Int }

pub fn Bundle.minutes(self) -> Int { @work_minutes + @reading_minutes }

// A branch has to be read if it's above any of the tasks, unless the volunteer knows it or has
// read it tonight.
pub spec fn must_read(
  rows: [Row],
  volunteer: Volunteer,
  tasks: [Size],
  branch: Int,
  already_read: BranchesRead,
) -> Bool {
  (any task in tasks { is_ancestor(rows, branch, task) })
    and not volunteer.knows.has(rows[branch].id)
    and not already_read.has(rows[branch].id)
}

spec fn reading_due(
  rows: [Row],
  volunteer: Volunteer,
  tasks: [Size],
  branch: Int,
  already_read: BranchesRead,
) -> Int {
  if must_read(rows, volunteer, tasks, branch, already_read) {
    rows[branch].item.minutes
  } else {
    0
  }
}

// The sum visits each row once, so no reading can count twice, however many tasks share it.
pub spec fn time_needed(
  rows: [Row],
  volunteer: Volunteer,
  tasks: [Size],
  already_read: BranchesRead,
) -> Int {
  require every task in tasks { task < rows.size }

  tasks.sum(task => rows[task].item.minutes) + range_list(0, rows.size)
    .sum(branch => reading_due(rows, volunteer, tasks, branch, already_read))
}

// This is what a task would take someone who had done nothing else tonight.
pub spec fn time_alone(rows: [Row], volunteer: Volunteer, task: Size) -> Int {
  require task < rows.size

  time_needed(rows, volunteer, [task], Map())
}

// Says that a bundle lists the right reading for its tasks, and takes just their time and that.
pub spec fn is_timed(
  bundle: Bundle,
  rows: [Row],
  volunteer: Volunteer,
  already_read: BranchesRead,
) -> Bool {
  (every task in bundle.tasks { task < rows.size })
    and (every branch in bundle.to_read { branch < rows.size })
    and (every branch in 0..rows.size {
      bundle.to_read.count(listed => listed == branch)
        == if must_read(rows, volunteer, bundle.tasks, branch, already_read) { 1 } else { 0 }
    })
    and bundle.work_minutes == bundle.tasks.sum(task => rows[task].item.minutes)
    and bundle.reading_minutes == bundle.to_read.sum(branch => rows[branch].item.minutes)
    and bundle.work_minutes + bundle.reading_minutes
      == time_needed(rows, volunteer, bundle.tasks, already_read)
}

pub fn Bundle.of(
  outline: Outline,
  volunteer: Volunteer,
  tasks: [Size],
  already_read: BranchesRead = Map(),
) -> Bundle {
  spec rows = outline.rows
  require every task in tasks { task < outline.rows.size }
  claim result.tasks == tasks
  claim is_timed(result, rows, volunteer, already_read)

  var to_read = List<Size>(), reading_minutes = 0
  for at, row in outline.rows {
    invariant every branch in 0..outline.rows.size {
      to_read.count(listed => listed == branch)
        == if branch < at and must_read(rows, volunteer, tasks, branch, already_read) {
          1
        } else {
          0
        }
    }

    invariant reading_minutes == to_read.sum(branch => rows[branch].item.minutes)
    invariant reading_minutes
      == range_list(0, at).sum(branch => reading_due(rows, volunteer, tasks, branch, already_read))

    end = outline.end_of(at)
    if tasks.any(task => at < task < end)
        and not volunteer.knows.has(row.id)
        and not already_read.has(row.id) {
      to_read.push(at)
      reading_minutes += row.item.minutes
    }
  }

  work_minutes = tasks.sum(task => outline.rows[task].item.minutes)
  Bundle { tasks, to_read, work_minutes, reading_minutes }
}

// A part of a task needs the same reading as the whole did.
pub proof fn part_reads_the_same(
  before: [Row],
  after: [Row],
  whole: Size,
  parts: [Item],
  part: Size,
  volunteer: Volunteer,
) {
  require is_divided(before, after, whole, parts) and whole <= part < whole + parts.size
  claim time_alone(after, volunteer, part) - after[part].item.minutes
    == time_alone(before, volunteer, whole) - before[whole].item.minutes

  prove every branch in whole..after.size { not is_ancestor(after, branch, part) }

  only_earlier_rows_count(before, volunteer, whole, whole, before.size)
  only_earlier_rows_count(after, volunteer, part, whole, after.size)
  sum_same(
    range_list(0, whole),
    branch => reading_due(after, volunteer, [part], branch, Map()),
    branch => reading_due(before, volunteer, [whole], branch, Map()),
  )
}

proof fn only_earlier_rows_count(
  rows: [Row],
  volunteer: Volunteer,
  task: Size,
  from: Size,
  to: Int,
) {
  require from <= to <= rows.size
  require every branch in from..to { not is_ancestor(rows, branch, task) }
  claim range_list(0, to).sum(branch => reading_due(rows, volunteer, [task], branch, Map()))
    == range_list(0, from).sum(branch => reading_due(rows, volunteer, [task], branch, Map()))

  if to > from { only_earlier_rows_count(rows, volunteer, task, from, to - 1) }
}
