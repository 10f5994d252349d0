// What a set of tasks costs one person, once the reading is counted.
import ./outline { Outline, Row, is_ancestor }
import ./volunteer { Volunteer }

// `tasks` and `readings` are positions in the outline.
pub data Bundle { tasks: List<Size>, readings: List<Size>, work_minutes: Int, reading_minutes: Int }

pub fn Bundle.minutes(self) -> Int { @work_minutes + @reading_minutes }

// Returns the reading and the tasks in the outline's order, so a branch comes before its tasks.
pub fn Bundle.steps(self) -> List<Size> { (@readings + @tasks).sorted() }

// A branch has to be read if it's above any of the tasks, unless the volunteer knows it.
pub spec fn must_read(rows: [Row], volunteer: Volunteer, tasks: [Size], branch: Int) -> Bool {
  (any task in tasks { is_ancestor(rows, branch, task) })
    and not volunteer.knows.has(rows[branch].id)
}

spec fn reading_due(rows: [Row], volunteer: Volunteer, tasks: [Size], branch: Int) -> Int {
  if must_read(rows, volunteer, tasks, branch) { rows[branch].item.minutes } else { 0 }
}

// The sum visits each row once, so no reading can count twice, however many tasks share it.
pub spec fn time_needed(rows: [Row], volunteer: Volunteer, tasks: [Size]) -> Int {
  require every task in tasks { task < rows.size }

  tasks.sum(task => rows[task].item.minutes)
    + range_list(0, rows.size).sum(branch => reading_due(rows, volunteer, tasks, branch))
}

// Says that a bundle lists the right reading for its tasks, and has the right times.
pub spec fn is_timed(bundle: Bundle, rows: [Row], volunteer: Volunteer) -> Bool {
  (every task in bundle.tasks { task < rows.size })
    and (every branch in 0..rows.size {
      bundle.readings.count(listed => listed == branch)
        == if must_read(rows, volunteer, bundle.tasks, branch) { 1 } else { 0 }
    })
    and bundle.work_minutes == bundle.tasks.sum(task => rows[task].item.minutes)
    and bundle.work_minutes + bundle.reading_minutes == time_needed(rows, volunteer, bundle.tasks)
}

pub fn Bundle.of(outline: Outline, volunteer: Volunteer, tasks: [Size]) -> Bundle {
  require every task in tasks { task < outline.rows.size }
  claim result.tasks == tasks
  claim is_timed(result, outline.rows, volunteer)

  var readings = List<Size>(), reading_minutes = 0
  for at, row in outline.rows {
    invariant every branch in 0..outline.rows.size {
      readings.count(listed => listed == branch)
        == if branch < at and must_read(outline.rows, volunteer, tasks, branch) { 1 } else { 0 }
    }

    invariant reading_minutes
      == range_list(0, at).sum(branch => reading_due(outline.rows, volunteer, tasks, branch))

    end = outline.end_of(at)
    if tasks.any(task => at < task < end) and not volunteer.knows.has(row.id) {
      readings.push(at)
      reading_minutes += row.item.minutes
    }
  }

  work_minutes = tasks.sum(task => outline.rows[task].item.minutes)
  Bundle { tasks, readings, work_minutes, reading_minutes }
}
