// What one person has done tonight, and the time that it took them.
import ./outline { ItemId, has_kept }
import ./project { Project }
import ./visits { BranchesRead, branches_read, is_all_read }
import ./volunteer { VolunteerId }

// `tasks` are positions in the outline.
pub data Spent {
  tasks: List<Size>,
  already_read: BranchesRead,
  work_minutes: Int,
  reading_minutes: Int,
}

pub fn Spent.minutes(self) -> Int { @work_minutes + @reading_minutes }

// A task counts at the minutes that it has now, and a branch once, at those that it had when it
// was read.
pub spec fn is_spent(project: Project, id: VolunteerId, spent: Spent) -> Bool {
  spent.tasks == project.done_by(id)
    and is_all_read(spent.already_read, project.visits, id)
    and spent.work_minutes == spent.tasks.sum(task => project.outline.rows[task].item.minutes)
    and spent.reading_minutes == spent.already_read.values().sum(minutes => Int(minutes))
}

pub fn Spent.of(project: Project, id: VolunteerId) -> Spent {
  claim is_spent(project, id, result)

  (tasks, already_read) = (project.done_by(id), branches_read(project.visits, id))
  work_minutes = tasks.sum(task => project.outline.rows[task].item.minutes)
  reading_minutes = already_read.values().sum(minutes => Int(minutes))
  Spent { tasks, already_read, work_minutes, reading_minutes }
}

// Says that the same people have done the same tasks tonight, wherever those now are, and have read
// the same for them.
pub spec fn has_same_work_done(before: Project, after: Project) -> Bool {
  identical(after.doers, before.doers)
    and identical(after.visits, before.visits)
    and every row in before.outline.rows {
      has_kept(after.outline.rows, row) or not before.doers.has(row.id)
    }
}

pub proof fn time_stays_spent(
  before: Project,
  after: Project,
  id: VolunteerId,
  was: Spent,
  now: Spent,
) {
  require has_same_work_done(before, after)
    and is_spent(before, id, was)
    and is_spent(after, id, now)

  claim now.work_minutes == was.work_minutes and now.reading_minutes == was.reading_minutes

  prove now.already_read == was.already_read

  permutation_of_equal_maps(now.already_read, was.already_read)
  permutation_sum(now.already_read.values(), was.already_read.values(), minutes => Int(minutes))

  (earlier, later) = (before.outline.rows, after.outline.rows)
  these = was.tasks.map(at => (earlier[at].id, Int(earlier[at].item.minutes)))
  those = now.tasks.map(at => (later[at].id, Int(later[at].item.minutes)))
  prove was.tasks.all_distinct(at => at) and now.tasks.all_distinct(at => at)
  prove these.all_distinct(it => it) and those.all_distinct(it => it)
  prove every at in now.tasks {
    any other in 0..earlier.size {
      earlier[other].id == later[at].id
        and earlier[other].item == later[at].item
        and was.tasks.has(other)
    }
  }

  prove every task in these { those.has(task) }
  prove every task in those { these.has(task) }
  prove every task in these { these.count_of(task) == 1 and those.count_of(task) == 1 }
  prove every task: (ItemId, Int) { these.count_of(task) == those.count_of(task) }
  prove is_permutation(these, those)
  permutation_sum(these, those, it => it.1)
}
