// What one person has done tonight, and the time that it took them.
import ./project { Project }
import ./reading { BranchesRead }
import ./volunteer { VolunteerId }

// `tasks` are positions in the outline.
pub data Spent { tasks: List<Size>, read: BranchesRead, work_minutes: Int, reading_minutes: Int }

pub fn Spent.minutes(self) -> Int { @work_minutes + @reading_minutes }

// A task counts at the minutes that it has now, and a branch once, at those that it had when it
// was read.
pub spec fn is_spent(project: Project, id: VolunteerId, spent: Spent) -> Bool {
  spent.tasks == project.done_by(id)
    and identical(spent.read, project.read_by(id))
    and spent.work_minutes == spent.tasks.sum(task => project.outline.rows[task].item.minutes)
    and spent.reading_minutes == spent.read.values().sum(minutes => Int(minutes))
}

pub fn Spent.of(project: Project, id: VolunteerId) -> Spent {
  claim is_spent(project, id, result)

  (tasks, read) = (project.done_by(id), project.read_by(id))
  work_minutes = tasks.sum(task => project.outline.rows[task].item.minutes)
  reading_minutes = read.values().sum(minutes => Int(minutes))
  Spent { tasks, read, work_minutes, reading_minutes }
}
