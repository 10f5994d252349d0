// One person's whole evening in minutes: what they've done tonight and their bundle together.
import ./bundle { time_needed }
import ./plan { Plan }
import ./volunteer { VolunteerId }

// The work and the reading include what's `spent`.
pub data Workload { work_minutes: Int, reading_minutes: Int, spent: Int, available: Int }

pub fn Workload.of(plan: Plan, id: VolunteerId) -> Workload {
  require plan.project.volunteers.has(id)
  spec person = plan.project.volunteers[id]
  spec done = plan.spent[id]
  claim result.spent == done.work_minutes + done.reading_minutes
  claim result.available == person.minutes
  claim result.work_minutes + result.reading_minutes
    == result.spent
      + time_needed(plan.project.outline.rows, person, plan.bundles[id].tasks, done.already_read)

  (spent, bundle) = (plan.spent[id], plan.bundles[id])
  Workload {
    work_minutes: spent.work_minutes + bundle.work_minutes,
    reading_minutes: spent.reading_minutes + bundle.reading_minutes,
    spent: spent.minutes(),
    available: plan.project.volunteers[id].minutes,
  }
}

pub fn Workload.minutes(self) -> Int { @work_minutes + @reading_minutes }

pub fn Workload.minutes_over(self) -> Int { max(@minutes() - @available, 0) }

pub fn Workload.minutes_to_spare(self) -> Int { max(@available - @minutes(), 0) }

pub fn Workload.in_words(self) -> Text { "{@minutes()} of {@available} min" }
