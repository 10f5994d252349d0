// Says why each open task that's in no bundle was left out.
import ./bundle { Bundle, part_reads_the_same, time_alone, time_needed }
import ./outline { Row }
import ./plan { Plan }
import ./project { Project, is_right_behind, is_split }
import ./volunteer { Volunteer, VolunteerId }

// What a task would take someone if it were all that they did, and the time that they have.
pub data Attempt { by: VolunteerId, needed: Int, available: Int }

pub type Reason =
  // Someone could do it, but their bundle has no room for it.
  | no_room
  // Someone could do it, but it waits for other work.
  | held_up
  // It's too long for everyone who has the skills. The attempt is the one that comes closest.
  | too_large(Attempt)
  // Someone would have the time, but nobody has all the skills.
  | no_skills
  | nobody_here

pub data Leftover { key task: Size, reason: Reason }

spec fn is_skilled(project: Project, person: Volunteer, task: Size) -> Bool {
  person.is_here
    and every skill in project.outline.rows[task].item.skills { person.skills.has(skill) }
}

spec fn has_time(project: Project, person: Volunteer, task: Size) -> Bool {
  person.is_here and time_alone(project.outline.rows, person, task) <= person.minutes
}

spec fn is_right(reason: Reason, project: Project, task: Size) -> Bool {
  people = project.volunteers
  anyone_here = any _, person in people { person.is_here }
  anyone_skilled = any _, person in people { is_skilled(project, person, task) }
  anyone_with_time = any _, person in people { has_time(project, person, task) }
  anyone_able = any _, person in people {
    is_skilled(project, person, task) and has_time(project, person, task)
  }

  is_waiting = any earlier in 0..project.outline.rows.size {
    is_right_behind(project, task, earlier)
  }

  match reason {
    :no_room => anyone_able and not is_waiting
    :held_up => anyone_able and is_waiting
    :too_large(attempt) => anyone_here
      and not anyone_able
      and (anyone_skilled or not anyone_with_time)
      and is_closest(attempt, project, task, anyone_skilled)
    :no_skills => anyone_with_time and not anyone_skilled
    :nobody_here => not anyone_here
  }
}

pub fn find_leftovers(plan: Plan) -> List<Leftover> {
  // Every open task is in a bundle or on this list, so none is forgotten.
  claim every at in 0..plan.project.outline.rows.size {
    (any leftover in result { leftover.task == at }) == is_left_out(plan, at)
  }

  claim every leftover in result { is_right(leftover.reason, plan.project, leftover.task) }

  var found = List<Leftover>()
  for task, row in plan.project.outline.rows {
    invariant every leftover in found {
      leftover.task < task and is_right(leftover.reason, plan.project, leftover.task)
    }

    if row.is_task() and plan.project.progress(row.id) == :open and plan.holder(task) is none {
      found.push(Leftover { task, reason: reason_for(plan.project, task) })
    }
  }

  found
}

spec fn is_left_out(plan: Plan, task: Size) -> Bool {
  row = plan.project.outline.rows[task]
  row.is_task()
    and not plan.project.finished.has(row.id)
    and every _, bundle in plan.bundles { not bundle.tasks.has(task) }
}

fn reason_for(project: Project, task: Size) -> Reason {
  require task < project.outline.rows.size
  claim is_right(result, project, task)

  if closest_attempt(project, task, needs_skills: true) is some(skilled) {
    if skilled.needed > skilled.available { return :too_large(skilled) }
    return if project.unfinished_before(task).is_empty() { :no_room } else { :held_up }
  }

  anyone = closest_attempt(project, task, needs_skills: false) else return :nobody_here
  if anyone.needed <= anyone.available { :no_skills } else { :too_large(anyone) }
}

// Whether someone has nothing to do, though a task that's held up would fit their skills and the
// time that they have left.
pub fn is_kept_idle(plan: Plan, left_over: [Leftover], id: VolunteerId) -> Bool {
  require plan.project.volunteers.has(id)
  require every leftover in left_over { leftover.task < plan.project.outline.rows.size }
  claim result
    == (plan.bundles[id].tasks.is_empty() and any leftover in left_over {
      leftover.reason == :held_up and would_fit(plan, id, leftover.task)
    })

  plan.bundles[id].tasks.is_empty()
    and left_over.any(leftover => leftover.reason == :held_up and fits(plan, id, leftover.task))
}

spec fn would_fit(plan: Plan, id: VolunteerId, task: Size) -> Bool {
  (person, spent) = (plan.project.volunteers[id], plan.spent[id])
  is_skilled(plan.project, person, task)
    and spent.work_minutes
        + spent.reading_minutes
        + time_needed(plan.project.outline.rows, person, [task], spent.already_read)
      <= person.minutes
}

fn fits(plan: Plan, id: VolunteerId, task: Size) -> Bool {
  require plan.project.volunteers.has(id) and task < plan.project.outline.rows.size
  claim result == would_fit(plan, id, task)

  (outline, person, spent) = (plan.project.outline, plan.project.volunteers[id], plan.spent[id])
  person.is_here
    and person.has_skills(outline.rows[task].item.skills)
    and spent.minutes()
        + Bundle.of(outline, person, [task], already_read: spent.already_read).minutes()
      <= person.minutes
}

spec fn is_candidate(project: Project, person: Volunteer, task: Size, needs_skills: Bool) -> Bool {
  if needs_skills { is_skilled(project, person, task) } else { person.is_here }
}

spec fn has_right_figures(
  attempt: Attempt,
  project: Project,
  task: Size,
  needs_skills: Bool,
) -> Bool {
  project.volunteers.get(attempt.by) is some(person)
    and is_candidate(project, person, task, needs_skills)
    and attempt.needed == time_alone(project.outline.rows, person, task)
    and attempt.available == person.minutes
}

spec fn overrun(project: Project, person: Volunteer, task: Size) -> Int {
  time_alone(project.outline.rows, person, task) - person.minutes
}

spec fn is_closest(attempt: Attempt, project: Project, task: Size, needs_skills: Bool) -> Bool {
  has_right_figures(attempt, project, task, needs_skills) and every _, other in project.volunteers {
    if is_candidate(project, other, task, needs_skills) {
      attempt.needed - attempt.available <= overrun(project, other, task)
    }
  }
}

// Returns the attempt of whoever is here and would have the most time to spare.
fn closest_attempt(project: Project, task: Size, needs_skills: Bool = true) -> Attempt? {
  require task < project.outline.rows.size
  claim (result is not none)
    == any _, person in project.volunteers { is_candidate(project, person, task, needs_skills) }
  claim (result is some(attempt) and attempt.needed <= attempt.available)
    == any _, person in project.volunteers {
      is_candidate(project, person, task, needs_skills) and has_time(project, person, task)
    }

  claim if result is some(attempt) { is_closest(attempt, project, task, needs_skills) }

  var closest: Attempt? = none
  for by, person in project.volunteers {
    invariant if closest is some(best) { has_right_figures(best, project, task, needs_skills) }
    invariant every id, other in project.volunteers {
      if not _rest.has(id) and is_candidate(project, other, task, needs_skills) {
        closest is some(best) and best.needed - best.available <= overrun(project, other, task)
      }
    }

    if not person.is_here { continue }
    if needs_skills and not person.has_skills(project.outline.rows[task].item.skills) { continue }
    attempt = Attempt {
      by,
      needed: Bundle.of(project.outline, person, [task]).minutes(),
      available: person.minutes,
    }

    if closest is some(other) and other.excess() <= attempt.excess() { continue }
    closest = attempt
  }

  closest
}

pub fn Attempt.excess(self) -> Int { @needed - @available }

const shortest_useful_part = 10
const most_useful_parts = 12

// Returns the fewest equal parts that would each fit, or none if they'd be crumbs.
pub fn Attempt.parts_to_fit(self, task_minutes: Int) -> Int? {
  spec left = @available - (@needed - task_minutes)
  claim (result is none) == (left < 10 or task_minutes > 12 * left)
  claim if result is some(count) { (count - 1) * left < task_minutes <= count * left }

  room = task_minutes - @excess()
  if room < shortest_useful_part or task_minutes > room * most_useful_parts { return none }
  task_minutes.ceil_div(room)
}

// The split that's offered for a task is one that `Project.split` makes, and afterward each part,
// with its reading, fits the time of the person who came closest.
pub proof fn offered_split_fits(
  project: Project,
  task: Size,
  attempt: Attempt,
  count: Int,
  after: [Row],
) {
  require task < project.outline.rows.size and is_right(:too_large(attempt), project, task)
  require attempt.parts_to_fit(project.outline.rows[task].item.minutes) == count

  claim 2 <= count <= project.outline.rows[task].item.minutes
  claim if is_split(project.outline.rows, after, task, count) {
    every part in task..task + count {
      time_alone(after, project.volunteers[attempt.by], part)
        <= project.volunteers[attempt.by].minutes
    }
  }

  rows = project.outline.rows
  if is_split(rows, after, task, count) {
    person = project.volunteers[attempt.by]
    parts = after[task..task + count].map(row => row.item)
    prove every part in task..task + count {
      time_alone(after, person, part) <= person.minutes
    } by {
      part_reads_the_same(rows, after, task, parts, part, person)
    }
  }
}
