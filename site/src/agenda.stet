// A bundle as its volunteer will go through it.
import ./bundle { Bundle, has_yet_to_read, time_needed }
import ./outline { Item, Outline, Row, is_ancestor }
import ./plan { Plan }
import ./project { Project, is_owner }
import ./volunteer { Volunteer, VolunteerId }

// `start` counts minutes from when the volunteer sits down. `path` has the branches around the
// item.
pub data Step { key at: Size, start: Int, item: Item, path: List<Text>, is_claimed: Bool }

// A card has the bundle's tasks and the reading that they still need, apart from bare headings.
spec fn is_on_card(
  rows: [Row],
  volunteer: Volunteer,
  done: [Size],
  tasks: [Size],
  at: Size,
) -> Bool {
  tasks.has(at)
    or (has_yet_to_read(rows, volunteer, done, tasks, at)
      and (rows[at].item.minutes > 0 or not rows[at].item.notes.is_blank()))
}

pub fn agenda(plan: Plan, id: VolunteerId) -> List<Step> {
  require plan.bundles.has(id)
  spec rows = plan.project.outline.rows
  spec done = plan.spent[id].tasks
  spec spent = plan.spent[id].work_minutes + plan.spent[id].reading_minutes

  claim every at in 0..rows.size {
    (any step in result { step.at == at })
      == is_on_card(rows, plan.project.volunteers[id], done, plan.bundles[id].tasks, at)
  }

  claim every step in result {
    step.at < rows.size
      and step.item == rows[step.at].item
      and step.is_claimed == is_owner(plan.project, id, step.at)
  }

  // Nothing is listed twice, and nothing comes before the reading that it needs.
  claim every later in 0..result.size {
    every earlier in 0..later {
      result[earlier].at != result[later].at
        and not is_ancestor(rows, result[later].at, result[earlier].at)
    }
  }

  // No task comes before one that it waits for.
  claim every later in 0..result.size {
    every earlier in 0..later {
      not plan.waits.sets[result[earlier].at].has(result[later].at)
    }
  }

  // A reading comes just before something inside it, and so just before its first task.
  claim every place in 0..result.size {
    rows[result[place].at].is_task()
      or (place + 1 < result.size and is_ancestor(rows, result[place].at, result[place + 1].at))
  }

  claim if task_order(plan, id) returns order {
    result.map(step => step.at).filter(at => rows[at].is_task()) == order
  }

  // The clock starts at the time spent, runs without a gap, and ends at the person's whole time.
  claim every place in 0..result.size { result[place].start == clock_after(spent, result, place) }
  claim clock_after(spent, result, result.size)
    == time_needed(rows, plan.project.volunteers[id], done + plan.bundles[id].tasks)

  positions = with_readings(plan.project.outline, task_order(plan, id), plan.bundles[id].readings)
  steps_at(plan.project, positions, plan.spent[id].minutes())
}

// Held-up claims go last. Nothing else can wait for one, or it would be held up too.
fn task_order(plan: Plan, id: VolunteerId) -> List<Size> {
  require plan.bundles.has(id)
  spec tasks = plan.bundles[id].tasks
  spec count = tasks.count(task => plan.waits.is_covered(task, tasks))
  claim is_permutation(result, tasks) and plan.waits.is_respected_by(result)
  claim every place, task in result { plan.waits.is_covered(task, tasks) == (place < count) }
  claim plan.waits.follows_outline(result[..count]) and plan.waits.follows_outline(result[count..])

  bundle = plan.bundles[id].tasks
  plan.waits.in_order(bundle.filter(task => plan.waits.is_covered(task, bundle)))
    + plan.waits.in_order(bundle.filter(task => not plan.waits.is_covered(task, bundle)))
}

// This is when the first `count` steps are over.
spec fn clock_after(spent: Int, steps: [Step], count: Int) -> Int {
  if count == 0 { spent } else { steps[count - 1].start + steps[count - 1].item.minutes }
}

// Puts each reading just before the first task that needs it, outermost first.
fn with_readings(outline: Outline, tasks: [Size], readings: [Size]) -> List<Size> {
  var unread = readings.filter(at => outline.rows[at].item.has_reading()).sorted()
  var listed = List<Size>()
  for task in tasks {
    listed += unread.filter(branch => branch < task < outline.end_of(branch))
    unread.retain(branch => not branch < task < outline.end_of(branch))
    listed.push(task)
  }

  listed
}

fn steps_at(project: Project, positions: [Size], spent: Int) -> List<Step> {
  spec rows = project.outline.rows
  proved require every at in positions { at < project.outline.rows.size }
  claim result.size == positions.size
  claim every place in 0..result.size {
    result[place].at == positions[place]
      and result[place].item == rows[positions[place]].item
      and result[place].is_claimed == project.owners.has(rows[positions[place]].id)
      and result[place].start == clock_after(spent, result, place)
  }

  claim clock_after(spent, result, result.size)
    == spent + positions.sum(at => rows[at].item.minutes)

  outline = project.outline
  var steps = List<Step>(), start = spent
  for place, at in positions {
    invariant steps.size == place and start == clock_after(spent, steps, place)

    row = outline.rows[at]
    path = outline.ancestors(at).map(branch => copy outline.rows[branch].item.title)
    steps.push(Step { at, start, item: row.item, path, is_claimed: project.owners.has(row.id) })
    start += row.item.minutes
  }

  steps
}

// Returns the positions of the branches whose reading this bundle skips, because it's known or has
// been done tonight.
pub fn skipped(plan: Plan, id: VolunteerId) -> List<Size> {
  require plan.bundles.has(id)
  spec rows = plan.project.outline.rows

  claim every at in result { at < rows.size }
  claim every at, row in rows {
    result.has(at)
      == ((plan.project.volunteers[id].knows.has(row.id)
          or any task in plan.spent[id].tasks { is_ancestor(rows, at, task) })
        and (row.item.minutes > 0 or not row.item.notes.is_blank())
        and any task in plan.bundles[id].tasks { is_ancestor(rows, at, task) })
  }

  outline = plan.project.outline
  bundle = plan.bundles[id]
  everything = Bundle.of(outline, Volunteer { name: "" }, bundle.tasks).readings
  prove every at in 0..rows.size {
    everything.has(at) == any task in bundle.tasks { is_ancestor(rows, at, task) }
  }

  prove every at in 0..rows.size {
    bundle.readings.has(at)
      == has_yet_to_read(rows, plan.project.volunteers[id], plan.spent[id].tasks, bundle.tasks, at)
  }

  everything.filter(at => not bundle.readings.has(at) and outline.rows[at].item.has_reading())
}
