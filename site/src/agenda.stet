// A bundle as its volunteer will go through it, from the top of the outline down.
import ./bundle { Bundle, has_yet_to_read, is_rising, is_timed, steps_are_in_order, time_needed }
import ./outline { Item, Outline, Row, is_ancestor }
import ./plan { Plan }
import ./project { Project, is_owner }
import ./volunteer { Volunteer, VolunteerId }

// `start` counts minutes from when the volunteer sits down. `path` has the branches around the
// item.
pub data Step { key at: Size, start: Int, item: Item, path: List<Text>, is_claimed: Bool }

// A card has the bundle's tasks and the reading that they still need, apart from bare headings.
spec fn is_on_card(
  rows: [Row],
  volunteer: Volunteer,
  done: [Size],
  tasks: [Size],
  at: Size,
) -> Bool {
  tasks.has(at)
    or (has_yet_to_read(rows, volunteer, done, tasks, at)
      and (rows[at].item.minutes > 0 or not rows[at].item.notes.is_blank()))
}

pub fn agenda(plan: Plan, id: VolunteerId) -> List<Step> {
  require plan.bundles.has(id)
  spec rows = plan.project.outline.rows
  spec done = plan.spent[id].tasks
  spec spent = plan.spent[id].work_minutes + plan.spent[id].reading_minutes

  claim every at in 0..rows.size {
    (any step in result { step.at == at })
      == is_on_card(rows, plan.project.volunteers[id], done, plan.bundles[id].tasks, at)
  }

  claim every step in result {
    step.at < rows.size
      and step.item == rows[step.at].item
      and step.is_claimed == is_owner(plan.project, id, step.at)
  }

  // Nothing is listed twice, and nothing comes before the reading that it needs.
  claim every later in 0..result.size {
    every earlier in 0..later {
      result[earlier].at != result[later].at
        and not is_ancestor(rows, result[later].at, result[earlier].at)
    }
  }

  // The clock starts at the time spent, runs without a gap, and ends at the person's whole time.
  claim every place in 0..result.size { result[place].start == clock_after(spent, result, place) }
  claim clock_after(spent, result, result.size)
    == time_needed(rows, plan.project.volunteers[id], done + plan.bundles[id].tasks)

  project = plan.project
  positions =
    rows_on_card(project.outline, project.volunteers[id], plan.spent[id].tasks, plan.bundles[id])
  steps_at(project, positions, plan.spent[id].minutes())
}

// This is when the first `count` steps are over.
spec fn clock_after(spent: Int, steps: [Step], count: Int) -> Int {
  if count == 0 { spent } else { steps[count - 1].start + steps[count - 1].item.minutes }
}

fn rows_on_card(
  outline: Outline,
  volunteer: Volunteer,
  done: [Size],
  bundle: Bundle,
) -> List<Size> {
  spec rows = outline.rows
  proved require is_timed(bundle, outline.rows, volunteer, done)
  proved require every task in bundle.tasks {
    outline.rows[task].is_task() and bundle.tasks.count(other => other == task) == 1
  }

  claim every at in result { at < rows.size }
  claim every at in 0..rows.size {
    result.has(at) == is_on_card(rows, volunteer, done, bundle.tasks, at)
  }

  claim is_rising(result)
  claim result.sum(at => rows[at].item.minutes) == bundle.work_minutes + bundle.reading_minutes

  proof steps_are_in_order(outline, volunteer, done, bundle)
  steps = bundle.steps()
  shown = steps.filter(at => outline.rows[at].is_task() or outline.rows[at].item.has_reading())
  prove every at in 0..rows.size {
    shown.has(at) == (steps.has(at) and (rows[at].is_task() or rows[at].item.has_reading()))
  }

  shown
}

fn steps_at(project: Project, positions: [Size], spent: Int) -> List<Step> {
  spec rows = project.outline.rows
  proved require every at in positions { at < project.outline.rows.size }
  claim result.size == positions.size
  claim every place in 0..result.size {
    result[place].at == positions[place]
      and result[place].item == rows[positions[place]].item
      and result[place].is_claimed == project.owners.has(rows[positions[place]].id)
      and result[place].start == clock_after(spent, result, place)
  }

  claim clock_after(spent, result, result.size)
    == spent + positions.sum(at => rows[at].item.minutes)

  outline = project.outline
  var steps = List<Step>(), start = spent
  for place, at in positions {
    invariant steps.size == place and start == clock_after(spent, steps, place)

    row = outline.rows[at]
    path = outline.ancestors(at).map(branch => copy outline.rows[branch].item.title)
    steps.push(Step { at, start, item: row.item, path, is_claimed: project.owners.has(row.id) })
    start += row.item.minutes
  }

  steps
}

// Returns the positions of the branches whose reading this bundle skips, because it's known or has
// been done tonight.
pub fn skipped(plan: Plan, id: VolunteerId) -> List<Size> {
  require plan.bundles.has(id)
  spec rows = plan.project.outline.rows

  claim every at in result { at < rows.size }
  claim every at, row in rows {
    result.has(at)
      == ((plan.project.volunteers[id].knows.has(row.id)
          or any task in plan.spent[id].tasks { is_ancestor(rows, at, task) })
        and (row.item.minutes > 0 or not row.item.notes.is_blank())
        and any task in plan.bundles[id].tasks { is_ancestor(rows, at, task) })
  }

  outline = plan.project.outline
  bundle = plan.bundles[id]
  everything = Bundle.of(outline, Volunteer { name: "" }, bundle.tasks).readings
  prove every at in 0..rows.size {
    everything.has(at) == any task in bundle.tasks { is_ancestor(rows, at, task) }
  }

  prove every at in 0..rows.size {
    bundle.readings.has(at)
      == has_yet_to_read(rows, plan.project.volunteers[id], plan.spent[id].tasks, bundle.tasks, at)
  }

  everything.filter(at => not bundle.readings.has(at) and outline.rows[at].item.has_reading())
}
