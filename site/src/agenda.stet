// A bundle as its volunteer will go through it.
import ./bundle { Bundle, is_timed, must_read, time_needed }
import ./links { Link }
import ./outline { Item, Outline, Row, is_ancestor }
import ./plan { Plan }
import ./project { Project, is_left_in, is_linked, is_owner }
import ./visits { BranchesRead }
import ./volunteer { Volunteer, VolunteerId }
import ./waits { Waits, waits_for_those_right_before }

// `start` counts minutes from when the volunteer sits down. `path` has the branches around the
// item.
pub data Step { key at: Size, start: Int, item: Item, path: List<Text>, is_claimed: Bool }

// A card has the bundle's tasks and the reading that they still need, apart from bare headings.
spec fn is_on_card(
  rows: [Row],
  volunteer: Volunteer,
  already_read: BranchesRead,
  tasks: [Size],
  at: Size,
) -> Bool {
  tasks.has(at)
    or (must_read(rows, volunteer, tasks, at, already_read)
      and (rows[at].item.minutes > 0 or not rows[at].item.notes.is_blank()))
}

pub fn agenda(plan: Plan, id: VolunteerId) -> List<Step> {
  require plan.bundles.has(id)
  spec rows = plan.project.outline.rows
  spec already_read = plan.spent[id].already_read
  spec spent = plan.spent[id].work_minutes + plan.spent[id].reading_minutes

  claim every at in 0..rows.size {
    (any step in result { step.at == at })
      == is_on_card(rows, plan.project.volunteers[id], already_read, plan.bundles[id].tasks, at)
  }

  claim every step in result {
    step.at < rows.size
      and step.item == rows[step.at].item
      and step.is_claimed == is_owner(plan.project, id, step.at)
  }

  // Nothing is listed twice, and nothing comes before the reading that it needs.
  claim every later in 0..result.size {
    every earlier in 0..later {
      result[earlier].at != result[later].at
        and not is_ancestor(rows, result[later].at, result[earlier].at)
    }
  }

  // No task comes before one that it waits for.
  claim every later in 0..result.size {
    every earlier in 0..later {
      not plan.waits.sets[result[earlier].at].has(result[later].at)
    }
  }

  // A reading comes just before something inside it, and so just before its first task.
  claim every place in 0..result.size {
    rows[result[place].at].is_task()
      or (place + 1 < result.size and is_ancestor(rows, result[place].at, result[place + 1].at))
  }

  claim if task_order(plan.waits, plan.bundles[id].tasks) returns order {
    result.map(step => step.at).filter(at => rows[at].is_task()) == order
  }

  // The clock starts at the time spent, runs without a gap, and ends at the person's whole time.
  claim every place in 0..result.size { result[place].start == clock_after(spent, result, place) }
  claim clock_after(spent, result, result.size)
    == spent + time_needed(rows, plan.project.volunteers[id], plan.bundles[id].tasks, already_read)

  (project, bundle) = (plan.project, plan.bundles[id])
  order = task_order(plan.waits, bundle.tasks)
  positions = rows_on_card(
    project.outline,
    project.volunteers[id],
    plan.spent[id].already_read,
    bundle,
    order,
  )
  proof readings_hold_nothing_up(project, plan.waits, positions, order)
  steps_at(project, positions, plan.spent[id].minutes())
}

// No card lists a task that comes after a branch before a task that's inside that branch.
pub proof fn branch_comes_first(plan: Plan, id: VolunteerId) {
  require plan.bundles.has(id)

  spec rows = plan.project.outline.rows
  claim if agenda(plan, id) returns card {
    every later in 0..card.size {
      every earlier in 0..later {
        (task, inside) = (card[earlier].at, card[later].at)
        every branch in 0..rows.size {
          not (plan.project.links.all.has(Link { task: rows[task].id, after: rows[branch].id })
            and is_ancestor(rows, branch, inside)
            and rows[inside].is_task())
        }
      }
    }
  }

  proof waits_for_those_right_before(plan.waits, plan.project)
  if agenda(plan, id) returns card {
    prove every step in card {
      if rows[step.at].is_task() { plan.bundles[id].tasks.has(step.at) }
    }

    prove every task in plan.bundles[id].tasks { not plan.project.finished.has(rows[task].id) }
    prove every task in 0..rows.size {
      every branch in 0..rows.size {
        every inside in plan.bundles[id].tasks {
          if is_linked(plan.project, task, branch) and is_ancestor(rows, branch, inside) {
            is_left_in(plan.project, inside, branch) and plan.waits.sets[task].has(inside)
          }
        }
      }
    }
  }
}

// Held-up claims go last. Nothing else can wait for one, or it would be held up too.
fn task_order(waits: Waits, tasks: [Size]) -> List<Size> {
  require every task in tasks { task < waits.sets.size }
  spec count = tasks.count(task => waits.is_covered(task, tasks))
  claim is_permutation(result, tasks) and waits.is_respected_by(result)
  claim every place, task in result { waits.is_covered(task, tasks) == (place < count) }
  claim waits.follows_outline(result[..count]) and waits.follows_outline(result[count..])

  free = waits.in_order(tasks.filter(task => waits.is_covered(task, tasks)))
  held_up = waits.in_order(tasks.filter(task => not waits.is_covered(task, tasks)))
  prove free.size == count
  prove every task in free { tasks.has(task) and waits.is_covered(task, tasks) }
  prove every task in held_up { tasks.has(task) and not waits.is_covered(task, tasks) }
  prove every task in free {
    every other in held_up { not waits.sets[task].has(other) }
  }

  prove (free + held_up)[..count] == free and (free + held_up)[count..] == held_up
  free + held_up
}

// This is when the first `count` steps are over.
spec fn clock_after(spent: Int, steps: [Step], count: Int) -> Int {
  if count == 0 { spent } else { steps[count - 1].start + steps[count - 1].item.minutes }
}

// `order` has the bundle's tasks.
fn rows_on_card(
  outline: Outline,
  volunteer: Volunteer,
  already_read: BranchesRead,
  bundle: Bundle,
  order: [Size],
) -> List<Size> {
  spec rows = outline.rows
  proved require is_timed(bundle, outline.rows, volunteer, already_read)
    and is_permutation(order, bundle.tasks)
  proved require every task in bundle.tasks {
    outline.rows[task].is_task() and bundle.tasks.count(other => other == task) == 1
  }

  claim every at in result { at < rows.size }
  claim every at in 0..rows.size {
    result.has(at) == is_on_card(rows, volunteer, already_read, bundle.tasks, at)
  }

  claim has_readings_first(rows, result) and has_no_early_reading(rows, result)
  claim result.filter(at => rows[at].is_task()) == order
  claim result.sum(at => rows[at].item.minutes) == bundle.work_minutes + bundle.reading_minutes

  prove every at in 0..rows.size {
    bundle.to_read.has(at) == must_read(rows, volunteer, bundle.tasks, at, already_read)
  }

  prove every at: Size { order.has(at) == bundle.tasks.has(at) }

  to_read = bundle.to_read.filter(at => outline.rows[at].item.has_reading())
  with_readings(outline, order, to_read)
}

// Links are only between tasks, so a card is in order if its tasks are.
proof fn readings_hold_nothing_up(project: Project, waits: Waits, listed: [Size], order: [Size]) {
  require waits.is_true_of(project) and every at in listed { at < project.outline.rows.size }
  require listed.filter(at => project.outline.rows[at].is_task()) == order
    and waits.is_respected_by(order)

  claim waits.is_respected_by(listed)
}

// Says that nothing is listed twice, and nothing comes before the reading that it needs.
spec fn has_readings_first(rows: [Row], listed: [Size]) -> Bool {
  every later in 0..listed.size {
    every earlier in 0..later {
      listed[earlier] != listed[later] and not is_ancestor(rows, listed[later], listed[earlier])
    }
  }
}

// Says that each reading comes just before something that's inside it.
spec fn has_no_early_reading(rows: [Row], listed: [Size]) -> Bool {
  every place in 0..listed.size {
    rows[listed[place]].is_task()
      or (place + 1 < listed.size and is_ancestor(rows, listed[place], listed[place + 1]))
  }
}

// Puts each reading just before the first task that needs it, outermost first.
fn with_readings(outline: Outline, tasks: [Size], to_read: [Size]) -> List<Size> {
  spec rows = outline.rows
  proved require tasks.all_distinct(at => at) and to_read.all_distinct(at => at)
  proved require every task in tasks { task < outline.rows.size and outline.rows[task].is_task() }
  proved require every branch in to_read {
    any task in tasks { is_ancestor(outline.rows, branch, task) }
  }

  claim every at in result { at < rows.size }
  claim every at: Size { result.has(at) == (tasks.has(at) or to_read.has(at)) }
  claim has_readings_first(rows, result) and has_no_early_reading(rows, result)
  claim result.filter(at => rows[at].is_task()) == tasks
  claim result.sum(at => rows[at].item.minutes)
    == tasks.sum(at => rows[at].item.minutes) + to_read.sum(at => rows[at].item.minutes)

  var unread = to_read.sorted(), listed = List<Size>()
  for done, task in tasks {
    invariant every at in listed { at < rows.size }
    invariant every branch in unread { to_read.has(branch) and not listed.has(branch) }
    invariant is_rising(unread)
    invariant every at: Size {
      (listed.has(at) or unread.has(at)) == (tasks[..done].has(at) or to_read.has(at))
    }

    invariant every branch in unread {
      every at in listed { not is_ancestor(rows, branch, at) }
    }

    invariant has_readings_first(rows, listed) and has_no_early_reading(rows, listed)
    invariant listed.filter(at => rows[at].is_task()) == tasks[..done]
    invariant listed.sum(at => rows[at].item.minutes) + unread.sum(at => rows[at].item.minutes)
      == tasks[..done].sum(at => rows[at].item.minutes) + to_read.sum(at => rows[at].item.minutes)

    (due, rest) = split_due(outline, unread, task)
    listed += due + [task]
    unread = rest
  }

  listed
}

// Returns the readings that are above a task, and the others.
fn split_due(outline: Outline, unread: [Size], task: Size) -> (List<Size>, List<Size>) {
  spec rows = outline.rows
  spec due = result.0
  spec rest = result.1
  proved require task < outline.rows.size and every branch in unread { branch < outline.rows.size }
  proved require is_rising(unread)
  claim is_rising(due) and is_rising(rest)
  claim every at: Size {
    due.has(at) == (unread.has(at) and is_ancestor(rows, at, task))
  }

  claim every at: Size {
    rest.has(at) == (unread.has(at) and not is_ancestor(rows, at, task))
  }

  claim due.sum(at => rows[at].item.minutes) + rest.sum(at => rows[at].item.minutes)
    == unread.sum(at => rows[at].item.minutes)

  above = outline.ancestors(task)
  (unread.filter(branch => above.has(branch)), unread.filter(branch => not above.has(branch)))
}

spec fn is_rising(positions: [Size]) -> Bool {
  every later in 0..positions.size {
    every earlier in 0..later { positions[earlier] < positions[later] }
  }
}

fn steps_at(project: Project, positions: [Size], spent: Int) -> List<Step> {
  spec rows = project.outline.rows
  proved require every at in positions { at < project.outline.rows.size }
  claim result.size == positions.size
  claim every place in 0..result.size {
    result[place].at == positions[place]
      and result[place].item == rows[positions[place]].item
      and result[place].is_claimed == project.owners.has(rows[positions[place]].id)
      and result[place].start == clock_after(spent, result, place)
  }

  claim clock_after(spent, result, result.size)
    == spent + positions.sum(at => rows[at].item.minutes)

  outline = project.outline
  var steps = List<Step>(), start = spent
  for place, at in positions {
    invariant steps.size == place and start == clock_after(spent, steps, place)

    row = outline.rows[at]
    path = outline.ancestors(at).map(branch => copy outline.rows[branch].item.title)
    steps.push(Step { at, start, item: row.item, path, is_claimed: project.owners.has(row.id) })
    start += row.item.minutes
  }

  steps
}

// Returns the positions of the branches whose reading this bundle skips, because it's known or has
// been done tonight.
pub fn skipped(plan: Plan, id: VolunteerId) -> List<Size> {
  require plan.bundles.has(id)
  spec rows = plan.project.outline.rows

  claim every at in result { at < rows.size }
  claim every at, row in rows {
    result.has(at)
      == ((plan.project.volunteers[id].knows.has(row.id)
          or any visit in plan.project.visits { visit.is_read_by(id) and visit.branch == row.id })
        and (row.item.minutes > 0 or not row.item.notes.is_blank())
        and any task in plan.bundles[id].tasks { is_ancestor(rows, at, task) })
  }

  bundle = plan.bundles[id]
  prove every at in 0..rows.size {
    bundle.to_read.has(at)
      == must_read(rows, plan.project.volunteers[id], bundle.tasks, at, plan.spent[id].already_read)
  }

  prove every row in rows {
    plan.spent[id].already_read.has(row.id)
      == any visit in plan.project.visits { visit.is_read_by(id) and visit.branch == row.id }
  }

  background_of_all(plan.project.outline, bundle.tasks).filter(at => not bundle.to_read.has(at))
}

// Returns the background of all these tasks, with each branch once, in the outline's order.
fn background_of_all(outline: Outline, tasks: [Size]) -> List<Size> {
  spec rows = outline.rows
  proved require every task in tasks { task < outline.rows.size }
  claim every at: Size {
    result.has(at)
      == any task in tasks { is_ancestor(rows, at, task) and rows[at].item.has_reading() }
  }

  var found = Set<Size>()
  for done, task in tasks {
    invariant every at: Size {
      found.has(at) == any earlier in tasks[..done] {
        is_ancestor(rows, at, earlier) and rows[at].item.has_reading()
      }
    }

    found.add_all(Set.of(outline.background(task)))
  }

  found.into_list().sorted()
}
