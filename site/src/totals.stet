// The evening in a few figures. They count all that's been done tonight, and the bundles of the
// people who are here.
import ./plan { Plan }

pub data Totals {
  tasks_placed: Int = 0,
  tasks_unfinished: Int = 0,
  work_minutes: Int = 0,
  reading_minutes: Int = 0,
  // This is the extra reading there would be if each task began from nothing, with a newcomer.
  spared_minutes: Int = 0,
}

pub fn Totals.of(plan: Plan) -> Totals {
  outline = plan.project.outline
  var totals = Totals {
    tasks_unfinished: outline.tasks()
      .count(at => not plan.project.finished.has(outline.rows[at].id)),
  }

  for id, bundle in plan.bundles {
    spent = plan.spent[id]
    visited = plan.project.visits.filter(it => it.by == id).sum(it => it.minutes)
    totals.add(spent.work_minutes, spent.reading_minutes, visited)
    if not plan.project.volunteers[id].is_here { continue }
    totals.tasks_placed += bundle.tasks.size
    background = bundle.tasks.flat_map(task => outline.background(task))
    unshared = background.sum(branch => outline.rows[branch].item.minutes)
    totals.add(bundle.work_minutes, bundle.reading_minutes, unshared)
  }

  totals
}

// `unshared` is the reading that the same work would take a different newcomer for each task.
fn Totals.add(edit self, work: Int, visit: Int, unshared: Int) {
  @work_minutes += work
  @reading_minutes += visit
  @spared_minutes += unshared - visit
}
