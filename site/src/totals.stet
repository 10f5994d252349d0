// The evening in a few figures. They count the bundles of the people who are here.
import ./bundle { Bundle }
import ./plan { Plan }
import ./volunteer { Volunteer }

pub data Totals {
  tasks_placed: Int = 0,
  tasks_unfinished: Int = 0,
  work_minutes: Int = 0,
  reading_minutes: Int = 0,
  // This is the extra reading there would be if each task began from nothing, with a newcomer.
  spared_minutes: Int = 0,
}

pub fn Totals.of(plan: Plan) -> Totals {
  outline = plan.project.outline
  newcomer = Volunteer { name: "" }
  var totals = Totals {
    tasks_unfinished: outline.tasks()
      .count(at => not plan.project.finished.has(outline.rows[at].id)),
  }

  for id, bundle in plan.bundles {
    if not plan.project.volunteers[id].is_here { continue }
    unshared = bundle.tasks.sum(task => Bundle.of(outline, newcomer, [task]).reading_minutes)
    totals.tasks_placed += bundle.tasks.size
    totals.work_minutes += bundle.work_minutes
    totals.reading_minutes += bundle.reading_minutes
    totals.spared_minutes += unshared - bundle.reading_minutes
  }

  totals
}
