// The evening in a few figures. They count all that's been done tonight, and the bundles of the
// people who are here.
import ./bundle { Bundle }
import ./outline { Outline }
import ./plan { Plan }
import ./volunteer { Volunteer }

pub data Totals {
  tasks_placed: Int = 0,
  tasks_unfinished: Int = 0,
  work_minutes: Int = 0,
  reading_minutes: Int = 0,
  // This is the extra reading there would be if each task began from nothing, with a newcomer.
  spared_minutes: Int = 0,
}

pub fn Totals.of(plan: Plan) -> Totals {
  outline = plan.project.outline
  var totals = Totals {
    tasks_unfinished: outline.tasks()
      .count(at => not plan.project.finished.has(outline.rows[at].id)),
  }

  for id, bundle in plan.bundles {
    totals.add(outline, plan.spent[id])
    if not plan.project.volunteers[id].is_here { continue }
    totals.tasks_placed += bundle.tasks.size
    totals.add(outline, bundle)
  }

  totals
}

fn Totals.add(edit self, outline: Outline, bundle: Bundle) {
  newcomer = Volunteer { name: "" }
  unshared = bundle.tasks.sum(task => Bundle.of(outline, newcomer, [task]).reading_minutes)
  @work_minutes += bundle.work_minutes
  @reading_minutes += bundle.reading_minutes
  @spared_minutes += unshared - bundle.reading_minutes
}
