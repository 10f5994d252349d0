import ./helpers { plain_minutes, random_evening }
import ./plan { Plan }

test "an agenda runs without a gap from the time spent to the end of its bundle" {
  project = random_evening(each(0..30), rows: 20)
  plan = Plan(project, [])
  for id, bundle in plan.bundles {
    (volunteer, done) = (project.volunteers[id], project.done_by(id))
    var clock = plain_minutes(project.outline, volunteer, done)
    for step in agenda(plan, id) {
      expect step.start == clock
      clock += step.item.minutes
    }

    expect clock == plain_minutes(project.outline, volunteer, done + bundle.tasks)
  }
}
