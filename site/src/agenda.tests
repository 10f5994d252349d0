import ./helpers { random_project }
import ./plan { Plan }

test "an agenda runs without a gap to the end of its bundle's time" {
  project = random_project(each(0..30), rows: 20)
  plan = Plan(project, [])
  for id, bundle in plan.bundles {
    var clock = 0
    for step in agenda(plan, id) {
      expect step.start == clock
      clock += step.item.minutes
    }

    expect clock == bundle.minutes()
  }
}
