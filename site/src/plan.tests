import ./helpers {
  ana, atlas, bo, flyer_night, id_of, night, plain_minutes, random_evening, titles,
}
import ./volunteer { Volunteer }

fn offer(title: Str, to: VolunteerId) -> Offer { Offer { task: id_of(atlas(), title), to } }

test "a bundle may fill someone's time exactly, and no more" {
  expect titles(Plan(night([Volunteer { name: "Ana", minutes: 60 }]), []), ana) == ["Zoom"]
  expect titles(Plan(night([Volunteer { name: "Ana", minutes: 59 }]), []), ana) == ["Clean"]
}

test "an offer is turned down if it's taken, needs a skill, is too long or isn't a task" {
  project = night([Volunteer { name: "Ana", minutes: 60 }, Volunteer { name: "Bo", minutes: 70 }])
  offers = ["Zoom", "Pins", "Import", "Map", "Poster"].map(title => offer(title, bo))
  plan = Plan(project, [offer("Zoom", ana), Offer { task: ItemId(99), to: bo }] + offers)
  expect titles(plan, ana) == ["Zoom"] and titles(plan, bo) == ["Poster"]
}

test "claimed work stays with its owner, even beyond their time, and nothing is added to it" {
  var project =
    night([Volunteer { name: "Ana", minutes: 60 }, Volunteer { name: "Bo", minutes: 300 }])
  expect project.take_on(id_of(project.outline, "Import"), ana)
  plan = Plan(project, [offer("Import", bo)])
  expect titles(plan, ana) == ["Import"] and plan.bundles[ana].minutes() == 225
  expect titles(plan, bo) == ["Zoom", "Clean", "Poster"]
}

test "someone who is away keeps their claims, and is offered nothing" {
  var project = night([Volunteer { name: "Ana", minutes: 600, is_here: false }])
  expect project.take_on(id_of(project.outline, "Zoom"), ana)
  expect titles(Plan(project, []), ana) == ["Zoom"]
}

test "a finished task is in no bundle" {
  var project = night([Volunteer { name: "Ana", minutes: 60 }])
  project.mark_done_earlier(id_of(project.outline, "Zoom"))
  expect titles(Plan(project, [offer("Zoom", ana)]), ana) == ["Clean"]
}

test "nobody is proposed more than fits beside what they've done tonight" (seed: Int) {
  project = random_evening(seed)
  plan = Plan(project, [])
  for id, volunteer in project.volunteers {
    if plan.proposals(id).is_empty() { continue }
    tasks = project.done_by(id) + plan.bundles[id].tasks
    expect plain_minutes(project.outline, volunteer, tasks) <= volunteer.minutes
  }
}

test "an offer is turned down if it waits for work outside the bundle, even behind a claim" {
  var project = flyer_night()
  (print, translate) = (id_of(project.outline, "Print"), id_of(project.outline, "Translate"))
  offers = [Offer { task: print, to: bo }, Offer { task: translate, to: bo }]
  expect titles(Plan(project, offers), ana) == ["Design"]
  expect titles(Plan(project, offers), bo).is_empty()
  expect project.take_on(translate, bo)
  expect titles(Plan(project, offers), bo) == ["Translate"]
  project.mark_done_earlier(id_of(project.outline, "Design"))
  expect titles(Plan(project, offers), bo) == ["Translate", "Print"]
}
