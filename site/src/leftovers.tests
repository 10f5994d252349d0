import ./helpers { ana, bo, flyer_night, id_of, night, plain_minutes, random_project }

fn reasons(project: Project) -> List<(Text, Reason)> {
  find_leftovers(Plan(project, [])).map(it => (project.outline.rows[it.task].item.title, it.reason))
}

test "each task that's left out has its reason" {
  project = night([Volunteer { name: "Ana", minutes: 70 }, Volunteer { name: "Bo", minutes: 40 }])
  expect reasons(project) == [
    ("Pins", :no_skills),
    ("Clean", :no_room),
    ("Import", :too_large(Attempt { by: ana, needed: 225, available: 70 })),
  ]
}

test "a task that would fit is too large once its reading is counted" {
  project = night([Volunteer { name: "Ana", minutes: 224 }])
  expect reasons(project)
    .has(("Import", :too_large(Attempt { by: ana, needed: 225, available: 224 })))
  expect reasons(night([Volunteer { name: "Ana", minutes: 225 }])).has(("Import", :no_room))
}

test "a task is too large if only those without the skills have the time" {
  project = night([
    Volunteer { name: "Ana", minutes: 600 },
    Volunteer { name: "Bo", minutes: 60, skills: ["css"] },
  ])
  expect reasons(project) == [("Pins", :too_large(Attempt { by: bo, needed: 70, available: 60 }))]
}

test "people who are away don't count, and claimed or finished tasks aren't left over" {
  var project = night([Volunteer { name: "Ana", minutes: 600, is_here: false }])
  expect project.take_on(id_of(project.outline, "Import"), ana)
  for title in ["Zoom", "Pins", "Clean"] {
    project.mark_done_earlier(id_of(project.outline, title))
  }

  expect reasons(project) == [("Poster", :nobody_here)]
}

expect Attempt { by: ana, needed: 225, available: 125 }.parts_to_fit(200) == 2
expect Attempt { by: ana, needed: 225, available: 124 }.parts_to_fit(200) == 3
expect Attempt { by: ana, needed: 225, available: 25 }.parts_to_fit(200) is none
expect Attempt { by: ana, needed: 9000, available: 120 }.parts_to_fit(9000) is none

test "each part of an offered split fits the person who came closest, and one fewer wouldn't" {
  var offered = 0
  for seed in 0..60 {
    project = random_project(seed, rows: 14, people: 2)
    for leftover in find_leftovers(Plan(project, [])) {
      :too_large(attempt) = leftover.reason else continue
      row = project.outline.rows[leftover.task]
      count = attempt.parts_to_fit(row.item.minutes) else continue
      person = project.volunteers[attempt.by]
      offered += 1

      // The first part is the longest.
      for tried in [count, count - 1] {
        var after = copy project
        after.split(row.id, tried)
        needed = plain_minutes(after.outline, person, [leftover.task])
        expect (needed <= person.minutes) == (tried == count)
      }
    }
  }

  expect offered >= 20
}

test "whoever knows the background may come closer than someone with more time" {
  var project = night([Volunteer { name: "Ana", minutes: 130 }])
  _ = project.add_volunteer(Volunteer { name: "Bo", knows: [id_of(project.outline, "Data")] })
  expect reasons(project)
    .has(("Import", :too_large(Attempt { by: bo, needed: 210, available: 120 })))
}

test "a task that waits is held up in place of no room, and the other reasons stand" {
  var project = flyer_night()
  expect reasons(project) == [("Print", :held_up), ("Translate", :held_up)]
  expect project.update_volunteer(bo, Volunteer { name: "Bo", minutes: 34, skills: ["spanish"] })
  expect reasons(project)[1].1 is :too_large(_)
  project.set_here(bo, false)
  expect reasons(project) == [("Print", :held_up), ("Translate", :no_skills)]
  project.set_here(ana, false)
  expect reasons(project).all(((_, reason)) => reason == :nobody_here)
}

test "someone is kept idle just if they're here with no bundle, and have time left for what's held up" {
  var project = flyer_night()
  (minutes, is_here) = (each(54, 55), each(true, false))
  expect project.update_volunteer(bo, Volunteer { name: "Bo", minutes, skills: ["spanish"] })
  project.set_here(bo, is_here)

  // That takes him 30 minutes, and Translate would take 25 more.
  expect project.set_progress(id_of(project.outline, "Print"), :open, :done_tonight(bo))
  plan = Plan(project, [])
  expect is_kept_idle(plan, find_leftovers(plan), bo) == (is_here and minutes == 55)
  expect not is_kept_idle(plan, find_leftovers(plan), ana)
}
