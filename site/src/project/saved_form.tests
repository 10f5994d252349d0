import ../helpers { flyer_night, plain_minutes, publish_night, random_evening }
import ../spent { Spent }

test "a project reads back, unless its work is claimed by a stranger" {
  var it = small()
  expect it.project.take_on(it.task, it.bo)
  saved = json.encode(it.project)
  expect json.try_decode<Project>(saved) == it.project
  expect json.try_decode<Project>(saved.replace(`"owners":[[2,2]]`, `"owners":[[2,7]]`)) is none
}

test "a project is refused if it claims a branch, or claims or finishes a task that's yet to come" {
  saved = json.encode(small().project)
  expect json.try_decode<Project>(saved.replace(`"owners":[]`, `"owners":[[2,2]]`)) is not none
  expect json.try_decode<Project>(saved.replace(`"owners":[]`, `"owners":[[1,2]]`)) is none
  expect json.try_decode<Project>(saved.replace(`"owners":[]`, `"owners":[[3,2]]`)) is none
  expect json.try_decode<Project>(saved.replace(`"finished":[]`, `"finished":[3]`)) is none
}

test "a project reads back after a finished task and a known branch have been deleted" {
  var it = small()
  it.project.wrap_up_task(it.task, it.ana)
  it.project.remove_item(it.branch)
  saved = json.encode(it.project)
  expect saved.contains(`"knows":[1]`) and saved.contains(`"finished":[2]`)
  expect json.try_decode<Project>(saved) == it.project
}

test "a project is refused if tonight's work isn't a finished task, or is a stranger's" {
  saved = json.encode(small().project).replace(`"finished":[]`, `"finished":[1,2]`)
  done = saved.replace(`"doers":[]`, `"doers":[[2,1]]`)
  expect json.try_decode<Project>(done)?.progress(ItemId(2)) == :done_tonight(VolunteerId(1))
  expect json.try_decode<Project>(done.replace("[1,2]", "[]")) is none
  expect json.try_decode<Project>(done.replace("[[2,1]]", each("[[1,1]]", "[[2,7]]"))) is none
}

test "a project is refused if a visit isn't for its volunteer's work, or took two lengths of time" {
  var it = small()
  expect it.project.set_progress(it.task, :open, :done_tonight(it.ana))
  saved = json.encode(it.project)
  visit = `{"task":2,"by":1,"branch":1,"minutes":20,"was_known":false}`
  expect saved.contains(visit) and json.try_decode<Project>(saved) == it.project

  (right, wrong) = each(
    (`"task":2`, `"task":1`),
    (`"by":1`, `"by":2`),
    (`"branch":1`, `"branch":3`),
    (visit, "{visit},{visit.replace("20", "25")}"),
  )
  expect json.try_decode<Project>(saved.replace(right, wrong)) is none
}

test "a save from before visits were kept opens with the times that it had" (seed: Int) {
  project = random_evening(seed, rows: 14)
  older =
    json.encode(SavedProject { ..project.stand_in(), visits: none }).replace(`"readings":null,`, "")
  expect not older.contains("readings")
  opened = json.try_decode<Project>(older) else panic("it opens")
  for id, volunteer in project.volunteers {
    expect Spent.of(opened, id).minutes()
      == plain_minutes(project.outline, volunteer, project.done_by(id))
  }
}

test "a project's links read in any order, but not with a loop or a link to nothing" {
  saved = json.encode(flyer_night())
  expect json.try_decode<Project>(saved) == flyer_night()

  // Flyer is 1, Print is 2, Translate is 3 and Design is 4.
  (task, after) = (each(1..=5), each(1..=5))
  edited = saved.replace(`"links":[`, `"links":[{"task":` + "{task},\"after\":{after}},")
  expect (json.try_decode<Project>(edited) is not none) == (2 <= task < after <= 4)
}

test "links to branches read in any order, but not with a loop or from a branch" {
  saved = json.encode(publish_night())
  expect json.try_decode<Project>(saved) == publish_night()

  // Site is 1, Publish is 2, Data is 3, Export is 4, Checks is 5 and Verify is 6.
  (task, after) = (each(1..=7), each(1..=7))
  text = `{"task":` + "{task},\"after\":{after}}"
  listed = `{"task":2,"after":3}`
  edited = saved.replace(listed, each("{text},{listed}", "{listed},{text}"))
  expect (json.try_decode<Project>(edited) is not none)
    == ((task, after) is (2, 3..=6) | (4, 5..=6) | (6, 4))
}
