// Projects for the rules' tests.
import random { Rng }
import ./item_entry { ItemEntry }
import ./links { Link }
import ./outline { Item, ItemId, Kind, Outline, Place }
import ./plan { Plan }
import ./project { Project }
import ./volunteer { Volunteer, VolunteerId }

fn add(
  edit project: Project,
  parent: ItemId?,
  kind: Kind,
  title: Str,
  minutes: Int,
  skills: List<Text> = [],
) -> ItemId {
  project.add_item(Item { kind, title, minutes, skills }, Place { parent })
    else panic("there's no such branch")
}

// 0  Atlas, 10 minutes of reading
// 1    Map, 20 minutes of reading
// 2      Zoom, 30 minutes
// 3      Pins, 40 minutes, needs css
// 4    Data, 15 minutes of reading
// 5      Clean, 25 minutes
// 6      Import, 200 minutes
// 7  Poster, 35 minutes
fn atlas_project() -> Project {
  var project = Project("Tuesday")
  top = add(edit project, none, :branch, "Atlas", 10)
  map = add(edit project, top, :branch, "Map", 20)
  _ = add(edit project, map, :task, "Zoom", 30)
  _ = add(edit project, map, :task, "Pins", 40, skills: ["css"])
  data = add(edit project, top, :branch, "Data", 15)
  _ = add(edit project, data, :task, "Clean", 25)
  _ = add(edit project, data, :task, "Import", 200)
  _ = add(edit project, none, :task, "Poster", 35)
  project
}

pub fn atlas() -> Outline { atlas_project().outline }

pub fn id_of(outline: Outline, title: Str) -> ItemId {
  outline.rows.first_where(row => row.item.title == title)?.id else panic("there's no {title}")
}

pub fn form_for(project: Project, id: ItemId) -> ItemEntry {
  ItemEntry.of(project, id) else panic("the item is there")
}

// These are a project's first two volunteers, whom the tests call Ana and Bo.
pub const ana = VolunteerId(1)
pub const bo = VolunteerId(2)

pub fn night(people: [Volunteer]) -> Project {
  var project = atlas_project()
  for person in people { _ = project.add_volunteer(person) }
  project
}

// Map has 20 minutes of reading. Ana has 90 minutes, has claimed Pins, and has room for Legend.
pub fn map_night() -> Project {
  var project = Project("Tuesday")
  map = add(edit project, none, :branch, "Map", 20)
  pins = add(edit project, map, :task, "Pins", 40)
  _ = add(edit project, map, :task, "Legend", 30)
  _ = add(edit project, map, :task, "Search", 60)
  _ = project.add_volunteer(Volunteer { name: "Ana", minutes: 90 })
  expect project.take_on(pins, ana)
  project
}

pub fn link(edit project: Project, task: Str, after: Str) {
  added = Link { task: id_of(project.outline, task), after: id_of(project.outline, after) }
  expect project.add_link(added) catch _ { false }
}

// Returns each link, as in "Print after Translate".
pub fn link_names(project: Project) -> List<Text> {
  names = project.links.all.map(it => {
    [it.task, it.after].map(id => project.outline.item(id)?.title else "Gone").join(" after ")
  })

  names.sorted()
}

// 0  Flyer, 10 minutes of reading
// 1    Print, 20 minutes, after Translate
// 2    Translate, 25 minutes, needs spanish, after Design
// 3    Design, 40 minutes, needs design
pub fn flyer_night() -> Project {
  var project = Project("Tuesday")
  flyer = add(edit project, none, :branch, "Flyer", 10)
  _ = add(edit project, flyer, :task, "Print", 20)
  _ = add(edit project, flyer, :task, "Translate", 25, skills: ["spanish"])
  _ = add(edit project, flyer, :task, "Design", 40, skills: ["design"])
  link(edit project, "Translate", "Design")
  link(edit project, "Print", "Translate")
  _ = project.add_volunteer(Volunteer { name: "Ana", minutes: 120, skills: ["design"] })
  _ = project.add_volunteer(Volunteer { name: "Bo", minutes: 60, skills: ["spanish"] })
  project
}

// 0  Site, 15 minutes of reading
// 1    Publish, 30 minutes, after Data
// 2  Data, 5 minutes of reading
// 3    Export, 10 minutes
// 4    Checks, 5 minutes of reading
// 5      Verify, 20 minutes, needs sql
pub fn publish_night() -> Project {
  var project = Project("Tuesday")
  site = add(edit project, none, :branch, "Site", 15)
  _ = add(edit project, site, :task, "Publish", 30)
  data = add(edit project, none, :branch, "Data", 5)
  _ = add(edit project, data, :task, "Export", 10)
  checks = add(edit project, data, :branch, "Checks", 5)
  _ = add(edit project, checks, :task, "Verify", 20, skills: ["sql"])
  link(edit project, "Publish", "Data")
  _ = project.add_volunteer(Volunteer { name: "Cy", minutes: 120, skills: ["sql"] })
  project
}

pub fn titles(plan: Plan, id: VolunteerId) -> List<Text> {
  plan.bundles[id].tasks.map(at => plan.project.outline.rows[at].item.title)
}

pub fn one_of(edit rng: Rng, choices: [Str]) -> Text { choices[rng.below(choices.size)] }

// The makings of a generated project. Its few skills and round times make for clashes and ties.
pub type Small = Int where 0 <= it <= 6
pub type Skill = css | sql

pub data RowSketch {
  kind: Kind,
  parent: Small,
  tens: Small,
  skill: Skill?,
  owner: Small?,
  is_done: Bool,
  doer: Small?,
}

pub data PersonSketch { half_hours: Small, skills: List<Skill>, knows: List<Small>, is_away: Bool }

pub fn sketched(rows: [RowSketch], people: [PersonSketch]) -> Project {
  var project = Project("Sketch")
  var parents: List<ItemId?> = [none], ids = List<ItemId>()
  for row in rows {
    skills: List<Text> = if row.skill is some(skill) { [skill.name] } else { [] }
    parent = parents[parents.size - 1 - row.parent % parents.size]
    id = add(edit project, parent, row.kind, "Something", 10 * (row.tens + 1), skills: skills)
    if row.kind == :branch { parents.push(id) }
    ids.push(id)
  }

  // The people come after the rows, since nobody knows a branch that's just been added.
  for person in people {
    _ = project.add_volunteer(Volunteer {
      name: "Someone",
      minutes: 30 * (person.half_hours + 1),
      skills: person.skills.map(skill => Text(skill.name)),
      knows: person.knows.map(number => ItemId(number)),
      is_here: not person.is_away,
    })
  }

  for at, row in rows {
    if row.owner is some(owner) { _ = project.take_on(ids[at], VolunteerId(owner)) }
    if row.is_done and row.tens == 0 { project.mark_done_earlier(ids[at]) }
    if row.doer is some(doer) {
      _ = project.set_progress(ids[at], :open, :done_tonight(VolunteerId(doer)))
    }
  }

  project
}

// Generated sketches lean toward the simplest values, so this makes a busier one from a seed.
pub fn random_project(seed: Int, rows: Size = 10, people: Size = 3) -> Project {
  var rng = random.new(seed)
  row_sketches = List.filled_by(rows, _ => RowSketch {
    kind: if rng.chance(0.3) { :branch } else { :task },
    parent: rng.below(7),
    tens: rng.below(7),
    skill: if rng.chance(0.4) { rng.choice(Skill.all) } else { none },
    owner: if rng.chance(0.1) { rng.below(7) } else { none },
    is_done: rng.chance(0.3),
    doer: none,
  })

  person_sketches = List.filled_by(people, _ => PersonSketch {
    half_hours: 1 + rng.below(5),
    skills: Skill.all.filter(_ => rng.chance(0.6)),
    knows: List.filled_by(2, _ => Small(rng.below(7))),
    is_away: rng.chance(0.05),
  })

  sketched(row_sketches, person_sketches)
}

// This is a random project partway through its evening, when some tasks have been done tonight.
pub fn random_evening(seed: Int, rows: Size = 10, people: Size = 3) -> Project {
  var project = random_project(seed, rows: rows, people: people), rng = random.new(seed)
  for row in copy project.outline.rows {
    doer = VolunteerId(1 + rng.below(people))
    if rng.chance(0.25) { _ = project.set_progress(row.id, :open, :done_tonight(doer)) }
  }

  project
}

// Has some tasks come after other tasks, or after branches, all picked at random.
pub fn with_links(take project: Project, seed: Int) -> Project {
  var rng = random.new(seed)
  tasks = project.outline.tasks().map(at => project.outline.rows[at].id)
  for _ in 0..rng.below(tasks.size + 1) + tasks.size / 3 {
    added = Link { task: tasks[rng.below(tasks.size)], after: tasks[rng.below(tasks.size)] }
    _ = project.add_link(added) catch _ { continue }
  }

  if tasks.is_empty() { return project }
  for row in copy project.outline.rows {
    if row.is_task() or rng.chance(0.3) { continue }
    added = Link { task: tasks[rng.below(tasks.size)], after: row.id }
    _ = project.add_link(added) catch _ { continue }
  }

  project
}

pub fn linked_project(seed: Int, rows: Size = 10, people: Size = 3) -> Project {
  with_links(random_project(seed, rows: rows, people: people), seed)
}

// Walks along the links from a row, which is not how the page does it.
pub fn plain_waits(project: Project, at: Size) -> Set<Size> {
  var found = Set<Size>()
  for other, row in project.outline.rows {
    is_linked = (project.outline.ancestors(other) + [other]).any(named => {
      project.links.all.has(Link {
        task: project.outline.rows[at].id,
        after: project.outline.rows[named].id,
      })
    })

    if is_linked and row.is_task() and not project.finished.has(row.id) {
      found.add(other)
      found.add_all(plain_waits(project, other))
    }
  }

  found
}

// Times some tasks by walking up from each one, which is not how the page does it.
pub fn plain_minutes(outline: Outline, volunteer: Volunteer, tasks: [Size]) -> Int {
  var visited = Set<Size>()
  for task in tasks {
    visited.add(task)
    for branch in outline.ancestors(task) {
      if not volunteer.knows.has(outline.rows[branch].id) { visited.add(branch) }
    }
  }

  var minutes = 0
  for at in visited { minutes += outline.rows[at].item.minutes }
  minutes
}
