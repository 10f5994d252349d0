import ./helpers {
  PersonSketch, RowSketch, ana, bo, id_of, link, linked_project, night, plain_minutes, plain_waits,
  random_evening, random_project, sketched, titles, with_links,
}
import ./outline_text { PastedItem, read_outline }
import ./paste { add_pasted }
import ./plan { Plan }
import ./project { Project }
import ./volunteer { Volunteer }

fn cut(project: Project, earlier: [Offer] = []) -> Plan {
  Plan(project, search(Puzzle.of(project), earlier, 1))
}

test "tasks that share their reading go to the same person" {
  plan = cut(night([
    Volunteer { name: "Ana", minutes: 100, skills: ["css"] },
    Volunteer { name: "Bo", minutes: 120, skills: ["css"] },
  ]))
  expect [titles(plan, ana), titles(plan, bo)].sorted() == [["Clean", "Poster"], ["Zoom", "Pins"]]
}

test "a branch goes to the person who already knows it" {
  var project = night([Volunteer { name: "Ana", minutes: 60 }])
  _ = project.add_volunteer(Volunteer {
    name: "Bo",
    minutes: 60,
    knows: [id_of(project.outline, "Data")],
  })

  project.mark_done_earlier(id_of(project.outline, "Poster"))
  expect titles(cut(project), ana) == ["Zoom"] and titles(cut(project), bo) == ["Clean"]
}

test "nobody sits idle while someone else has all the work" {
  plan = cut(night(List.filled(3, Volunteer { name: "Ana", minutes: 200 })))
  expect plan.bundles.values().map(bundle => bundle.tasks.size) == [1, 1, 1]
}

test "earlier offers are kept when others would be no better" {
  project = night(List.filled(2, Volunteer { name: "Twin", minutes: 100, skills: ["css"] }))
  first = search(Puzzle.of(project), [], 1)
  swapped = first.map(offer => Offer { ..offer, to: if offer.to == ana { bo } else { ana } })
  expect search(Puzzle.of(project), swapped, 1) == swapped
}

test "a plan accepts every offer of the search" (
  rows: List<RowSketch>,
  people: List<PersonSketch>,
) {
  project = sketched(rows[..min(rows.size, 14)], people[..min(people.size, 4)])
  offers = search(Puzzle.of(project), [], 1)
  plan = Plan(project, offers)

  expect plan.bundles.values().sum(bundle => bundle.tasks.size)
    == offers.size + project.owners.count((id, _) => project.outline.item(id) is not none)
  for offer in offers {
    expect plan.holder(project.outline.position(offer.task) else panic("no such task")) == offer.to
  }

  for id, bundle in plan.bundles {
    expect plan.spent[id].minutes() + bundle.minutes()
      == plain_minutes(project.outline, project.volunteers[id], project.done_by(id) + bundle.tasks)
  }
}

test "the search counts the time spent tonight just as a plan does" (seed: Int) {
  project = random_evening(seed)
  offers = search(Puzzle.of(project), [], 1)
  plan = Plan(project, offers)
  expect Set.of(project.volunteers.keys().flat_map(id => plan.proposals(id))) == Set.of(offers)
}

// Returns the people here who have work, the minutes of that work, and less their reading.
fn gain_of(project: Project, hands: [List<Size>]) -> (Int, Int, Int) {
  var busy = 0, work = 0, minutes = 0
  for at, person in project.volunteers.values() {
    if not hands[at].is_empty() { busy += 1 }
    work += hands[at].sum(task => project.outline.rows[task].item.minutes)
    minutes += plain_minutes(project.outline, person, hands[at])
  }

  (busy, work, work - minutes)
}

// Whether each open task in a hand has all that it waits for there too.
fn is_self_contained(project: Project, hand: [Size]) -> Bool {
  hand.all(task => {
    project.owners.has(project.outline.rows[task].id)
      or plain_waits(project, task).all(other => hand.has(other))
  })
}

// Tries every way to hand out the tasks that are left.
fn best_gain(project: Project, hands: [List<Size>], left: [Size]) -> (Int, Int, Int) {
  task = left.first() else {
    is_allowed = hands.all(hand => is_self_contained(project, hand))
    return if is_allowed { gain_of(project, hands) } else { (-1, 0, 0) }
  }

  var best = best_gain(project, hands, left[1..])
  for at, person in project.volunteers.values() {
    var more: List<List<Size>> = copy hands
    more[at].push(task)
    if not person.is_here or not person.has_skills(project.outline.rows[task].item.skills) {
      continue
    }

    if plain_minutes(project.outline, person, more[at]) > person.minutes { continue }
    gain = best_gain(project, more, left[1..])
    if gain > best { best = gain }
  }

  best
}

fn gets_best_cut(project: Project) -> Bool {
  open =
    project.outline.tasks().filter(at => project.progress(project.outline.rows[at].id) == :open)
  claimed = project.volunteers.keys().map(id => project.claimed_by(id))
  found = cut(project).bundles.values().map(bundle => bundle.tasks)
  gain_of(project, found) == best_gain(project, claimed, open)
}

test "each of these small projects gets the best cut that there is" {
  set_time_limit(120s)

  // A greedier search got stuck on the first few of these.
  var misses = List<Int>()
  for seed in [224, 1021, 1296, 1475, 1634, 1782, 2075, 2183, 2342]
      + List.filled_by(150, n => Int(n)) {
    if not gets_best_cut(random_project(seed, rows: 10, people: 3)) { misses.push(seed) }
  }

  expect misses == []
}

test "each of these small projects with links gets the best cut that there is" {
  set_time_limit(120s)
  expect List.filled_by(150, n => Int(n)).filter(seed => not gets_best_cut(linked_project(seed)))
    == []
}

test "with links, a plan has just the search's offers, and each bundle is self-contained" (
  seed: Int,
) {
  project = with_links(random_evening(seed, rows: 14), seed)
  offers = search(Puzzle.of(project), [], 1)
  plan = Plan(project, offers)
  expect Set.of(project.volunteers.keys().flat_map(id => plan.proposals(id))) == Set.of(offers)
  expect plan.bundles.all((_, bundle) => is_self_contained(project, bundle.tasks))
}

test "earlier offers are kept, though a task is offered before one that it waits for" {
  var project = night(List.filled(2, Volunteer { name: "Twin", minutes: 100, skills: ["css"] }))
  link(edit project, "Zoom", "Pins")
  link(edit project, "Clean", "Poster")
  first = search(Puzzle.of(project), [], 1)
  swapped = first.map(offer => Offer { ..offer, to: if offer.to == ana { bo } else { ana } })
  expect first.size == 4 and search(Puzzle.of(project), swapped, 1) == swapped
}

test "where one person has time for everything, each still gets a branch of their own" {
  text = """
    Map 10m
      Zoom 10m
      Pins 10m
      Legend 10m
        after: Pins
    Data 10m
      Clean 10m
      Check 10m
      Chart 10m
        after: Check
    """
  items = read_outline(text)
  unlinked = items.map(it => PastedItem { ..it, after: [] })
  var project = Project("Tuesday")
  add_pasted(edit project, each(items, unlinked), none)
  for name in ["Ana", "Bo"] { _ = project.add_volunteer(Volunteer { name }) }
  expect cut(project).bundles.values().map(bundle => bundle.minutes()) == [40, 40]
}
