import json
import random { Rng }
import ./agenda { agenda }
import ./diary { Diary }
import ./evening { Evening }
import ./helpers {
  ana, bo, id_of, linked_project, night, plain_minutes, plain_waits, random_project,
}
import ./leftovers { find_leftovers }
import ./outline { Item, Kind }
import ./outline_text { read_outline }
import ./totals { Totals }

fn tick(project: Project, task: ItemId, by: VolunteerId, is_ticked: Bool = true) -> Finish {
  Finish {
    task,
    title: project.outline.item(task)?.title else "Gone",
    by,
    name: project.volunteers.get(by)?.name else "Gone",
    is_ticked,
  }
}

test "a wrap-up finishes what's open or the finisher's own, and nobody else's" {
  var project = night([Volunteer { name: "Ana" }, Volunteer { name: "Bo" }])
  tasks = ["Zoom", "Pins", "Clean", "Poster"].map(title => id_of(project.outline, title))
  expect project.take_on(tasks[0], ana) and project.take_on(tasks[2], bo)
  Change.wrap_up(tasks[..3].map(task => tick(project, task, ana))).apply(edit project)
  expect tasks.map(task => project.progress(task))
    == [:done_earlier, :done_earlier, :claimed(bo), :open]
  expect project.volunteers[ana].knows
    == ["Atlas", "Map"].map(title => id_of(project.outline, title))
}

// Its ids may have gone, or be yet to come, as they can in a tab that's out of date.
fn random_change(project: Project, edit rng: Rng) -> Change {
  item = ItemId(rng.below(project.outline.next_id + 2))
  other = ItemId(rng.below(project.outline.next_id + 2))
  parent = if rng.chance(0.3) { none } else { some(other) }
  person = VolunteerId(1 + rng.below(4))
  volunteer = Volunteer { name: "Someone", minutes: 30 + rng.below(120), knows: [item, other] }

  match rng.below(14) {
    0 => {
      title = if rng.chance(0.5) { "Call" } else { "Calls" }
      text = "Calls 5m\n  Call 15m\nMail 20m\n  after: {title}"
      :paste(read_outline(text) catch _ { panic("it reads") }, parent)
    }
    1 => :move(item, Place { parent })
    2 => :split(item, rng.below(5))
    3 => :remove_item(
      item,
      project.outline.item(item) else ItemEntry.blank(:task, none).item,
      project.claims_within(item),
    )
    4 => :add_volunteer(volunteer)
    5 => :update_volunteer(person, volunteer, project.volunteers.get(person) else volunteer)
    6 => :set_here(person, rng.chance(0.7))
    7 => :remove_volunteer(
      person,
      project.volunteers.get(person) else volunteer,
      project.claims_of(person),
    )
    8 => :release([item, other], person)
    9 => :wrap_up(
      [item, other].map(task => tick(project, task, person, is_ticked: rng.chance(0.7)))
    )
    else => {
      kind: Kind = if rng.chance(0.5) { :task } else { :branch }
      seen = ItemEntry.of(project, item) else ItemEntry.blank(kind, parent)
      progress = rng.choice([Progress.open, :claimed(person), :done_tonight(person), :done_earlier])
        else :open
      entered = Item { ..seen.item, minutes: rng.below(90) }
      after = if rng.chance(0.5) { copy seen.after } else { Set.of([other]) }
      :save(ItemEntry { ..seen, item: entered, progress, after }, seen)
    }
  }
}

// The proofs don't rule out a panic, or cover the saved text, and this tries both.
test "after any changes, an evening reads back, and its cards take their time" (seed: Int) {
  var rng = random.new(seed)
  var evening = Evening(each(random_project(seed, rows: 8), linked_project(seed, rows: 8)))
  var diary = Diary(evening.project)
  for _ in 0..12 {
    if rng.chance(0.2) {
      evening.take_up(evening.plan().proposals(VolunteerId(1 + rng.below(4))))
    }

    before = copy evening.project
    evening.revise(random_change(before, edit rng)) catch _ { continue }
    diary.watch(before, evening.project)
    expect json.try_decode<Evening>(json.encode(evening)) == evening

    plan = evening.plan()
    var tonight = 0
    for id, volunteer in plan.project.volunteers {
      spent = diary.spent(plan.project, id)
      minutes =
        plain_minutes(plan.project.outline, diary.briefed(plan.project, id), plan.bundles[id].tasks)
      expect agenda(plan, id).sum(step => step.item.minutes) == minutes
      for task in plan.bundles[id].tasks {
        expect plan.project.claimed_by(id).has(task)
          or plain_waits(plan.project, task).all(other => plan.bundles[id].tasks.has(other))
      }

      tonight += spent + if volunteer.is_here { minutes } else { 0 }
    }

    totals = Totals.of(plan)
    expect totals.work_minutes + totals.reading_minutes == tonight
    expect plan.bundles.values().sum(bundle => bundle.tasks.size) + find_leftovers(plan).size
      == totals.tasks_unfinished
  }
}

test "a delete or a removal goes ahead just if its question counted each claim that it ends" {
  var project = night([Volunteer { name: "Ana" }, Volunteer { name: "Bo" }])
  (map, zoom, pins) =
    (id_of(project.outline, "Map"), id_of(project.outline, "Zoom"), id_of(project.outline, "Pins"))
  statuses = [Progress.open, :claimed(ana), :claimed(bo), :done_tonight(ana)]
  for task in [zoom, pins] { expect project.set_progress(task, :open, each(statuses)) }
  asked = copy project.owners
  is_delete = each(true, false)
  change: Change = if is_delete {
    :remove_item(map, project.outline.rows[1].item, project.claims_within(map))
  } else {
    :remove_volunteer(ana, project.volunteers[ana], project.claims_of(ana))
  }

  for task in [zoom, pins] {
    expect project.set_progress(task, project.progress(task), each(statuses))
  }

  if project.owners.any((task, owner) => (is_delete or owner == ana) and asked.get(task) != owner) {
    before = copy project
    expect change.apply(edit project) fails :claims_changed
    expect project == before
  } else {
    change.apply(edit project)
    expect project.owners.all((_, owner) => not is_delete and owner == bo)
  }
}
