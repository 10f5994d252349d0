// A plain model of tonight's reading. It watches each change go by, and writes down who read what.
import json
import random { Rng }
import ./agenda { agenda, skipped }
import ./change { Change, Finish }
import ./evening { Evening }
import ./helpers { form_for, random_project }
import ./item_entry { ItemEntry }
import ./outline { Item, ItemId, Place }
import ./plan { Plan }
import ./project { Progress, Project }
import ./totals { Totals }
import ./volunteer { Volunteer, VolunteerId }

// `tasks` are the ones that needed it.
data Note { reader: VolunteerId, branch: ItemId, minutes: Int, tasks: List<ItemId> }

pub type Diary { notes: List<Note> = [] }

// Starts from a project that hasn't been edited since tonight's work was done.
pub fn Diary.new(project: Project) -> Diary {
  var diary = Diary {}
  diary.watch(Project("Blank"), project)
  diary
}

pub fn Diary.watch(edit self, before: Project, after: Project) {
  for edit note in @notes {
    note.tasks.retain(task => after.doers.get(task) == note.reader)
  }

  @notes.retain(note => not note.tasks.is_empty())

  for at, task in after.outline.rows {
    :done_tonight(reader) = after.progress(task.id) else continue
    if before.progress(task.id) == :done_tonight(reader) { continue }
    for above in after.outline.ancestors(at) {
      (branch, item) = (after.outline.rows[above].id, after.outline.rows[above].item)
      if item.minutes == 0 and item.notes.is_blank() { continue }
      if after.volunteers[reader].knows.has(branch) { continue }
      if @notes.find_where(note => note.reader == reader and note.branch == branch) is some(found) {
        @notes[found].tasks.push(task.id)
      } else {
        @notes.push(Note { reader, branch, minutes: item.minutes, tasks: [task.id] })
      }
    }
  }
}

pub fn Diary.spent(self, project: Project, id: VolunteerId) -> Int {
  @notes.filter(note => note.reader == id).sum(note => note.minutes)
    + project.done_by(id).sum(at => project.outline.rows[at].item.minutes)
}

// Returns someone as if they knew all that they've read tonight.
pub fn Diary.briefed(self, project: Project, id: VolunteerId) -> Volunteer {
  read = @notes.filter(note => note.reader == id).map(note => note.branch)
  Volunteer { ..project.volunteers[id], knows: project.volunteers[id].knows + read }
}

// These are the changes that bear on reading, each to something that's there.
fn random_edit(project: Project, edit rng: Rng) -> Change {
  rows = project.outline.rows
  row = rng.choice(rows) else return :rename("Empty")
  branch = rng.choice(rows.filter(it => not it.is_task()).map(it => it.id))
  id = VolunteerId(1 + rng.below(2))
  person = project.volunteers[id]
  seen = form_for(project, row.id)

  match rng.below(20) {
    0 => :remove_item(row.id, row.item, project.claims_within(row.id))
    1 => :wrap_up(project.done_by(id).filter(_ => rng.chance(0.8)).map(at => Finish {
      task: rows[at].id,
      title: rows[at].item.title,
      by: id,
      name: person.name,
      is_ticked: rng.chance(0.2),
    }))
    2..=5 => :move(row.id, Place { parent: if rng.chance(0.3) { none } else { branch } })
    6..=8 => {
      knows = rows.filter(it => not it.is_task() and rng.chance(0.4)).map(it => it.id)
      :update_volunteer(id, Volunteer { ..person, knows }, person)
    }
    _ if row.is_task() and rng.chance(0.8) => {
      other = rng.choice([Progress.open, :claimed(id), :done_earlier]) else :open
      progress: Progress = if rng.chance(0.75) { :done_tonight(id) } else { other }
      parent = if rng.chance(0.2) { branch } else { seen.parent }
      :save(ItemEntry { ..seen, progress, parent }, seen)
    }
    else => {
      notes = if rng.chance(0.3) { "Take care." } else { "" }
      :save(
        ItemEntry { ..seen, item: Item { ..row.item, minutes: 15 * rng.below(3), notes } },
        seen,
      )
    }
  }
}

fn expect_plan_follows(diary: Diary, plan: Plan) {
  (project, rows) = (plan.project, plan.project.outline.rows)
  var tonight = 0
  for id, volunteer in project.volunteers {
    spent = diary.spent(project, id)
    expect plan.spent[id].minutes() == spent

    // A card has all the reading above its tasks, but for what's known or has been read.
    tasks = plan.bundles[id].tasks
    above = tasks
      .flat_map(task => project.outline.ancestors(task))
      .filter(at => rows[at].item.has_reading())
    behind = diary.briefed(project, id).knows
    card = agenda(plan, id)
    expect Set.of(skipped(plan, id)) == Set.of(above.filter(at => behind.has(rows[at].id)))
    expect Set.of(card.map(step => step.at))
      == Set.of(tasks + above.filter(at => not behind.has(rows[at].id)))

    left = card.sum(step => step.item.minutes)
    expect (card.first()?.start else spent) == spent
    expect plan.proposals(id).is_empty() or spent + left <= volunteer.minutes
    tonight += spent + if volunteer.is_here { left } else { 0 }
  }

  totals = Totals.of(plan)
  expect totals.work_minutes + totals.reading_minutes == tonight and totals.spared_minutes >= 0
}

test "after any edits, times, cards and wrap-ups go by what each person really read" (seed: Int) {
  set_time_limit(120s)
  var evening = Evening(random_project(seed, rows: 9, people: 2)), rng = random.new(seed)
  var diary = Diary(evening.project)
  for _ in 0..30 {
    before = copy evening.project
    change = random_edit(before, edit rng)
    evening.revise(change) catch _ { continue }
    expect Evening.read(json.encode(evening)) is some(opened)
      and opened.plan().spent == evening.plan().spent

    if change is :wrap_up(finishes) {
      for id, was in before.volunteers {
        learned = diary.notes.filter(note => {
          note.reader == id and finishes.any(finish => note.tasks.has(finish.task))
        })

        expect Set.of(evening.project.volunteers[id].knows)
          == Set.of(was.knows + learned.map(note => note.branch))
      }
    }

    diary.watch(before, evening.project)
    expect_plan_follows(diary, evening.plan())

    if change is :move(_, _) | :update_volunteer(_, _, _)
        or (change is :save(entry, _) and entry.item.kind == :branch) {
      earlier = Plan(before, [])
      expect evening.plan().spent.all((id, spent) => spent.minutes() == earlier.spent[id].minutes())
    }
  }
}
