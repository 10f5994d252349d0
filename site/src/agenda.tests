import random
import ./helpers { plain_minutes, plain_waits, random_evening, with_links }
import ./plan { Plan }

test "an agenda runs without a gap from the time spent to the end of its bundle" {
  project = random_evening(each(0..30), rows: 20)
  plan = Plan(project, [])
  for id, bundle in plan.bundles {
    (volunteer, done) = (project.volunteers[id], project.done_by(id))
    var clock = plain_minutes(project.outline, volunteer, done)
    for step in agenda(plan, id) {
      expect step.start == clock
      clock += step.item.minutes
    }

    expect clock == plain_minutes(project.outline, volunteer, done + bundle.tasks)
  }
}

// Writes out a card by the README's words, one task at a time.
fn plain_card(project: Project, id: VolunteerId, tasks: [Size]) -> List<Size> {
  outline = project.outline
  var card = List<Size>(), behind = project.done_by(id).flat_map(task => outline.ancestors(task))
  for wants_held_up in [false, true] {
    var left = tasks.sorted().filter(task => {
      plain_waits(project, task).any(other => not tasks.has(other)) == wants_held_up
    })

    while left.first_where(task => left.all(other => not plain_waits(project, task).has(other)))
        is some(found) {
      next: Size = found
      for branch in outline.ancestors(next) {
        row = outline.rows[branch]
        if behind.has(branch) or project.volunteers[id].knows.has(row.id) { continue }
        behind.push(branch)
        if row.item.has_reading() { card.push(branch) }
      }

      card.push(next)
      left.retain(task => task != next)
    }
  }

  card
}

test "with links and many claims, a card is in the order that the rules give" (seed: Int) {
  var project = with_links(random_evening(seed, rows: 16, people: 2), seed), rng = random.new(seed)
  for row in copy project.outline.rows {
    if rng.chance(0.6) { _ = project.take_on(row.id, VolunteerId(1)) }
  }

  plan = Plan(project, [])
  for id, bundle in plan.bundles {
    card = agenda(plan, id).map(step => step.at)
    expect card == plain_card(project, id, bundle.tasks)
    for place, at in card {
      expect card[place..].all(later => not plain_waits(project, at).has(later))
    }
  }
}
