// Puts into words why a task is left out, and what it waits for.
import ./leftovers { Attempt }
import ./outline { Item }
import ./plan { Plan }
import ./project { Project }

pub fn explain_skills(item: Item) -> Text {
  which = if item.skills.size > 1 { "all of these skills" } else { "this skill" }
  "Nobody here has {which}: {item.skills.join(", ")}."
}

pub fn explain_size(project: Project, item: Item, attempt: Attempt) -> Text {
  closest = project.volunteers[attempt.by]
  reading = attempt.needed - item.minutes
  cost = if reading > 0 { "{attempt.needed} min with its reading" } else { "{attempt.needed} min" }
  skills = if closest.has_skills(item.skills) { "" } else { " Nobody here has its skills, either." }
  "{closest.name} comes closest, but would need {cost}, and has {attempt.available}.{skills}"
}

// Names a task or a branch that's waited for, as in "Design" or "Data (2 tasks left)".
pub fn awaited_name(project: Project, at: Size) -> Text {
  name = project.outline.name_of(at)
  if project.outline.rows[at].is_task() { return name }
  "{name} ({project.left_in(at).size.with_noun("task", "tasks")} left)"
}

// Names what's waited for, and who has each task, as in "for Design, which Ana has".
pub fn explain_wait(plan: Plan, awaited: [Size]) -> Text {
  phrases = awaited.map(at => {
    name = awaited_name(plan.project, at)
    if not plan.project.outline.rows[at].is_task() { return "for {name}" }
    holder = plan.holder(at).map(id => copy plan.project.volunteers[id].name) else "nobody"
    "for {name}, which {holder} has"
  })

  phrases.join(", and ")
}
