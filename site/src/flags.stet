// The tasks that are in no bundle, and what could be done about each.
import icons { Icon }
import widgets/toasts
import ./desk
import ./leftovers { Attempt, Leftover, Reason }
import ./outline { Item }
import ./plan { Plan }
import ./project { Project }

fn explain_skills(item: Item) -> Text {
  which = if item.skills.size > 1 { "all of these skills" } else { "this skill" }
  "Nobody here has {which}: {item.skills.join(", ")}."
}

pub fn explain_size(project: Project, item: Item, attempt: Attempt) -> Text {
  closest = project.volunteers[attempt.by]
  reading = attempt.needed - item.minutes
  cost = if reading > 0 { "{attempt.needed} min with its reading" } else { "{attempt.needed} min" }
  skills = if closest.has_skills(item.skills) { "" } else { " Nobody here has its skills, either." }
  "{closest.name} comes closest, but would need {cost}, and has {attempt.available}.{skills}"
}

// Names a task or a branch that's waited for, as in "Design" or "Data (2 tasks left)".
pub fn awaited_name(project: Project, at: Size) -> Text {
  name = project.outline.name_of(at)
  if project.outline.rows[at].is_task() { return name }
  "{name} ({project.left_in(at).size.with_noun("task", "tasks")} left)"
}

// Names what's waited for, and who has each task, as in "for Design, which Ana has".
pub fn explain_wait(plan: Plan, awaited: [Size]) -> Text {
  phrases = awaited.map(at => {
    name = awaited_name(plan.project, at)
    if not plan.project.outline.rows[at].is_task() { return "for {name}" }
    holder = plan.holder(at).map(id => copy plan.project.volunteers[id].name) else "nobody"
    "for {name}, which {holder} has"
  })

  phrases.join(", and ")
}

pub view Flag(reason: Reason) {
  match reason {
    :too_large(_) => <span class="flag danger"><Icon name={icons.flag}/>"too large"</span>
    :no_skills => <span class="flag warning"><Icon name={icons.user_search}/>"needs a skill"</span>
    :no_room => <span class="flag muted"><Icon name={icons.hourglass}/>"no room"</span>
    :held_up => <span class="flag muted"><Icon name={icons.circle_pause}/>"held up"</span>
    :nobody_here => <span class="flag muted"><Icon name={icons.hourglass}/>"waiting"</span>
  }
}

// A claim may go beyond its owner's skills, and this says so wherever it shows.
pub view SkillWarning(message: Str) {
  <span class="flag warning lacking"><Icon name={icons.triangle_alert}/>{message}</span>
}

// A claim may also wait for work that its owner doesn't have.
pub view WaitWarning(message: Str) {
  <span class="flag warning held-up"><Icon name={icons.circle_pause}/>{message}</span>
}

pub view LeftoversPanel() {
  if desk.left_over.all(it => it.reason == :nobody_here) { return }

  outline = desk.project.outline
  crowded_out = desk.left_over.count(it => it.reason == :no_room)

  <section class="panel" aria-labelledby="leftovers-title" tabindex="-1">
    <header><h2 id="leftovers-title">"Left over"</h2></header>
    <ul class="leftovers">
      for leftover in desk.left_over {
        :too_large(attempt) = leftover.reason else continue
        item = outline.rows[leftover.task].item
        <TaskEntry leftover={leftover} detail={explain_size(desk.project, item, attempt)}>
          <SplitButton task={leftover.task} attempt={attempt}/>
        </TaskEntry>
      }
      for leftover in desk.left_over {
        if leftover.reason != :no_skills { continue }
        <TaskEntry leftover={leftover} detail={explain_skills(outline.rows[leftover.task].item)}/>
      }
      for leftover in desk.left_over {
        if leftover.reason == :held_up { <TaskEntry leftover={leftover}/> }
      }
      if crowded_out > 0 {
        <Entry
          reason={:no_room}
          title="{crowded_out.with_noun("task", "tasks")} for another night"
          detail="Someone here could do that work, but their bundle has no room for it."
        />
      }
    </ul>
  </section>
}

view TaskEntry(leftover: Leftover, detail: Str = "", children: view()) {
  earlier = desk.project.unfinished_before(leftover.task)
  wait: Text = if earlier.is_empty() { "" } else { "Waits {explain_wait(desk.plan, earlier)}." }

  <Entry
    reason={leftover.reason}
    title={desk.project.outline.name_of(leftover.task)}
    detail={"{detail} {wait}".trim()}
  >
    children()
  </Entry>
}

view Entry(reason: Reason, title: Str, detail: Str, children: view()) {
  <li>
    <Flag reason={reason}/>
    <div><strong>{title}</strong><p>{detail}</p></div>
    children()
  </li>
}

view SplitButton(task: Size, attempt: Attempt) {
  row = desk.project.outline.rows[task]
  parts = attempt.parts_to_fit(row.item.minutes) else return

  <button
    class="small"
    aria-label="Split in {parts}: {desk.project.outline.name_of(task)}"
    on.click={_ = desk.revise(:split(row.id, parts)) catch conflict {
      toasts.show(conflict.message())
    }}
  >
    <Icon name={icons.scissors}/> "Split in {parts}"
  </button>
}
