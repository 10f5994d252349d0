// The tasks that are in no bundle, and what could be done about each.
import icons { Icon }
import widgets/toasts
import ./desk
import ./leftovers { Attempt, Reason }
import ./outline { Item }
import ./project { Project }

fn explain_skills(item: Item) -> Text {
  which = if item.skills.size > 1 { "all of these skills" } else { "this skill" }
  "Nobody here has {which}: {item.skills.join(", ")}."
}

pub fn explain_size(project: Project, item: Item, attempt: Attempt) -> Text {
  closest = project.volunteers[attempt.by]
  reading = attempt.needed - item.minutes
  cost = if reading > 0 { "{attempt.needed} min with its reading" } else { "{attempt.needed} min" }
  skills = if closest.has_skills(item.skills) { "" } else { " Nobody here has its skills, either." }
  "{closest.name} comes closest, but would need {cost}, and has {attempt.available}.{skills}"
}

pub view Flag(reason: Reason) {
  match reason {
    :too_large(_) => <span class="flag danger"><Icon name={icons.flag}/>"too large"</span>
    :no_skills => <span class="flag warning"><Icon name={icons.user_search}/>"needs a skill"</span>
    :no_room => <span class="flag muted"><Icon name={icons.hourglass}/>"no room"</span>
    :nobody_here => <span class="flag muted"><Icon name={icons.hourglass}/>"waiting"</span>
  }
}

// A claim may go beyond its owner's skills, and this says so wherever it shows.
pub view SkillWarning(message: Str) {
  <span class="flag warning lacking"><Icon name={icons.triangle_alert}/>{message}</span>
}

pub view LeftoversPanel() {
  if desk.left_over.all(it => it.reason == :nobody_here) { return }

  outline = desk.project.outline
  crowded_out = desk.left_over.count(it => it.reason == :no_room)

  <section class="panel" aria-labelledby="leftovers-title" tabindex="-1">
    <header><h2 id="leftovers-title">"Left over"</h2></header>
    <ul class="leftovers">
      for leftover in desk.left_over {
        :too_large(attempt) = leftover.reason else continue
        item = outline.rows[leftover.task].item
        <Entry
          reason={leftover.reason}
          title={outline.name_of(leftover.task)}
          detail={explain_size(desk.project, item, attempt)}
        >
          <SplitButton task={leftover.task} attempt={attempt}/>
        </Entry>
      }
      for leftover in desk.left_over {
        if leftover.reason != :no_skills { continue }
        item = outline.rows[leftover.task].item
        <Entry
          reason={:no_skills}
          title={outline.name_of(leftover.task)}
          detail={explain_skills(item)}
        />
      }
      if crowded_out > 0 {
        <Entry
          reason={:no_room}
          title="{crowded_out.with_noun("task", "tasks")} for another night"
          detail="Someone here could do that work, but their bundle has no room for it."
        />
      }
    </ul>
  </section>
}

view Entry(reason: Reason, title: Str, detail: Str, children: view()) {
  <li>
    <Flag reason={reason}/>
    <div><strong>{title}</strong><p>{detail}</p></div>
    children()
  </li>
}

view SplitButton(task: Size, attempt: Attempt) {
  row = desk.project.outline.rows[task]
  parts = attempt.parts_to_fit(row.item.minutes) else return

  <button
    class="small"
    aria-label="Split in {parts}: {desk.project.outline.name_of(task)}"
    on.click={_ = desk.revise(:split(row.id, parts)) catch conflict {
      toasts.show(conflict.message())
    }}
  >
    <Icon name={icons.scissors}/> "Split in {parts}"
  </button>
}
