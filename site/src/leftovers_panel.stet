// The tasks that are in no bundle, and what could be done about each.
import icons { Icon }
import widgets/toasts
import ./desk
import ./explanations { explain_size, explain_skills, explain_wait }
import ./flags { Flag }
import ./leftovers { Attempt, Leftover, Reason }

pub view LeftoversPanel() {
  if desk.left_over.all(it => it.reason == :nobody_here) { return }

  outline = desk.project.outline
  crowded_out = desk.left_over.count(it => it.reason == :no_room)

  <section class="panel" aria-labelledby="leftovers-title" tabindex="-1">
    <header><h2 id="leftovers-title">"Left over"</h2></header>
    <ul class="leftovers">
      for leftover in desk.left_over {
        :too_large(attempt) = leftover.reason else continue
        item = outline.rows[leftover.task].item
        <TaskRow leftover={leftover} detail={explain_size(desk.project, item, attempt)}>
          <SplitButton task={leftover.task} attempt={attempt}/>
        </TaskRow>
      }
      for leftover in desk.left_over {
        if leftover.reason != :no_skills { continue }
        <TaskRow leftover={leftover} detail={explain_skills(outline.rows[leftover.task].item)}/>
      }
      for leftover in desk.left_over {
        if leftover.reason == :held_up { <TaskRow leftover={leftover}/> }
      }
      if crowded_out > 0 {
        <LeftoverRow
          reason={:no_room}
          title="{crowded_out.with_noun("task", "tasks")} for another night"
          detail="Someone here could do that work, but their bundle has no room for it."
        />
      }
    </ul>
  </section>
}

view TaskRow(leftover: Leftover, detail: Str = "", children: view()) {
  earlier = desk.project.unfinished_before(leftover.task)
  wait: Text = if earlier.is_empty() { "" } else { "Waits {explain_wait(desk.plan, earlier)}." }

  <LeftoverRow
    reason={leftover.reason}
    title={desk.project.outline.name_of(leftover.task)}
    detail={"{detail} {wait}".trim()}
  >
    children()
  </LeftoverRow>
}

view LeftoverRow(reason: Reason, title: Str, detail: Str, children: view()) {
  <li>
    <Flag reason={reason}/>
    <div><strong>{title}</strong><p>{detail}</p></div>
    children()
  </li>
}

view SplitButton(task: Size, attempt: Attempt) {
  row = desk.project.outline.rows[task]
  parts = attempt.parts_to_fit(row.item.minutes) else return

  <button
    class="small"
    aria-label="Split in {parts}: {desk.project.outline.name_of(task)}"
    on.click={_ = desk.revise(:split(row.id, parts)) catch conflict {
      toasts.show(conflict.message())
    }}
  >
    <Icon name={icons.scissors}/> "Split in {parts}"
  </button>
}
