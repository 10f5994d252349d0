// What one row of the outline says: its title, its time, and who has it.
import icons { Icon }
import ./desk
import ./explanations { awaited_name }
import ./flags { Flag, SkillWarning, WaitWarning }
import ./outline { ItemId, Row }
import ./people { Initial, Skills, color_class }
import ./wording { listed }

// This many fit beside a branch.
const most_initials = 4

fn is_dimmed(at: Size) -> Bool {
  bundle = desk.plan.bundles.get(desk.spotlight else return false) else return false
  not bundle.tasks.is_empty() and not bundle.tasks.has(at) and not bundle.to_read.has(at)
}

pub view Line(id: ItemId) {
  at = desk.project.outline.position(id) else return
  row = desk.project.outline.rows[at]

  if row.is_task() { <TaskLine at={at} row={row}/> } else { <BranchLine at={at} row={row}/> }
}

view TaskLine(at: Size, row: Row) {
  progress = desk.project.progress(row.id)
  holder = desk.plan.holder(at).map(id => copy desk.project.volunteers[id])
  earlier = desk.project.unfinished_before(at).map(each => awaited_name(desk.project, each))
  color: HtmlName = if holder is some(person) { color_class(person) } else { "" }

  <span
    class="line task {color}"
    class.dimmed={is_dimmed(at)}
    class.held={holder is not none}
    class.done={desk.project.finished.has(row.id)}
  >
    <span class="words">
      <span class="title">{row.item.title}</span>
      if not earlier.is_empty() { <span class="after">"after {listed(earlier)}"</span> }
    </span>
    <span class="skills">
      <Skills skills={row.item.skills}/>
      if holder is some(person) and not person.has_skills(row.item.skills) {
        <SkillWarning message="owner lacks a skill"/>
      }
      if desk.plan.holder(at) is some(id) and not desk.plan.waits_outside(id, [at]).is_empty() {
        <WaitWarning message="claim is held up"/>
      }
    </span>
    <span class="minutes">"{row.item.minutes} min"</span>
    <span class="who">
      if holder is some(person) {
        <span class="holder" class.claimed={progress != :open}>
          if progress != :open {
            <Icon name={icons.lock}/> <span class="sr-only">"claimed by "</span>
          }
          <span class="name">{person.name}</span>
        </span>
      } else if progress is :done_tonight(id) {
        doer = desk.project.volunteers[id]
        <span class="state doer {color_class(doer)}">
          <Icon name={icons.check}/>
          <span class="sr-only">"done tonight by "</span>
          <span class="name">{doer.name}</span>
        </span>
      } else if progress == :done_earlier {
        <span class="state"><Icon name={icons.check}/>"done"</span>
      } else if desk.left_over.first_where(it => it.task == at) is some(leftover) {
        <Flag reason={leftover.reason}/>
      }
    </span>
  </span>
}

view BranchLine(at: Size, row: Row) {
  <span class="line branch" class.dimmed={is_dimmed(at)}>
    <span class="title">{row.item.title}</span>
    <span class="minutes">
      if row.item.minutes > 0 {
        <Icon name={icons.book_open}/>
        "{row.item.minutes} min"
        <span class="sr-only">" of reading"</span>
      }
    </span>
    <span class="who">
      if row.item.minutes > 0 { <Readers branch={at}/> }
    </span>
  </span>
}

view Readers(branch: Size) {
  ids = desk.recipients.filter(id => desk.plan.bundles[id].to_read.has(branch))
  shown = if ids.size > most_initials { most_initials - 1 } else { ids.size }

  for id in ids[..shown] {
    person = desk.project.volunteers[id]
    label = "{person.name} reads this"
    <Initial volunteer={person} role="img" aria-label={label} data-tip={label}/>
  }
  if shown < ids.size {
    others = ids[shown..].map(id => copy desk.project.volunteers[id].name).join(", ")
    <span class="state" data-tip="{others} read this too">"+{ids.size - shown}"</span>
  }
}
