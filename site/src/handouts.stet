// A card for each volunteer, which has all that they need to get started.
import icons { Icon }
import ./agenda { Step, agenda, skipped }
import ./desk
import ./explanations { explain_size, explain_wait }
import ./flags { SkillWarning, WaitWarning }
import ./people { color_class }
import ./time_bar { TimeBar }
import ./volunteer { VolunteerId }
import ./wording { hours, listed, stopwatch }
import ./workload { Workload }

pub view Handouts() {
  live proposals = desk.recipients.flat_map(id => desk.plan.proposals(id))

  if desk.recipients.is_empty() {
    <p class="empty">
      "There are no cards yet. Each volunteer who is here gets one, once a task fits them."
    </p>
  }
  if not @proposals.is_empty() {
    <div class="notice">
      <p>
        "Proposals can move when someone arrives or leaves. Claim them, and they stay with the people on these cards."
      </p>
      <button class="small" on.click={desk.take_up(@proposals)}>
        <Icon name={icons.hand}/>"Claim all {@proposals.size}"
      </button>
    </div>
  }
  <div class="cards">
    for id in desk.recipients { <Card id={id}/> }
    <OrganizerCard/>
  </div>
}

view Card(id: VolunteerId) {
  volunteer = desk.project.volunteers.get(id) else return
  steps = agenda(desk.plan, id)
  known = skipped(desk.plan, id).map(at => desk.project.outline.name_of(at))
  lacked = desk.project.skills_lacked_by(id)
  workload = Workload.of(desk.plan, id)

  <article class="handout {color_class(volunteer)}" aria-label="{volunteer.name}'s card">
    <header>
      <div><p class="occasion">{desk.project.title}</p><h2>{volunteer.name}</h2></div>
      <p class="total">{workload.in_words()}</p>
    </header>
    <TimeBar workload={workload} steps={steps}/>
    if not lacked.is_empty() {
      <SkillWarning message="You lack {lacked.join(", ")} for work that you've claimed."/>
    }
    <ol>
      for step in steps {
        <AgendaStep
          step={step}
          awaited={explain_wait(desk.plan, desk.plan.waits_outside(id, [step.at]))}
        />
      }
    </ol>
    <footer>
      <p class="finish" class.danger={workload.minutes_over() > 0}>
        "That's {hours(workload.minutes())} in all"
        if workload.spent > 0 { ", counting the {hours(workload.spent)} that you've spent" }
        if workload.minutes_to_spare() > 0 {
          ", with {workload.minutes_to_spare()} min to spare"
        } else if workload.minutes_over() > 0 {
          ", which is {workload.minutes_over()} min over your time"
        }
        "."
      </p>
      if not known.is_empty() {
        <p class="known">"You can skip the reading for {listed(known)}."</p>
      }
    </footer>
  </article>
}

view AgendaStep(step: Step, awaited: Str) {
  is_task = step.item.kind == :task

  <li class.reading={not is_task}>
    <span class="start">{stopwatch(step.start)}</span>
    <Icon name={if is_task { icons.square } else { icons.book_open }}/>
    <div>
      <p class="what">
        if is_task {
          {step.item.title}
        } else {
          "Read up on {desk.project.outline.name_of(step.at)}"
        }
      </p>
      if is_task and not step.path.is_empty() { <p class="where">{step.path.join(" › ")}</p> }
      if not awaited.is_empty() { <WaitWarning message="Waits {awaited}."/> }
      if not step.item.notes.is_blank() { <p class="notes">{step.item.notes}</p> }
    </div>
    <span class="beside">
      <span class="length">"{step.item.minutes} min"</span>
      if step.is_claimed { <span class="claimed">"claimed"</span> }
    </span>
  </li>
}

view OrganizerCard() {
  if not desk.left_over.any(it => it.reason is :too_large(_)) { return }

  <article class="handout organizer" aria-label="The organizer's card">
    <header>
      <div><p class="occasion">"For the organizer"</p><h2>"Too large for anyone"</h2></div>
    </header>
    <ul>
      for leftover in desk.left_over {
        :too_large(attempt) = leftover.reason else continue
        item = desk.project.outline.rows[leftover.task].item
        <li>
          <Icon name={icons.flag}/>
          <div>
            <p class="what">{desk.project.outline.name_of(leftover.task)}</p>
            <p class="notes">{explain_size(desk.project, item, attempt)}</p>
          </div>
        </li>
      }
    </ul>
  </article>
}
