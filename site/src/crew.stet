// The volunteers, each with how their bundle fills their time.
import icons { Icon }
import ./agenda { Step, agenda }
import ./desk
import ./explanations { explain_wait }
import ./flags { SkillWarning, WaitWarning }
import ./leftovers { is_kept_idle }
import ./people { Initial, Skills, color_class }
import ./time_bar { TimeBar }
import ./volunteer { Volunteer, VolunteerId }
import ./volunteer_editor
import ./workload { Workload }

pub view CrewPanel() {
  <section class="panel" aria-labelledby="crew-title">
    <header>
      <h2 id="crew-title">"Volunteers"</h2>
      if desk.project.volunteers.size > 1 {
        <button
          class="small ghost"
          data-tip="Look for other bundles. Claimed work stays put."
          on.click={desk.cut_again()}
        >
          <Icon name={icons.shuffle}/>"Cut again"
        </button>
      }
      <button class="small" aria-label="Add a volunteer" on.click={volunteer_editor.open_new()}>
        <Icon name={icons.plus}/>"Volunteer"
      </button>
    </header>
    if desk.project.volunteers.is_empty() {
      <p class="empty">
        "Add each person who turns up, with their time and skills, and the outline cuts itself to fit."
      </p>
    }
    <ul class="crew">
      for id, volunteer in desk.project.volunteers {
        <Member
          id={id}
          volunteer={volunteer}
          workload={Workload.of(desk.plan, id)}
          task_count={desk.plan.bundles[id].tasks.size}
          has_worked={not desk.plan.spent[id].tasks.is_empty()}
          steps={agenda(desk.plan, id)}
          lacked={desk.project.skills_lacked_by(id)}
          awaited={explain_wait(
            desk.plan,
            desk.plan.waits_outside(id, desk.plan.bundles[id].tasks),
          )}
          is_waiting={is_kept_idle(desk.plan, desk.left_over, id)}
        />
      }
    </ul>
  </section>
}

view Member(
  id: VolunteerId,
  volunteer: Volunteer,
  workload: Workload,
  task_count: Int,
  has_worked: Bool,
  steps: [Step],
  lacked: [Text],
  awaited: Str,
  is_waiting: Bool,
) {
  <li
    class="member {color_class(volunteer)}"
    class.away={not volunteer.is_here}
    on.pointerenter={desk.set_spotlight(id)}
    on.pointerleave={desk.set_spotlight(none)}
  >
    <div class="top">
      <Initial volunteer={volunteer} aria-hidden="true"/>
      <div class="about"><h3>{volunteer.name}</h3><Skills skills={volunteer.skills}/></div>
      <button
        class="small icon ghost"
        aria-label="Edit {volunteer.name}"
        on.click={volunteer_editor.open(id)}
      >
        <Icon name={icons.pencil}/>
      </button>
      <label class="here">
        <input
          type="checkbox"
          role="switch"
          aria-label="{volunteer.name} is here"
          checked={volunteer.is_here}
          on.change={desk.revise(:set_here(id, checked))}
        />
        "Here"
      </label>
    </div>
    if volunteer.is_here {
      <TimeBar workload={workload} steps={steps}/>
    }
    <div class="bottom">
      <p class="figures">
        <Figures
          is_here={volunteer.is_here}
          workload={workload}
          task_count={task_count}
          has_worked={has_worked}
          is_waiting={is_waiting}
        />
      </p>
      <ClaimButton id={id} name={volunteer.name}/>
    </div>
    if not lacked.is_empty() {
      <SkillWarning message="Lacks {lacked.join(", ")} for claimed work"/>
    }
    if not awaited.is_empty() { <WaitWarning message="Claimed work waits {awaited}"/> }
  </li>
}

// `task_count` is how many tasks are in their bundle.
view Figures(
  is_here: Bool,
  workload: Workload,
  task_count: Int,
  has_worked: Bool,
  is_waiting: Bool,
) {
  if not is_here {
    if task_count == 0 {
      if has_worked { "Away" } else { "Away tonight" }
    } else {
      "Away, and keeps {task_count.with_noun("claimed task", "claimed tasks")}"
    }
  } else if task_count == 0 and not has_worked {
    if is_waiting {
      "Nothing to do yet"
    } else {
      "Nothing that's left fits their skills and {workload.available} min"
    }
  } else {
    <strong>{workload.in_words()}</strong>
    " · {workload.reading_minutes} reading, {workload.work_minutes} work"
  }
  if has_worked { " · {workload.spent} min spent" }
  if is_waiting { " · Work that would fit them is held up" }
  if is_here and workload.minutes_over() > 0 {
    work = if has_worked { "Tonight's work" } else { "Claimed work" }
    <strong class="danger over">" {work} runs {workload.minutes_over()} min over"</strong>
  }
}

view ClaimButton(id: VolunteerId, name: Str) {
  proposals = desk.plan.proposals(id)
  claimed = desk.project.claimed_by(id).map(at => desk.project.outline.rows[at].id)

  if proposals.is_empty() and claimed.is_empty() { return }

  // One button does both jobs, so that it keeps the focus.
  is_claimed = proposals.is_empty()

  <button
    class="small"
    class.claimed={is_claimed}
    aria-label={if is_claimed { "Release {name}'s bundle" } else { "Claim {name}'s bundle" }}
    on.click={
      // By a double click's second half, the button has its other job.
      if event.click_count > 1 { return }
      if is_claimed { desk.revise(:release(claimed, id)) } else { desk.take_up(proposals) }
    }
  >
    if is_claimed { <Icon name={icons.lock}/> "Release" } else { <Icon name={icons.hand}/> "Claim" }
  </button>
}
