// The dialog that ends an evening, and carries what people did and learned into the next.
import widgets/toasts
import ./change { Finish }
import ./desk
import ./forms { FormDialog }
import ./outline { ItemId }
import ./people { Initial }
import ./volunteer { Volunteer, VolunteerId }

data Tick {
  key task: ItemId,
  title: Text,
  label: Text,
  is_done_already: Bool,
  is_finished: Bool = false,
}

data Checklist { key id: VolunteerId, volunteer: Volunteer, ticks: List<Tick> }

// The lists are copied as the dialog opens, so that they don't shift while they're being ticked.
var checklists = List<Checklist>()

live has_ticks = @checklists.any(list => list.ticks.any(tick => tick.is_finished))

pub fn open() {
  outline = desk.project.outline
  @checklists = desk.participants.map(id => Checklist {
    id,
    volunteer: desk.project.volunteers[id],
    ticks: (desk.plan.spent[id].tasks + desk.plan.bundles[id].tasks).sorted().map(at => Tick {
      task: outline.rows[at].id,
      title: outline.rows[at].item.title,
      label: outline.name_of(at),
      is_done_already: desk.plan.spent[id].tasks.has(at),
    }),
  })
}

fn wrap_up() {
  var finishes = List<Finish>()
  for list in replace(edit @checklists, []) {
    for tick in list.ticks {
      finishes.push(Finish {
        task: tick.task,
        title: tick.title,
        by: list.id,
        name: list.volunteer.name,
        is_ticked: tick.is_finished,
      })
    }
  }

  desk.revise(:wrap_up(finishes), notice: "Wrapped up. Here's how the next evening could go.")

  missed = finishes.filter(finish => finish.is_ticked and not finish.is_recorded(desk.project))
  warn("Not marked done", missed.map(finish => copy finish.title))
  unlisted = desk.project.outline.rows.filter(row => desk.project.doers.has(row.id))
  warn("Still to wrap up", unlisted.map(row => copy row.item.title))
}

fn warn(problem: Str, titles: [Text]) {
  if titles.is_empty() { return }
  toasts.show(
    "{problem}: {titles.join(", ")}. The project changed while the list was open.",
    kind: :warning,
    duration: 0s,
  )
}

pub view WrapUpDialog() {
  if @checklists.is_empty() { return }
  <FormDialog
    title="Wrap up the evening"
    accept="Finish the evening"
    is_changed={@has_ticks}
    on.accept={wrap_up()}
    on.close={@checklists.clear()}
  >
    <p class="muted">
      "Tick what was finished. Whoever did a task won't have to read its background again, and "
      "unfinished claims stay with their owners. Everyone starts the next evening with all their time."
    </p>
    for person, list in @checklists {
      <fieldset>
        <legend>
          <Initial volunteer={list.volunteer} aria-hidden="true"/>{list.volunteer.name}
        </legend>
        for at, tick in list.ticks {
          <label>
            if tick.is_done_already {
              <input type="checkbox" checked disabled/>
              <span>{tick.label} <span class="muted">" · done already"</span></span>
            } else {
              <input type="checkbox" checked={edit @checklists[person].ticks[at].is_finished}/>
              {tick.label}
            }
          </label>
        }
      </fieldset>
    }
  </FormDialog>
}
