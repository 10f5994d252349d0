// The dialog that adds or edits a volunteer.
import unicode
import ./change { Change }
import ./desk
import ./forms { FormDialog, SkillsField }
import ./outline { ItemId }
import ./remove_button { RemoveButton, Subject }
import ./volunteer { Availability, Volunteer, VolunteerId, minutes_in_a_day }

// `id` is none for someone who is being added.
data Editing { id: VolunteerId?, volunteer: Volunteer }

var editing: Editing? = none

pub fn open(id: VolunteerId) {
  @editing = Editing { id, volunteer: desk.project.volunteers[id] }
}

pub fn open_new() {
  @editing = Editing { id: none, volunteer: Volunteer { name: "" } }
}

pub view VolunteerEditor() {
  if @editing is some(seen) { <VolunteerForm id={seen.id} seen={seen.volunteer}/> }
}

view VolunteerForm(id: VolunteerId?, seen: Volunteer) {
  var entry = seen
  var minutes: Int? = Int(seen.minutes)
  var problem = ""
  live removable = id.map(known => Subject.volunteer(known, seen))

  fn find_problem(name: Str) -> Text? {
    if name.is_empty() { return "Give them a name." }
    if desk.project.has_namesake(name, id) {
      return "That name is taken. Add an initial to tell them apart."
    }

    if Availability.of(@minutes else 0) is none {
      return "The minutes have to be from 1 to {minutes_in_a_day}."
    }

    none
  }

  fn save() {
    name = unicode.trim(@entry.name)
    @problem = find_problem(name) else ""
    if not @problem.is_empty() { return }

    filled = Volunteer { ..@entry, name, minutes: @minutes else return }
    change: Change = if id is some(known) {
      :update_volunteer(known, filled, seen)
    } else {
      :add_volunteer(filled)
    }

    desk.revise(change) catch conflict {
      @problem = conflict.message()
      return
    }

    @editing = none
  }

  <FormDialog
    title={if id is none { "New volunteer" } else { "Edit volunteer" }}
    accept={if id is none { "Add" } else { "Save" }}
    is_changed={@entry != seen or @minutes != Int(seen.minutes)}
    problem={@problem}
    on.accept={save()}
    on.close={@editing = none}
  >
    view extra() {
      if @removable is some(subject) {
        <RemoveButton subject={subject} problem={edit @problem} on.removed={@editing = none}/>
      }
    }
    <div class="field-pair">
      <label>"Name" <input autofocus autocomplete="off" value={edit @entry.name}/></label>
      <label>"Minutes they have" <input inputmode="numeric" value={edit @minutes}/></label>
    </div>
    <SkillsField label="Skills they have" skills={edit @entry.skills}/>
    <KnownBranches knows={edit @entry.knows}/>
  </FormDialog>
}

view KnownBranches(edit knows: List<ItemId>) {
  live branches = desk.project.outline.rows.filter(row => not row.is_task())

  fn set_known(id: ItemId, is_known: Bool) {
    @knows.retain(other => other != id)
    if is_known { @knows.push(id) }
  }

  if @branches.is_empty() { return }
  <fieldset>
    <legend>"Background they already know"</legend>
    <div class="branches">
      for row in @branches {
        <label style.padding-inline-start="{1.25 * F64(row.depth)}rem">
          <input
            type="checkbox"
            aria-label="Knows {row.item.title}"
            checked={@knows.has(row.id)}
            on.change={set_known(row.id, checked)}
          />
          <span>{row.item.title} <span class="muted">" · {row.item.minutes} min"</span></span>
        </label>
      }
    </div>
  </fieldset>
}
