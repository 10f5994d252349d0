// The dialog that adds or edits a task or a branch.
import unicode
import ./after_field { AfterField, choices_for, typed_choice }
import ./branch_select { BranchSelect }
import ./desk
import ./forms { FormDialog, SkillsField }
import ./item_entry { ItemEntry }
import ./outline { Item, ItemId, Kind, max_minutes }
import ./project { Progress }
import ./remove_button { RemoveButton, Subject }
import ./volunteer { VolunteerId }

var editing: ItemEntry? = none

pub fn open(id: ItemId) { @editing = ItemEntry.of(desk.project, id) }

pub fn open_new(kind: Kind, parent: ItemId?) { @editing = ItemEntry.blank(kind, parent) }

pub view ItemEditor() {
  if @editing is some(seen) { <ItemForm seen={seen}/> }
}

view ItemForm(seen: ItemEntry) {
  var entry = seen
  var minutes: Int? = Int(seen.item.minutes)
  var typed_after = ""
  var problem = ""
  live choices = choices_for(desk.project.outline, seen.id)
  live removable = seen.id.map(id => Subject.item(id, seen.item))
  live is_task = seen.item.kind == :task
  live least_minutes = if @is_task { 1 } else { 0 }

  fn save() {
    title = unicode.trim(@entry.item.title)
    if title.is_empty() {
      @problem = "Give it a title."
      return
    }

    if not (@minutes is some(entered) and @least_minutes <= entered <= max_minutes) {
      @problem = "The minutes have to be from {@least_minutes} to {max_minutes}."
      return
    }

    var filled = ItemEntry {
      ..@entry,
      item: Item { ..@entry.item, title, minutes: @minutes else 0 },
    }

    unpicked = typed_choice(@choices, @typed_after) catch unclear {
      @problem = unclear.message()
      return
    }

    if unpicked is some(id) { filled.after.add(id) }
    desk.revise(:save(filled, seen)) catch conflict {
      @problem = conflict.message()
      return
    }

    @editing = none
  }

  <FormDialog
    title="{if seen.id is none { "New" } else { "Edit" }} {seen.item.kind.name}"
    accept={if seen.id is none { "Add" } else { "Save" }}
    is_changed={
      @entry != seen
        or @minutes != Int(seen.item.minutes)
        or not unicode.trim(@typed_after).is_empty()
    }
    problem={@problem}
    on.accept={save()}
    on.close={@editing = none}
  >
    view extra() {
      if @removable is some(subject) {
        <RemoveButton subject={subject} problem={edit @problem} on.removed={@editing = none}/>
      }
    }
    <label>"Title" <input autofocus value={edit @entry.item.title}/></label>
    <div class="field-pair">
      <label>
        if @is_task { "Minutes of work" } else { "Minutes of reading" }
        <input inputmode="numeric" value={edit @minutes}/>
      </label>
      <BranchSelect parent={edit @entry.parent} moved={seen.id}/>
    </div>
    if @is_task {
      <SkillsField label="Skills it needs" skills={edit @entry.item.skills}/>
      <AfterField choices={@choices} after={edit @entry.after} typed={edit @typed_after}/>
      <ProgressSelect progress={edit @entry.progress}/>
    }
    <label>
      if @is_task {
        "Notes for the handout"
      } else {
        "What to read before touching anything inside"
      }
      <textarea value={edit @entry.item.notes}></textarea>
    </label>
  </FormDialog>
}

fn option_of(progress: Progress) -> Text {
  match progress {
    :open => "open"
    :claimed(owner) => "claimed {Int(owner)}"
    :done_tonight(doer) => "tonight {Int(doer)}"
    :done_earlier => "earlier"
  }
}

fn progress_of(option: Str) -> Progress {
  (kind, number) = option.cut(' ')
  id = VolunteerId(number?.to_int() else return if kind == "open" { :open } else { :done_earlier })
  if kind == "claimed" { :claimed(id) } else { :done_tonight(id) }
}

view ProgressSelect(edit progress: Progress) {
  <label>
    "Status"
    <select value={option_of(@progress)} on.change={@progress = progress_of(value)}>
      <option value="open">"Open"</option>
      for id, volunteer in desk.project.volunteers {
        <option value={option_of(:claimed(id))}>"Claimed by {volunteer.name}"</option>
      }
      for id, volunteer in desk.project.volunteers {
        <option value={option_of(:done_tonight(id))}>"Done tonight by {volunteer.name}"</option>
      }
      if @progress.volunteer() is some(chosen) and not desk.project.volunteers.has(chosen) {
        status = if @progress is :claimed(_) { "Claimed" } else { "Done tonight" }
        <option value={option_of(@progress)} disabled>"{status} by someone who has gone"</option>
      }
      <option value={option_of(:done_earlier)}>"Done earlier"</option>
    </select>
  </label>
}
