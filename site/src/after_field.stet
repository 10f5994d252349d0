// The field that chooses the tasks that another comes after.
import unicode
import widgets/combobox { Option }
import ./desk
import ./outline { ItemId, Outline }

fn option_for(outline: Outline, id: ItemId) -> Option {
  label: Text = if outline.position(id) is some(at) and outline.rows[at].is_task() {
    outline.name_of(at)
  } else {
    "A task that has gone"
  }

  Option { value: "{Int(id)}", label }
}

fn id_from(option: Option) -> ItemId {
  ItemId(option.value.to_int() else panic("an option's value is a number"))
}

// Enter picks the first option, so a name that's been typed in full comes before longer ones.
fn matching(options: [Option], typed: Str) -> List<Option> {
  wanted = unicode.name_key(typed)
  options
    .filter(option => unicode.name_key(option.label).contains(wanted))
    .sorted_by(option => unicode.name_key(option.label) != wanted)
}

// `task` is none for one that's being added.
pub view AfterField(task: ItemId?, edit after: Set<ItemId>) {
  var typed = ""
  live others = desk.project.outline.rows
    .filter(row => row.is_task() and task != row.id)
    .map(row => option_for(desk.project.outline, row.id))

  <div class="field">
    <label for="after">"Comes after"</label>
    <combobox.MultiSelect
      id="after"
      placeholder="Find a task"
      no_options="No other task has that in its title"
      options={matching(@others, @typed)}
      chosen={@after.map(id => option_for(desk.project.outline, id))}
      on.search={@typed = value}
      on.change={@after = Set.of(value.map(id_from))}
    />
  </div>
}
