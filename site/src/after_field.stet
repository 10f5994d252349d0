// The field that chooses the tasks and the branches that a task comes after.
import unicode
import widgets/combobox { Option }
import ./desk
import ./forms { ChipsField }
import ./outline { ItemId, Outline }

// `name` is the title, after the branches around it if another row has the same one.
pub data Choice { id: ItemId, title: Text, name: Text, is_branch: Bool }

fn Choice.at(outline: Outline, at: Size) -> Choice {
  row = outline.rows[at]
  Choice {
    id: row.id,
    title: row.item.title,
    name: outline.name_of(at),
    is_branch: not row.is_task(),
  }
}

// `task` is none for one that's being added.
pub fn choices_for(outline: Outline, task: ItemId?) -> List<Choice> {
  List
    .filled_by(outline.rows.size, at => Choice.at(outline, at))
    .filter(choice => task != choice.id)
}

fn Choice.label(self) -> Text {
  if @is_branch { "{@name} (branch)" } else { @name }
}

fn Choice.option(self) -> Option { Option { value: @id.to_text(), label: @label() } }

fn Choice.is_named(self, key: Str) -> Bool {
  unicode.name_key(@name) == key or unicode.name_key(@label()) == key
}

// A branch's mark only counts after its name, or "ran" would find every branch.
fn Choice.is_found_by(self, key: Str) -> Bool {
  unicode.name_key(@name).contains(key) or unicode.name_key(@label()).starts_with(key)
}

fn option_for(outline: Outline, id: ItemId) -> Option {
  if outline.position(id) is some(at) { return Choice.at(outline, at).option() }
  Option { value: id.to_text(), label: "A task or branch that has gone" }
}

// Enter picks the first option, so a name that's been typed in full comes before longer ones.
fn matching(choices: [Choice], typed: Str) -> List<Option> {
  wanted = unicode.name_key(typed)
  choices
    .filter(choice => choice.is_found_by(wanted))
    .sorted_by(choice => not choice.is_named(wanted))
    .map(choice => choice.option())
}

// Returns the choices that have this name, or failing that, those that have this title.
fn named_by(choices: [Choice], typed: Str) -> List<Choice> {
  wanted = unicode.name_key(typed)
  found = choices.filter(choice => choice.is_named(wanted))
  if not found.is_empty() { return found }
  choices.filter(choice => unicode.name_key(choice.title) == wanted)
}

// Why some text can't be taken as picked.
pub type Unclear = unknown(Text) | several(Text)

pub fn Unclear.message(self) -> Text {
  match self {
    :unknown(text) =>
      "No other task or branch is called “{text}”. Correct that in Comes after, or clear it."
    :several(text) =>
      "More than one task or branch is called “{text}”. Pick one from the list in Comes after."
  }
}

// Returns the one choice that some text names, or none if it's blank.
pub fn typed_choice(choices: [Choice], typed: Str) -> ItemId? fails Unclear {
  text = unicode.trim(typed)
  if text.is_empty() { return none }
  match named_by(choices, text) {
    [only] => only.id
    [] => fail Unclear.unknown(text)
    else => fail Unclear.several(text)
  }
}

// `typed` is the text in the field, which hasn't been picked.
pub view AfterField(choices: [Choice], edit after: Set<ItemId>, edit typed: Text) {
  <div class="field">
    <label for="after">"Comes after"</label>
    <ChipsField
      id="after"
      placeholder="Find a task or a branch"
      no_options="No other task or branch has that in its title"
      options={matching(choices, @typed)}
      chosen={@after.map(id => option_for(desk.project.outline, id))}
      named={named_by(choices, @typed).map(choice => choice.option().value)}
      on.search={@typed = value}
      on.change={@after = Set.of(value.map(ItemId.from_text))}
    />
  </div>
}
