// The parts that the page's dialogs share.
import router
import widgets/combobox { MultiSelect, Option }
import widgets/dialog
import ./desk
import ./wording { tidy_skills }

const discard_question = "Discard what you've entered?"

// A stray click, Escape or leaving the page asks before it throws away what was entered. `extra` is
// for a button such as Delete.
pub view FormDialog(
  title: Str,
  accept: Str,
  is_changed: Bool,
  problem: Str = "",
  on.accept,
  on.close,
  extra: view(),
  children: view(),
) {
  task guard_leaving {
    run while is_changed

    await router.ask_before_leaving(discard_question)
  }

  action dismiss() {
    skip if running

    if is_changed
        and not await dialog.confirm(discard_question, accept: "Discard", decline: "Keep editing") {
      return
    }

    await on.close()
  }

  <dialog.Dialog class="form-dialog" aria-label={title} on.close={dismiss()}>
    <form on.submit={on.accept()}>
      <h2>{title}</h2>
      children()
      if not problem.is_empty() { <p class="alert danger" role="alert">{problem}</p> }
      <footer>
        <span class="extra">extra()</span>
        <button type="button" on.click={on.close()}>"Cancel"</button>
        <button class="primary">{accept}</button>
      </footer>
    </form>
  </dialog.Dialog>
}

// No value that's picked or typed begins with this.
const repeat_mark = "\n"

// A field that has a chip for each choice. `named` has the values that its text is the full name
// of. Enter picks the first option, and a MultiSelect leaves what's chosen out of its list. So a
// name that's chosen already gets an option of its own at the top, which changes nothing.
pub view ChipsField(
  chosen: [Option],
  options: [Option],
  named: [Text],
  allows_custom: Bool = false,
  no_options: Str? = none,
  on.search: Text,
  on.change: List<Text>,
  ...MultiSelect,
) {
  live repeats = chosen
    .filter(it => named.has(it.value))
    .map(it => Option { value: "{repeat_mark}{it.value}", label: "{it.label} (already chosen)" })

  <MultiSelect
    chosen={chosen}
    options={@repeats + copy options}
    allows_custom={allows_custom}
    no_options={no_options}
    on.search={on.search(value)}
    on.change={on.change(value.map(it => Text(it.value.strip_prefix(repeat_mark) else it.value)))}
    ...
  />
}

pub view SkillsField(label: Str, edit skills: List<Text>) {
  var typed = ""
  live wanted = tidy_skills([@typed]).first() else ""
  live similar = desk.project.skills().filter(skill => skill.contains(@wanted))

  // Enter picks the first option, so that has to be what was typed, or "java" would be
  // "javascript".
  live options = options_of(tidy_skills([@typed] + @similar))

  <div class="field">
    <label for="skills">{label}</label>
    <ChipsField
      id="skills"
      placeholder="Type a skill, then Enter"
      allows_custom={true}
      options={@options}
      chosen={options_of(@skills)}
      named={[@wanted]}
      on.search={@typed = value}
      on.change={@skills = tidy_skills(value)}
    />
  </div>
}

fn options_of(skills: [Text]) -> List<Option> {
  skills.map(skill => Option { value: skill, label: skill })
}
