// The dialog that adds a whole outline from text.
import extra/code_view
import ./branch_select { BranchSelect }
import ./conflict { Conflict }
import ./desk
import ./forms { FormDialog }
import ./outline { ItemId }
import ./outline_text { Entry, add_entries, read_entries }
import ./project { Project }
import ./wording { hours }

const example = """
  Food pantry finder 15m
    > Read the README.
    Fix the search box 40m #javascript
    Check opening hours by phone 1h
      after: Fix the search box
  """

var is_open = false

pub fn open() { @is_open = true }

// Whether a link can be made depends on the project and the branch, so this tries it on a copy.
fn try_out(text: Str, project: Project, into: ItemId?) -> List<Entry> {
  entries = read_entries(text)
  if entries.any(entry => not entry.after.is_empty()) {
    var trial = copy project
    _ = add_entries(edit trial, entries, into)
  }

  entries
}

// Says what the text would add, or where it goes wrong.
fn preview(text: Str, project: Project, into: ItemId?) -> Text {
  entries = try_out(text, project, into) catch mistake { return mistake.in_words() }

  tasks = entries.filter(entry => entry.item.kind == :task)
  if tasks.is_empty() { return "There's nothing to add yet." }

  branches = (entries.size - tasks.size).with_noun("branch", "branches")
  work = hours(tasks.sum(entry => entry.item.minutes))
  "That's {branches} and {tasks.size.with_noun("task", "tasks")}, with {work} of work."
}

pub view PasteDialog() {
  if @is_open { <PasteForm/> }
}

view PasteForm() {
  var text = ""
  var parent: ItemId? = none
  var problem = ""

  fn add() {
    entries = read_entries(@text) catch _ { [] }
    if entries.is_empty() {
      @problem = "Nothing was added. {preview(@text, desk.project, @parent)}"
      return
    }

    is_added = desk.revise(:paste(entries, @parent)) catch conflict {
      @problem = conflict.message()
      return
    }

    if is_added { @is_open = false } else { @problem = Conflict.branch_gone.message() }
  }

  <FormDialog
    title="Paste an outline"
    accept="Add"
    is_changed={not @text.is_blank()}
    problem={@problem}
    on.accept={add()}
    on.close={@is_open = false}
  >
    <p class="muted">
      "End each line with a time, and any #skills. A line with others indented under it is a branch, "
      "and its time is its reading. A line that begins with > is a note. "
      "Under a task, “after: Title” names a task or a branch that it comes after. "
      "Tab indents, unless you press Escape first."
    </p>
    // Tab indents here, and Escape is how the keys get out, so it mustn't also close the dialog.
    <div class="source" on.keydown.escape={if not @text.is_blank() { event.prevent_default() }}>
      <code_view.CodeField
        aria-label="Outline as text"
        autofocus
        placeholder={example}
        value={edit @text}
        on.input={@problem = ""}
      />
      if @problem.is_empty() {
        <p class="muted preview" role="status">{preview(@text, desk.project, @parent)}</p>
      }
    </div>
    <BranchSelect parent={edit @parent}/>
  </FormDialog>
}
