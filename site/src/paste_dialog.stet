// The dialog that adds a whole outline from text.
import extra/code_view
import ./branch_select { BranchSelect }
import ./conflict { Conflict }
import ./desk
import ./forms { FormDialog }
import ./outline { ItemId }
import ./outline_text { Mistake, PastedItem, read_outline }
import ./paste { add_pasted }
import ./project { Project }
import ./wording { hours }

const example = """
  Food pantry finder 15m
    > Read the README.
    Fix the search box 40m #javascript
    Check opening hours by phone 1h
      after: Fix the search box
  """

const nothing_yet = "There's nothing to add yet."

var is_open = false

pub fn open() { @is_open = true }

// Says what the text would add, or where it goes wrong.
fn preview(text: Str, project: Project, into: ItemId?) -> Text {
  items = read_outline(text) catch mistake { return mistake.in_words() }
  if wrong_link(items, project, into) is some(mistake) { return mistake.in_words() }

  tasks = items.filter(it => it.item.kind == :task)
  if tasks.is_empty() { return nothing_yet }

  branches = (items.size - tasks.size).with_noun("branch", "branches")
  work = hours(tasks.sum(it => it.item.minutes))
  "That's {branches} and {tasks.size.with_noun("task", "tasks")}, with {work} of work."
}

// Whether a link can be made depends on the project and the branch, so this tries it on a copy. A
// branch that has gone is no fault of the text, and the Inside field shows that.
fn wrong_link(items: [PastedItem], project: Project, into: ItemId?) -> Mistake? {
  if items.all(it => it.after.is_empty()) { return none }
  var trial = copy project
  add_pasted(edit trial, items, into) catch conflict {
    if conflict is :wrong_line(mistake) { return mistake }
  }

  none
}

pub view PasteDialog() {
  if @is_open { <PasteForm/> }
}

view PasteForm() {
  var text = ""
  var parent: ItemId? = none
  var problem = ""

  fn add() {
    items = read_outline(@text) catch mistake {
      @problem = Conflict.wrong_line(mistake).message()
      return
    }

    if items.is_empty() {
      @problem = "Nothing was added. {nothing_yet}"
      return
    }

    desk.revise(:paste(items, @parent)) catch conflict {
      @problem = conflict.message()
      return
    }

    @is_open = false
  }

  <FormDialog
    title="Paste an outline"
    accept="Add"
    is_changed={not @text.is_blank()}
    problem={@problem}
    on.accept={add()}
    on.close={@is_open = false}
  >
    <p class="muted">
      "End each line with a time, and any #skills. A line with others indented under it is a branch, "
      "and its time is its reading. A line that begins with > is a note. "
      "Under a task, “after: Title” names a task or a branch that it comes after. "
      "Tab indents, unless you press Escape first."
    </p>
    // Tab indents here, and Escape is how the keys get out, so it mustn't also close the dialog.
    <div class="source" on.keydown.escape={if not @text.is_blank() { event.prevent_default() }}>
      <code_view.CodeField
        aria-label="Outline as text"
        autofocus
        placeholder={example}
        value={edit @text}
        on.input={@problem = ""}
      />
      if @problem.is_empty() {
        <p class="muted preview" role="status">{preview(@text, desk.project, @parent)}</p>
      }
    </div>
    <BranchSelect parent={edit @parent}/>
  </FormDialog>
}
