// Naming a project, keeping it in a file, and starting another.
import browser
import icons { Icon }
import json
import unicode
import uploads
import widgets/dialog
import widgets/floating
import widgets/menus
import ./desk
import ./evening { Evening }
import ./forms { FormDialog }
import ./project { Project }
import ./welcome

type Showing = nothing | rename | start | open_file

var showing = Showing.nothing

pub fn start_own() { @showing = :start }

pub view ProjectMenu() {
  <menus.Menu placement={floating.Placement { align: :end }}>
    view label() { "Project" <Icon name={icons.chevron_down}/> }
    <menus.MenuItem on.click={@showing = :rename}>"Rename…"</menus.MenuItem>
    <menus.MenuItem on.click={save_file()}>"Save to a file"</menus.MenuItem>
    <menus.MenuItem on.click={@showing = :open_file}>"Open a file…"</menus.MenuItem>
    <menus.MenuItem on.click={start_own()}>"Start a blank project…"</menus.MenuItem>
    <menus.MenuItem on.click={load_example()}>"Load the example"</menus.MenuItem>
  </menus.Menu>
}

fn save_file() {
  Files.download(File([json.encode(desk.evening)], "{desk.project.title}.json"))
}

action load_example() {
  skip if running

  is_sure = await dialog.confirm("Load the example?", detail: replacing(), accept: "Load it")
  if is_sure { desk.replace_with(desk.example, "Loaded the example") }
}

fn replacing() -> Text {
  "This takes the place of {desk.project.title}. To keep that, save it to a file first."
}

pub view ProjectDialogs() {
  match @showing {
    :nothing => {}
    :rename => <NameForm
      title="Rename the project"
      accept="Rename"
      first={desk.project.title}
      on.name={desk.revise(:rename(value))}
    />
    :start => <NameForm
      title="Start a blank project"
      accept="Start"
      warning={replacing()}
      on.name={start_blank(value)}
    />
    :open_file => <OpenDialog/>
  }
}

fn start_blank(title: Str) {
  desk.replace_with(Evening(Project(title)), "Started {title}")
  welcome.dismiss()
}

view NameForm(title: Str, accept: Str, first: Str = "", warning: Str = "", on.name: Text) {
  var name = Text(first)
  var problem = ""

  fn finish() {
    if unicode.trim(@name).is_empty() {
      @problem = "Give it a name."
      return
    }

    on.name(unicode.trim(@name))
    @showing = :nothing
  }

  <FormDialog
    title={title}
    accept={accept}
    is_changed={@name != first}
    problem={@problem}
    on.accept={finish()}
    on.close={@showing = :nothing}
  >
    <label>"Name, as it's printed on the cards" <input autofocus value={edit @name}/></label>
    if not warning.is_empty() { <p class="muted">{warning}</p> }
  </FormDialog>
}

view OpenDialog() {
  var problem = ""

  action open(files: List<File>) {
    skip if running

    file = files.first() else return
    name = Files.name(file)
    text = await Files.read_text(file) else ""
    evening = Evening.read(text) else {
      @problem =
        "{name} isn't a project that this page saved, or it's damaged. Nothing has changed."
      return
    }

    desk.replace_with(evening, "Opened {name}")
    welcome.dismiss()
    @showing = :nothing
  }

  <dialog.Dialog aria-label="Open a file" on.close={@showing = :nothing}>
    <div class="stack">
      <h2>"Open a file"</h2>
      <p class="muted">{replacing()}</p>
      <uploads.DropZone class="empty" on.files={open(value)}>
        "Drop a saved project here."
        <uploads.FileButton accept=".json" multiple={false} on.files={open(value)}>
          "Choose a file"
        </uploads.FileButton>
      </uploads.DropZone>
      if not @problem.is_empty() { <p class="alert danger" role="alert">{@problem}</p> }
      <button class="end" on.click={@showing = :nothing}>"Cancel"</button>
    </div>
  </dialog.Dialog>
}
