// What the page tests share.
import json
import test_tabs { BrowserTab, css, open_tab, role }
import ./evening { Evening }
import ./helpers { night }
import ./outline { ItemId }
import ./outline_text { read_outline }
import ./paste { add_pasted }
import ./project { Project }
import ./volunteer { Volunteer }

// In the best cut of this, Ana has Zoom and Pins, which take her 100 minutes with Atlas and Map.
// Bo has Clean and Poster, which take him 85 with Atlas and Data. Import is too large for both.
pub fn two_people() -> Project {
  night([
    Volunteer { name: "Ana", minutes: 100, skills: ["css"] },
    Volunteer { name: "Bo", minutes: 88 },
  ])
}

// Ana has both tasks, and knows the first Setup but not the second.
pub fn repeated_titles() -> Project {
  var project = Project("Tuesday")
  text = "Map\n  Setup 10m\n    Test it 20m\nData\n  Setup 15m\n    Test it 25m"
  add_pasted(edit project, read_outline(text), none)
  _ = project.add_volunteer(Volunteer { name: "Ana", knows: [ItemId(2)] })
  project
}

pub const site_text = """
  Site 15m
    Publish 30m
      after: Export
    Tidy 35m
  Data 5m
    Export 10m
  """

pub const map_and_data = """
  Map 20m
    Pins 30m
    Zoom 10m
  Data 15m
    > Never edit stops.csv by hand.
    Clean 20m
  """

const publish_text = """
  Site 15m
    Publish 30m
      after: Data
  Data 5m
    Export 10m
    Checks 5m
      Verify 20m #sql
  """

// Opens the page in a browser that has this text as its save.
pub fn open_with_save(text: Str) -> BrowserTab {
  tab = open_tab("/")
  tab.store(:local, "evening", text)
  tab.reload()
  tab
}

pub fn open_with(project: Project) -> BrowserTab { open_with_save(json.encode(Evening(project))) }

// Returns each task of the outline, and what's written beside it.
pub fn task_lines(tab: BrowserTab) -> List<Text> {
  beside = tab.texts(css(".line.task .who"))
  titles = tab.texts(css(".line.task .title"))
  List.filled_by(titles.size, at => Text("{titles[at]}: {beside[at]}".trim()))
}

pub fn click_row(tab: BrowserTab, title: Str) { tab.click(css(".line .title", text: title)) }

pub fn set_status(tab: BrowserTab, title: Str, status: Str) {
  click_row(tab, title)
  tab.type("Status", status)
  tab.click("Save")
}

pub fn set_minutes(tab: BrowserTab, name: Str, minutes: Int) {
  tab.click("Edit {name}")
  tab.type("Minutes they have", "{minutes}")
  tab.click("Save")
}

// Opens some text as a saved project's file.
pub fn open_file(tab: BrowserTab, text: [u8], name: Str = "saved.json") {
  tab.add_file(name, "application/json", text)
  pick(tab, "Open a file…")
  tab.drop_files(css(".drop-zone"), [name])
}

// The ways to get back to a project. A file is opened in another browser.
pub type Return = stay | reload | from_file

// Returns the tab that then shows the project.
pub fn come_back(tab: BrowserTab, way: Return) -> BrowserTab {
  match way {
    :stay => {}
    :reload => tab.reload()
    :from_file => {
      pick(tab, "Save to a file")
      file = tab.downloads()[0]
      laptop = open_tab("/", browser: "laptop")
      open_file(laptop, file.body, name: file.name)
      return laptop
    }
  }

  tab
}

// Returns the outline's rows, each after a dot for every branch that it's inside.
pub fn outline_shape(tab: BrowserTab) -> Text {
  titles = tab.texts(css(".line .title"))
  levels = [1, 2, 3].map(level => tab.texts(css("[aria-level='{level}'] .title")))
  rows = titles.map(title => {
    depth = levels.find_where(it => it.has(title)) else panic("a row has a level")
    ".".repeat(depth) + title
  })

  rows.join(" ")
}

pub fn pick(tab: BrowserTab, item: Str) {
  tab.click("Project")
  tab.click(item)
}

// A toast's button can be pressed while a dialog is open. So after this, "Take back" puts
// `two_people` in the example's place, under whatever dialog has been opened meanwhile.
pub fn open_example_over_two_people() -> BrowserTab {
  tab = open_with(two_people())
  pick(tab, "Load the example")
  tab.click("Load it")
  tab
}

// Adds a task to "Comes after", in the form that's open.
pub fn choose_earlier(tab: BrowserTab, name: Str) {
  tab.type("Comes after", name)
  tab.click(role(:option, name))
}

// Returns each row that names earlier tasks, as in "Print after Translate".
pub fn linked_rows(tab: BrowserTab) -> List<Text> {
  titles = tab.texts(css(".line:has(.after) .title"))
  earlier = tab.texts(css(".line .after"))
  List.filled_by(titles.size, at => "{titles[at]} {earlier[at]}")
}

pub fn add_task(tab: BrowserTab, branch: Str, title: Str, minutes: Int, skill: Str = "") {
  tab.click("Add a task")
  tab.type("Title", title)
  tab.type("Minutes of work", "{minutes}")
  tab.type("Inside", branch)
  if not skill.is_empty() { tab.type("Skills it needs", skill) }
  tab.click("Add")
}

// Returns the lines of the cards, as in "0:10 Design".
pub fn card_lines(tab: BrowserTab) -> List<Text> {
  tab.click("Handout cards")
  (starts, titles) = (tab.texts(css(".start")), tab.texts(css("ol .what")))
  tab.click("Plan")
  List.filled_by(starts.size, at => "{starts[at]} {titles[at]}")
}

pub fn paste(tab: BrowserTab, text: Str) {
  tab.click("Paste an outline")
  tab.type("Outline as text", text)
  tab.click("Add")
}

pub fn add_volunteer(tab: BrowserTab, name: Str, minutes: Int, skill: Str = "") {
  tab.click("Add a volunteer")
  tab.type("Name", name)
  tab.type("Minutes they have", "{minutes}")
  if not skill.is_empty() { tab.type("Skills they have", skill) }
  tab.click("Add")
}

pub fn edit_row(tab: BrowserTab, title: Str, field: Str, value: Str) {
  click_row(tab, title)
  tab.type(field, value)
  tab.click("Save")
}

// Starts a blank project, pastes an outline into it, and adds Ana.
pub fn open_with_ana(text: Str, minutes: Int = 120, skill: Str = "") -> BrowserTab {
  tab = open_with(Project("Blank"))
  paste(tab, text)
  add_volunteer(tab, "Ana", minutes, skill: skill)
  tab
}

// Measures the pieces of the bar that has this color, in minutes.
pub fn bar_pieces(tab: BrowserTab, color: Int, available: F64) -> List<F64> {
  bar = tab.bounding_box(css(".color-{color} .bar"))
  tab.bounding_boxes(css(".color-{color} .piece"))
    .map(piece => (available * piece.width / bar.width).round())
}

// Starts a blank project, pastes `publish_text` into it, and adds Cy, who can do all of it.
pub fn open_with_cy() -> BrowserTab {
  tab = open_with(Project("Blank"))
  paste(tab, publish_text)
  add_volunteer(tab, "Cy", 120, skill: "sql")
  tab
}
