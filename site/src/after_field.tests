import test_tabs { BrowserTab, css, open_tab, role }
import unicode
import ./conflict { Conflict }
import ./helpers { flyer_night }
import ./pages {
  add_task, choose_earlier, click_row, edit_row, linked_rows, open_with, open_with_ana,
  open_with_cy, repeated_titles, set_status, two_people,
}

with test_tabs

test "a task comes after others from anywhere, its row names the unfinished ones, and Undo works" {
  tab = open_with(two_people())
  click_row(tab, "Zoom")
  for name in ["Poster", "Clean"] { choose_earlier(tab, name) }
  tab.click("Save")
  expect linked_rows(tab) == ["Zoom after Clean and Poster"]

  set_status(tab, "Clean", "Done earlier")
  expect linked_rows(tab) == ["Zoom after Poster"]
  click_row(tab, "Zoom")
  tab.click("Remove: Poster")
  expect tab.is_visible("Remove: Clean")
  tab.click("Save")
  expect linked_rows(tab).is_empty()
  tab.click("Undo")
  tab.reload()
  expect linked_rows(tab) == ["Zoom after Poster"]
}

test "a new task can come after another, and two with one title are told apart" {
  tab = open_with(repeated_titles())
  tab.click("Add a task")
  tab.type("Title", "Ship")
  choose_earlier(tab, "Data › Setup › Test it")
  tab.click("Add")
  expect linked_rows(tab) == ["Ship after Data › Setup › Test it"]
}

test "other tasks are offered, and branches marked as such, and a branch has no such field" {
  tab = open_with(flyer_night())
  click_row(tab, "Design")
  tab.type("Comes after", "R")
  expect tab.texts(css("[role=listbox] [role=option]")) == ["Flyer (branch)", "Print", "Translate"]
  tab.type("Comes after", "e")
  expect tab.texts(css("[role=listbox] [role=option]")) == ["Flyer (branch)", "Translate"]
  tab.type("Comes after", "ran")
  expect tab.texts(css("[role=listbox] [role=option]")) == ["Translate"]
  tab.click("Title")
  tab.click("Cancel")
  click_row(tab, "Flyer")
  expect not tab.is_visible("Comes after")
}

test "Enter picks the name that's been typed in full, and not a longer one" {
  tab = open_with(flyer_night())
  add_task(tab, "No branch", "Sign", 15)
  click_row(tab, "Print")
  tab.type("Comes after", "sign")
  tab.press("enter")
  tab.click("Save")
  expect linked_rows(tab)[0] == "Print after Translate and Sign"
}

test "part of a name isn't left in the field once its choice is picked" {
  tab = open_with(two_people())
  click_row(tab, "Zoom")
  tab.type("Comes after", "Cle")
  if each(false, true) { tab.press("enter") } else { tab.click(role(:option, "Clean")) }
  tab.click("Save")
  expect tab.count(role(:dialog)) == 0 and linked_rows(tab) == ["Zoom after Clean"]
}

test "a name that's typed in full is saved without being picked, even from another field" {
  tab = open_with(two_people())
  click_row(tab, "Zoom")
  choose_earlier(tab, "Poster")
  tab.type("Comes after", each("Clean", " clean "))
  if each(false, true) { tab.click("Title") }
  tab.click("Save")
  expect linked_rows(tab) == ["Zoom after Clean and Poster"]
}

// Adds a task, with some text left in its "Comes after".
fn add_after_typing(text: Str) -> BrowserTab {
  tab = open_with(repeated_titles())
  tab.click("Add a task")
  tab.type("Title", "Ship")
  tab.type("Comes after", text)
  tab.click("Add")
  tab
}

test "typed text is refused if it's part of a name, or the title of two choices" {
  (text, unclear) = each(
    ("Data › Setup › Test", Unclear.unknown("Data › Setup › Test")),
    ("Test it", Unclear.several("Test it")),
  )
  tab = add_after_typing(text)
  expect tab.texts(role(:alert)) == [unclear.message()] and linked_rows(tab).is_empty()
}

test "a whole name is taken, though its title is shared" {
  tab = add_after_typing("Data › Setup › Test it")
  expect tab.count(role(:dialog)) == 0 and linked_rows(tab) == ["Ship after Data › Setup › Test it"]
}

test "text that names nothing is quoted, and the form keeps what was entered until it's mended" {
  tab = open_with_ana("Export 10m\nVerify 10m\nPublish 10m")
  click_row(tab, "Publish")
  tab.type("Minutes of work", "25")
  for text in ["Verfy", "Export, Verify"] {
    tab.type("Comes after", text)
    tab.click("Save")
    expect tab.texts(role(:alert))
      == ["No other task or branch is called “{text}”. Correct that in Comes after, or clear it."]
    expect tab.value("Comes after") == text and tab.texts(css(".line .minutes"))[2] == "10 min"
  }

  tab.type("Comes after", "verify")
  tab.click("Save")
  expect tab.texts(css(".line .minutes"))[2] == "25 min"
  expect linked_rows(tab) == ["Publish after Verify"]
}

test "whatever is left in the field is saved as a link or quoted back, unless it's blank" {
  set_time_limit(4m)
  tab = open_with(repeated_titles())
  before = tab.stored(:local, "evening")
  var texts: List<Text> = [" ", "\u{a0}\u{2003}", "Ship", "?"]
  for name in ["Map", "Map (branch)", "Setup", "Data › Setup", "Test it", "Map › Setup › Test it"] {
    texts += [name, " {unicode.upper(name)} ", name[..name.size - 1], "{name}, Data"]
  }

  for text in texts {
    tab.click("Add a task")
    tab.type("Title", "Ship")
    tab.type("Comes after", text)
    if text.size % 2 == 0 { tab.click("Title") }
    tab.click("Add")
    typed = unicode.trim(text)
    if tab.count(role(:dialog)) == 0 {
      expect linked_rows(tab).size == if typed.is_empty() { 0 } else { 1 }
      tab.click("Undo")
    } else {
      expect not typed.is_empty() and tab.has_text(role(:alert), "“{typed}”")
      expect tab.value("Title") == "Ship" and tab.value("Comes after") == text
      tab.click("Cancel")
    }

    expect tab.stored(:local, "evening") == before
  }
}

test "a title is enough if just the form's own task shares it" {
  choices = choices_for(repeated_titles().outline, ItemId(3))
  expect typed_choice(choices, "Test it") == ItemId(6)
}

test "a name that was picked and then removed, or typed and then cleared, isn't saved" {
  tab = open_with(two_people())
  click_row(tab, "Zoom")
  if each(false, true) {
    choose_earlier(tab, "Clean")
    tab.click("Remove: Clean")
  } else {
    for text in ["Clean", ""] { tab.type("Comes after", text) }
  }

  tab.click("Save")
  expect tab.count(role(:dialog)) == 0 and linked_rows(tab).is_empty()
}

test "a typed name isn't thrown away without a question" {
  tab = open_with(two_people())
  click_row(tab, "Zoom")
  tab.type("Comes after", "Clean")
  tab.click("Title")
  tab.press("escape")
  tab.click("Keep editing")
  tab.click("Save")
  expect linked_rows(tab) == ["Zoom after Clean"]
}

test "a misspelt name isn't thrown away without a question either" {
  tab = open_with(two_people())
  click_row(tab, "Zoom")
  tab.type("Comes after", "Claen")
  tab.click("Title")
  tab.press("escape")
  tab.click("Keep editing")
  expect tab.value("Comes after") == "Claen"
}

test "a branch is picked or typed like a task, and is named with its tasks that are left" {
  tab = open_with(two_people())
  click_row(tab, "Poster")
  choose_earlier(tab, "Map (branch)")
  tab.type("Comes after", each("Data", "Data (branch)"))
  if each(false, true) { tab.press("enter") }
  tab.click("Save")
  expect linked_rows(tab) == ["Poster after Map (2 tasks left) and Data (2 tasks left)"]
  expect tab.texts(css(".leftovers p")).last()
    == "Waits for Map (2 tasks left), and for Data (2 tasks left)."

  click_row(tab, "Poster")
  tab.click("Remove: Map (branch)")
  tab.click("Save")
  expect linked_rows(tab) == ["Poster after Data (2 tasks left)"]
  tab.click("Undo")
  expect linked_rows(tab) == ["Poster after Map (2 tasks left) and Data (2 tasks left)"]
}

test "a typed name that a task and a branch share is taken for neither" {
  task = Choice { id: ItemId(1), title: "Data", name: "Data", is_branch: false }
  choices = [task, Choice { ..task, id: ItemId(2), is_branch: true }]
  expect typed_choice(choices, "Data") fails :several(_)
  expect typed_choice(choices, "Data (branch)") == ItemId(2)
}

test "a form that was left open can't undo a link made in another tab" {
  first = open_with(two_people())
  click_row(first, "Zoom")
  second = open_tab("/")
  click_row(second, "Zoom")
  choose_earlier(second, "Clean")
  second.click("Save")
  first.type("Title", "Pan")
  choose_earlier(first, "Poster")
  first.click("Save")
  expect first.texts(role(:alert)) == [Conflict.item_changed.message()]

  first.click("Remove: Poster")
  first.click("Save")
  expect linked_rows(first) == ["Pan after Clean"]
}

test "a form shows that a task that it chose has gone, and is saved without it" {
  first = open_with(two_people())
  click_row(first, "Zoom")
  for name in ["Poster", "Clean"] { choose_earlier(first, name) }
  second = open_tab("/")
  click_row(second, "Poster")
  second.click("Delete")
  first.click("Save")
  expect first.texts(role(:alert)) == [Conflict.earlier_item_gone.message()]
  first.click("Remove: A task or branch that has gone")
  first.click("Save")
  expect linked_rows(first) == ["Zoom after Clean"]
}

test "a title that's typed and not picked is the row's third name" {
  tab = open_with_cy()
  tab.click("Add a task")
  tab.type("Title", "Announce")
  tab.type("Minutes of work", "10")
  tab.type("Inside", "Site")
  for name in ["Publish", "Export"] { choose_earlier(tab, name) }
  tab.click("Add")
  edit_row(tab, "Announce", "Comes after", "Verify")
  expect linked_rows(tab)[1..] == ["Announce after Publish, Export and Verify"]
}
