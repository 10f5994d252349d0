import test_tabs { css, open_tab, role }
import ./helpers { bo, id_of, night, random_project }
import ./pages {
  add_volunteer, card_lines, click_row, open_with, open_with_ana, set_status, task_lines,
  two_people,
}
import ./volunteer { Volunteer }

with test_tabs

test "the evening that the README walks through goes as it says" {
  text = """
    Food pantry finder 15m
      > Read the README.
      Fix the search box 40m #javascript
      Tell the pantries 15m
        after: Fix the search box
    """
  tab = open_with_ana(text, minutes: 60, skill: "javascript")
  add_volunteer(tab, "Bo", 30)
  expect task_lines(tab) == ["Fix the search box: Ana", "Tell the pantries: held up"]
  expect tab.texts(css(".figures strong")) == ["55 of 60 min"]
  expect card_lines(tab) == ["0:00 Read up on Food pantry finder", "0:15 Fix the search box"]

  if each(false, true) { tab.click("Claim Ana's bundle") }
  set_status(tab, "Fix the search box", "Done tonight by Ana")
  expect task_lines(tab)[1] == "Tell the pantries: Bo"
  expect tab.texts(css(".figures strong")) == ["55 of 60 min", "30 of 30 min"]
  expect card_lines(tab) == ["0:00 Read up on Food pantry finder", "0:15 Tell the pantries"]

  tab.click("Wrap up")
  tab.click(role(:checkbox, "Tell the pantries"))
  tab.click("Finish the evening")
  expect task_lines(tab) == ["Fix the search box: done", "Tell the pantries: done"]
  for name in ["Ana", "Bo"] {
    tab.click("Edit {name}")
    expect tab.is_checked("Knows Food pantry finder")
    tab.click("Cancel")
  }
}

test "every screen fits a phone, and no title is squeezed" {
  tab = open_tab("/")
  tab.resize(360, 740)
  expect not tab.overflows_horizontally(css("html"))
  expect tab.bounding_boxes(css(".task .title")).all(box => box.width > 150.0)

  click_row(tab, "Rider map")
  form = tab.bounding_box(css("dialog"))
  expect form.x >= 0.0 and form.x + form.width <= 360.0
  tab.click("Cancel")

  tab.click("Handout cards")
  expect not tab.overflows_horizontally(css("html"))
}

test "a crowded night with a long outline is cut and gets its cards" {
  set_time_limit(120s)
  tab = open_with(random_project(1, rows: 300, people: 30))
  tab.click("Cut again")
  tab.click("Handout cards")
  expect tab.count(css(".handout:not(.organizer)")) >= 25
  expect tab.count(css(".handout:has(.finish.danger):not(:has(.claimed))")) == 0
}

test "clicking and typing at random never breaks the page" {
  set_time_limit(120s)
  open_with(two_people()).run_random_steps(120)
}

test "a double click on a button that claims, releases or splits does what one click does" {
  set_time_limit(4m)
  var project =
    night([Volunteer { name: "Ana", minutes: 50 }, Volunteer { name: "Bo", minutes: 35 }])
  expect project.take_on(id_of(project.outline, "Poster"), bo)
  button = each("Claim Ana's bundle", "Release Bo's bundle", "Split in 2: Zoom", "Split in 2: Pins")
  (width, height) = each((1280, 800), (390, 300))

  var results = List<Text?>()
  for is_double in [false, true] {
    tab = open_with(project)
    tab.resize(width, height)
    if is_double { tab.double_click(button) } else { tab.click(button) }
    results.push(tab.stored(:local, "evening"))
    tab.close()
  }

  expect results[0] == results[1]
}

// The cards repeat what's in the tips on a bar's pieces, and on those who read a branch.
test "the keys can reach every tooltip that says something new" {
  tab = open_tab("/")
  for screen in ["Plan", "Handout cards"] {
    tab.click(screen)
    tips = "[data-tip]:not(.piece, .branch .who *)"
    expect tab.count(css(tips)) == tab.count(css("{tips}:is(button, [tabindex='0'])")) > 0
  }
}
