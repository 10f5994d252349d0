import test_tabs { css }
import ./helpers { ana, bo, id_of, night }
import ./pages { click_row, open_with, repeated_titles, two_people }
import ./volunteer { Volunteer }

with test_tabs

test "a card lists each reading once, before its tasks, with a running clock" {
  tab = open_with(two_people())
  tab.click("Handout cards")
  expect tab.texts(css(".color-0 .what")) == ["Read up on Atlas", "Read up on Map", "Zoom", "Pins"]
  expect tab.texts(css(".color-0 .start")) == ["0:00", "0:10", "0:30", "1:00"]
  expect tab.texts(css(".color-0 .length")) == ["10 min", "20 min", "30 min", "40 min"]
  expect tab.texts(css(".color-1 .where")) == ["Atlas › Data"]
  expect tab.texts(css(".total")) == ["100 of 100 min", "85 of 88 min"]
  expect tab.texts(css(".finish"))
    == ["That's 1 h 40 min in all.", "That's 1 h 25 min in all, with 3 min to spare."]
  expect tab.texts(css(".organizer .what")) == ["Import"]
}

test "a card says what's known already, and when claimed work runs over" {
  var project = night([])
  knows = ["Atlas", "Map"].map(title => id_of(project.outline, title))
  _ = project.add_volunteer(Volunteer { name: "Ana", knows })
  expect project.take_on(id_of(project.outline, "Import"), ana)
  tab = open_with(project)
  tab.click("Handout cards")
  expect tab.texts(css(".what")) == ["Read up on Data", "Import"]
  expect tab.texts(css(".known")) == ["You can skip the reading for Atlas."]
  expect tab.texts(css(".finish")) == ["That's 3 h 35 min in all, which is 95 min over your time."]
}

test "each card has just its own volunteer's tasks, and marks only those that are claimed" {
  var project = two_people()
  expect project.take_on(id_of(project.outline, "Poster"), bo)
  tab = open_with(project)
  tab.click("Handout cards")
  expect tab.texts(css(".handout.color-1 h2")) == ["Bo"]
  expect tab.texts(css(".color-1 .what"))
    == ["Read up on Atlas", "Read up on Data", "Clean", "Poster"]
  expect tab.texts(css(".handout li:has(.claimed) .what")) == ["Poster"]
}

test "all the cards are claimed at once" {
  tab = open_with(two_people())
  tab.click("Handout cards")
  expect tab.count(css(".claimed")) == 0
  tab.click("Claim all 4")
  expect tab.count(css(".claimed")) == 4
  expect tab.count(css(".notice")) == 0
}

test "someone who is away gets no card, and with no cards there's nothing to print" {
  var project = two_people()
  expect project.take_on(id_of(project.outline, "Zoom"), ana)
  for id in [ana, bo] { project.set_here(id, false) }
  tab = open_with(project)
  tab.click("Handout cards")
  expect tab.count(css(".handout")) == 0 and tab.count(css(".empty")) == 1
  expect tab.is_disabled("Print cards")
}

test "a printout has the cards, and none of the controls" {
  tab = open_with(two_people())
  tab.click("Print cards")
  expect tab.is_visible("Undo") and tab.is_visible("Claim all 4")
  tab.set_printing(true)
  expect tab.texts(css("h2")) == ["Ana", "Bo", "Too large for anyone"]
  expect tab.texts(css("button")).is_empty()
}

test "a card has the notes, even of a branch that takes no time, but not a bare heading" {
  tab = open_with(two_people())
  for (title, notes) in [("Atlas", ""), ("Map", "Ask for the key.")] {
    click_row(tab, title)
    tab.type("Minutes of reading", "0")
    tab.type("What to read before touching anything inside", notes)
    tab.click("Save")
  }

  tab.click("Handout cards")
  expect tab.texts(css(".color-0 .what")) == ["Read up on Map", "Zoom", "Pins"]
  expect tab.texts(css(".color-0 .notes")) == ["Ask for the key."]
}

test "a card doesn't say both to read and to skip, where two branches have one title" {
  tab = open_with(repeated_titles())
  tab.click("Handout cards")
  expect tab.texts(css(".known")) == ["You can skip the reading for Map › Setup."]
  expect tab.texts(css(".reading .what")) == ["Read up on Data › Setup"]
}

test "a card lists three readings to skip with a comma" {
  var project = night([])
  knows = ["Atlas", "Map", "Data"].map(title => id_of(project.outline, title))
  _ = project.add_volunteer(Volunteer { name: "Ana", knows })
  tab = open_with(project)
  tab.click("Handout cards")
  expect tab.texts(css(".known")) == ["You can skip the reading for Atlas, Map and Data."]
}
