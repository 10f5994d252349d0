import test_tabs { css, open_tab }
import ./helpers { ana, id_of, night }
import ./pages { bar_pieces, open_with, task_lines, two_people }

with test_tabs

test "each volunteer's figures count their reading once" {
  tab = open_with(two_people())
  expect tab.texts(css(".figures"))
    == ["100 of 100 min · 30 reading, 70 work", "85 of 88 min · 25 reading, 60 work"]
}

test "the bar's pieces are as long as their minutes" {
  tab = open_with(two_people())
  expect bar_pieces(tab, 1, 88.0) == [10.0, 15.0, 25.0, 35.0]
  expect tab.count(css(".color-1 .piece.reading")) == 2
}

test "a claimed bundle stays with someone who goes away, until it's released" {
  tab = open_with(two_people())
  tab.click("Claim Bo's bundle")
  tab.click("Bo is here")
  tab.reload()
  expect tab.texts(css(".figures"))[1] == "Away, and keeps 2 claimed tasks"
  expect task_lines(tab) == [
    "Zoom: Ana",
    "Pins: Ana",
    "Clean: claimed by Bo",
    "Import: too large",
    "Poster: claimed by Bo",
  ]

  tab.click("Release Bo's bundle")
  expect tab.texts(css(".figures"))[1] == "Away tonight"
  expect not task_lines(tab).any(line => line.ends_with("Bo"))
}

test "releasing a bundle leaves everyone else's claims" {
  tab = open_with(two_people())
  for button in ["Claim Ana's bundle", "Claim Bo's bundle", "Release Bo's bundle"] {
    tab.click(button)
  }

  expect task_lines(tab) == [
    "Zoom: claimed by Ana",
    "Pins: claimed by Ana",
    "Clean: Bo",
    "Import: too large",
    "Poster: Bo",
  ]
}

test "a double click on Claim doesn't release what was claimed before" {
  tab = open_tab("/")
  tab.double_click("Claim Maya's bundle")
  expect task_lines(tab)[..2] == [
    "Show shelter and bench icons: claimed by Maya",
    "Add the next three departures: claimed by Maya",
  ]
}

test "claimed work that runs over is pointed out" {
  var project = two_people()
  expect project.take_on(id_of(project.outline, "Import"), ana)
  tab = open_with(project)
  expect tab.texts(css(".over")) == ["Claimed work runs 125 min over"]
  bar = tab.bounding_box(css(".color-0 .bar"))
  expect (225.0 * tab.bounding_box(css(".overrun")).width / bar.width).round() == 125.0
}

test "someone with nothing to do has nothing to claim" {
  tab = open_with(night([Volunteer { name: "Ana", minutes: 20 }]))
  expect tab.texts(css(".figures")) == ["Nothing that's left fits their skills and 20 min"]
  expect not tab.is_visible("Claim Ana's bundle")
}

test "pointing at a volunteer picks out their bundle" {
  tab = open_with(two_people())
  tab.hover(css("h3", text: "Bo"))
  expect tab.texts(css(".line:not(.dimmed) .title")) == ["Atlas", "Data", "Clean", "Poster"]
  tab.hover(css("h1"))
  expect tab.count(css(".dimmed")) == 0
}

test "cutting again leaves claims alone, and says when nothing changed" {
  tab = open_with(two_people())
  tab.click("Claim Ana's bundle")
  before = task_lines(tab)
  tab.click("Cut again")
  expect task_lines(tab) == before
  expect tab.is_visible("That came out the same. It may be the best cut there is.")
}

test "cutting again finds another way, where there is one" {
  tab = open_with(night(["Ana", "Bo", "Cy"].map(name => Volunteer { name, minutes: 60 })))
  var cuts = Set<List<Text>>()
  for _ in 0..4 {
    tab.click("Cut again")
    cuts.add(task_lines(tab))
  }

  expect cuts.size > 1
}
