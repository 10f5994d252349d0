// How work that's done partway through an evening shows across the page.
import test_tabs { BrowserTab, css }
import ./helpers { map_night }
import ./pages {
  Return, bar_pieces, click_row, come_back, open_with, open_with_save, set_minutes, set_status,
  task_lines,
}

with test_tabs

fn with_pins_done() -> BrowserTab {
  tab = open_with(map_night())
  set_status(tab, "Pins", "Done tonight by Ana")
  tab
}

test "finishing a task doesn't give its time back" {
  expect task_lines(with_pins_done())[1..] == ["Legend: Ana", "Search: no room"]
}

test "the time spent shows in the entry, the totals and the card, and is saved" {
  tab = come_back(with_pins_done(), each(Return.all))
  expect task_lines(tab) == ["Pins: done tonight by Ana", "Legend: Ana", "Search: no room"]
  expect tab.texts(css(".figures")) == ["90 of 90 min · 20 reading, 70 work · 60 min spent"]
  expect tab.texts(css(".totals dd")) == ["1 of 2", "1 h 10 min", "20 min", "20 min"]
  expect bar_pieces(tab, 0, 90.0) == [60.0, 30.0]

  tab.click("Handout cards")
  expect tab.texts(css(".what")) == ["Legend"] and tab.texts(css(".start")) == ["1:00"]
  expect tab.texts(css(".total")) == ["90 of 90 min"]
  expect tab.texts(css(".finish"))
    == ["That's 1 h 30 min in all, counting the 1 h that you've spent."]
  expect tab.texts(css(".known")) == ["You can skip the reading for Map."]
}

test "proposals go by the time that's left, and with nothing left there's no card" {
  tab = with_pins_done()
  set_minutes(tab, "Ana", 150)
  expect task_lines(tab)[1..] == ["Legend: Ana", "Search: Ana"]
  expect tab.texts(css(".figures strong")) == ["150 of 150 min"]

  set_minutes(tab, "Ana", 89)
  expect task_lines(tab)[1..] == ["Legend: no room", "Search: no room"]
  expect tab.texts(css(".figures")) == ["60 of 89 min · 20 reading, 40 work · 60 min spent"]
  tab.click("Handout cards")
  expect tab.count(css(".handout")) == 0 and tab.is_disabled("Print cards")
  expect not tab.is_disabled("Wrap up")
}

test "too large, and the split on offer, go by the whole evening" {
  tab = with_pins_done()
  set_minutes(tab, "Ana", 70)
  expect task_lines(tab)[1..] == ["Legend: no room", "Search: too large"]
  expect tab.is_visible("Ana comes closest, but would need 80 min with its reading, and has 70.")
  expect tab.is_visible("Split in 2: Search")
}

test "the time that someone spent still counts after they leave, and their claims don't" {
  tab = with_pins_done()
  tab.click("Claim Ana's bundle")
  tab.click("Ana is here")
  expect tab.texts(css(".figures")) == ["Away, and keeps 1 claimed task · 60 min spent"]
  expect tab.texts(css(".totals dd")) == ["0 of 2", "40 min", "20 min", "0 min"]
  tab.click("Release Ana's bundle")
  expect tab.texts(css(".figures")) == ["Away · 60 min spent"]
}

test "a task that's done earlier or is deleted takes nobody's time, and teaches nothing" {
  tab = with_pins_done()
  if each(true, false) {
    set_status(tab, "Pins", "Done earlier")
  } else {
    click_row(tab, "Pins")
    tab.click("Delete")
  }

  expect tab.texts(css(".figures")) == ["80 of 90 min · 20 reading, 60 work"]
  tab.click("Handout cards")
  expect tab.texts(css(".what")) == ["Read up on Map", "Search"]
  expect tab.texts(css(".start")) == ["0:00", "0:20"]
}

test "done and claimed work that runs over is pointed out, and the claim stays" {
  tab = open_with(map_night())
  set_status(tab, "Search", "Done tonight by Ana")
  expect task_lines(tab)
    == ["Pins: claimed by Ana", "Legend: no room", "Search: done tonight by Ana"]
  expect tab.texts(css(".figures"))
    == ["120 of 90 min · 20 reading, 100 work · 80 min spent Tonight's work runs 30 min over"]
}

// The page saved this before a task could be done tonight.
const older_save = [
  `{"project":{"title":"Tuesday","outline":{"rows":[`,
  `{"id":1,"depth":0,"item":{"kind":"branch","title":"Map","minutes":20,"skills":[],"notes":""}},`,
  `{"id":2,"depth":1,"item":{"kind":"task","title":"Pins","minutes":40,"skills":[],"notes":""}},`,
  `{"id":3,"depth":1,"item":{"kind":"task","title":"Legend","minutes":30,"skills":[],"notes":""}},`,
  `{"id":4,"depth":1,"item":{"kind":"task","title":"Search","minutes":60,"skills":[],"notes":""}}`,
  `],"next_id":5},"volunteers":[[1,`,
  `{"name":"Ana","minutes":90,"skills":[],"knows":[],"is_here":true,"color":0}`,
  `]],"owners":[],"finished":[2],"next_id":2},"offers":[{"task":4,"to":1}]}`,
].join("")

test "a task that's finished in an older save takes nobody's time" {
  tab = open_with_save(older_save)
  expect task_lines(tab) == ["Pins: done", "Legend: no room", "Search: Ana"]
  expect tab.texts(css(".figures")) == ["80 of 90 min · 20 reading, 60 work"]
  click_row(tab, "Pins")
  expect tab.texts(css("option:checked"))[1] == "Done earlier"
}
