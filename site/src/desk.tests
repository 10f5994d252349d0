import json
import test_tabs { BrowserTab, css }
import ./pages { click_row, open_with, two_people }
import ./project { Project }

with test_tabs

type Move = claim_or_release | come_or_go | undo | redo

fn make(tab: BrowserTab, move: Move) {
  match move {
    :claim_or_release => tab.click(css(".member.color-1 .bottom button"))
    :come_or_go => tab.click("Ana is here")
    :undo => tab.press("control+z")
    :redo => tab.press("control+shift+z")
  }
}

fn saved_in(tab: BrowserTab) -> Text? { tab.stored(:local, "evening") }

test "whatever came after a change, Take back reverses just that one, or changes nothing" {
  set_time_limit(4m)
  moves = [each(Move.all), each(Move.all)]
  tab = open_with(two_people())
  before = saved_in(tab)
  click_row(tab, "Import")
  tab.click("Delete")
  after = saved_in(tab)

  for move in moves { make(tab, move) }
  latest = saved_in(tab)
  tab.click("Take back")
  expect saved_in(tab) == if latest == after { before } else { latest }
}

test "Undo and Redo don't erase a save that this tab hasn't heard of" {
  tab = open_with(two_people())
  for move in [Move.claim_or_release, :come_or_go, :undo] { make(tab, move) }
  newer = json.encode(Evening(Project("Friday")))
  tab.store(:local, "evening", newer, is_heard: false)
  make(tab, each(Move.undo, Move.redo))
  expect saved_in(tab) == newer and tab.texts(css("h1")) == ["Friday"]
  expect tab.is_disabled("Undo") and tab.is_disabled("Redo")
}
