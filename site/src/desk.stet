// The page's state: the saved evening, its history, and what follows from it.
import storage
import extra/undo { History }
import widgets/toasts
import ./evening { Evening }
import ./leftovers { find_leftovers }
import ./plan { Offer }
import ./project { Project }
import ./sample { sample }
import ./volunteer { VolunteerId }

const first_evening = Evening(sample())

var history = History<Evening>.new(max_steps: 200)

// An Undo after another tab's change would erase that change, so the history is dropped then.
live saved = storage.slot("evening", first_evening, on.outside_change: @history.clear())

pub live project = @saved.value.project
pub live plan = @saved.value.plan()
pub live left_over = find_leftovers(@plan)
pub live can_undo = @history.can_undo()
pub live can_redo = @history.can_redo()

// While the pointer is on a volunteer, the outline shows just their bundle.
pub var spotlight: VolunteerId? = none

pub fn set_spotlight(id: VolunteerId?) { @spotlight = id }

// Makes a change as one step of the history, and returns whether it changed anything.
fn step<E>(change: pure fn(edit Evening) fails E) -> ignorable Bool fails E {
  before = @saved.change(it => {
    earlier = copy it
    change(edit it)
    earlier
  })

  if before == @saved.value { return false }
  @history.record(before)
  true
}

pub fn revise<E>(change: pure fn(edit Project) fails E) -> ignorable Bool fails E {
  step(it => it.revise(change))
}

pub fn take_up(offers: [Offer]) { step(it => it.take_up(offers)) }

pub fn cut_again() {
  seed = Random.below(1_000_000)
  if not step(it => it.cut_again(seed)) {
    toasts.show("That came out the same. It may be the best cut there is.")
  }
}

pub fn undo() {
  var evening = copy @saved.value
  if @history.undo(edit evening) { @saved.set(evening) }
}

pub fn redo() {
  var evening = copy @saved.value
  if @history.redo(edit evening) { @saved.set(evening) }
}

// Tells of the change that was just made, with a button that takes back that one and no other.
pub action offer_undo(message: Text) {
  overlap if running

  after = copy @saved.value
  if not await toasts.show_with_button(message, "Take back") { return }
  if @saved.value == after and @can_undo {
    undo()
  } else {
    toasts.show("More has changed since then. Use Undo, at the top, to go back a step at a time.")
  }
}
