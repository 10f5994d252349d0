// The page's state: the saved evening, its history, and what follows from it.
import storage
import extra/undo { History }
import widgets/toasts
import ./change { Change }
import ./conflict { Conflict }
import ./evening { Evening }
import ./leftovers { find_leftovers }
import ./plan { Offer }
import ./sample { sample }
import ./volunteer { VolunteerId }

pub const example = Evening(sample())

var history = History<Evening>.new(max_steps: 200)

// An Undo after another tab's change would erase that change, so the history is dropped then.
live saved =
  storage.slot("evening", example, from_text: Evening.read, on.outside_change: @history.clear())

pub live evening = @saved.value
pub live is_unreadable = @saved.is_unreadable
pub live project = @evening.project
pub live plan = @evening.plan()
pub live left_over = find_leftovers(@plan)
pub live can_undo = @history.can_undo()
pub live can_redo = @history.can_redo()

// These are the people who are here and have something to do.
pub live recipients = @project.volunteers.keys().filter(id => {
  @project.volunteers[id].is_here and not @plan.bundles[id].tasks.is_empty()
})

// These are the people who have something to do or have done something tonight, here or not.
pub live participants = @project.volunteers.keys().filter(id => {
  not @plan.bundles[id].tasks.is_empty() or not @plan.spent[id].tasks.is_empty()
})

// While the pointer is on a volunteer, the outline shows just their bundle.
pub var spotlight: VolunteerId? = none

pub fn set_spotlight(id: VolunteerId?) { @spotlight = id }

// Makes a change as one step of the history, and returns whether it changed anything. A `notice`
// tells of it, with a button that takes it back.
fn step<E>(change: pure fn(edit Evening) fails E, notice: Str? = none) -> ignorable Bool fails E {
  before = @saved.change(it => {
    earlier = copy it
    change(edit it)
    earlier
  })

  if before == @evening { return false }
  if notice is some(message) { offer_to_take_back(message, before, @evening) }
  @history.record(before)
  true
}

// Taking back is a step of its own, since the history may have moved on even if the evening hasn't.
action offer_to_take_back(message: Text, before: Evening, after: Evening) {
  overlap if running

  if not await toasts.show_with_button(message, "Take back") { return }
  if not step(it => if it == after { it = copy before }) {
    toasts.show("More has changed since then. Use Undo, at the top, to go back a step at a time.")
  }
}

pub fn revise(change: Change, notice: Str? = none) -> ignorable Bool fails Conflict {
  step(it => it.revise(change), notice: notice)
}

pub fn take_up(offers: [Offer]) { step(it => it.take_up(offers)) }

pub fn replace_with(other: Evening, notice: Str) { step(it => it = copy other, notice: notice) }

pub fn cut_again() {
  seed = Random.below(1_000_000)
  if not step(it => it.cut_again(seed)) {
    toasts.show("That came out the same. It may be the best cut there is.")
  }
}

pub fn undo() {
  var restored = copy @evening
  if @history.undo(edit restored) { restore(restored) }
}

pub fn redo() {
  var restored = copy @evening
  if @history.redo(edit restored) { restore(restored) }
}

// A save that this tab hasn't heard of yet is kept, and the history is then dropped.
fn restore(restored: Evening) {
  shown = copy @evening
  @saved.change(it => if it == shown { it = copy restored })
}
