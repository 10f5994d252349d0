// The page's state: the saved evening, and what follows from it.
import storage
import ./evening { Evening }
import ./leftovers { find_leftovers }
import ./plan { Offer }
import ./project { Project }
import ./sample { sample }
import ./volunteer { VolunteerId }

const first_evening = Evening(sample())

live saved = storage.slot("evening", first_evening)

pub live project = @saved.value.project
pub live plan = @saved.value.plan()
pub live left_over = find_leftovers(@plan)

// While the pointer is on a volunteer, the outline shows just their bundle.
pub var spotlight: VolunteerId? = none

pub fn set_spotlight(id: VolunteerId?) { @spotlight = id }

pub fn revise(change: pure fn(edit Project)) { @saved.change(it => it.revise(change)) }

pub fn take_up(offers: [Offer]) { @saved.change(it => it.take_up(offers)) }
