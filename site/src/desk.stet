// The page's state: the saved evening, and what follows from it.
import storage
import ./evening { Evening }
import ./sample { sample }

const first_evening = Evening(sample())

live saved = storage.slot("evening", first_evening)

pub live project = @saved.value.project
pub live plan = @saved.value.plan()
