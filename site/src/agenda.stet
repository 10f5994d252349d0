// A bundle as its volunteer will go through it, from the top of the outline down.
import ./bundle { Bundle }
import ./outline { Item, Outline }
import ./project { Project }
import ./volunteer { Volunteer }

// `start` counts minutes from when the volunteer sits down. `path` has the branches around the
// item.
pub data Step { key at: Size, start: Int, item: Item, path: List<Text>, is_claimed: Bool }

pub fn agenda(project: Project, bundle: Bundle) -> List<Step> {
  outline = project.outline
  var steps = List<Step>(), start = 0
  for at in bundle.steps() {
    row = outline.rows[at]
    if not row.is_task() and not has_reading(row.item) { continue }
    path = outline.ancestors(at).map(branch => copy outline.rows[branch].item.title)
    steps.push(Step { at, start, item: row.item, path, is_claimed: project.owners.has(row.id) })
    start += row.item.minutes
  }

  steps
}

// Returns the titles of the branches whose reading this bundle skips, because it's known.
pub fn skipped(outline: Outline, volunteer: Volunteer, bundle: Bundle) -> List<Text> {
  everything = Bundle.of(outline, Volunteer { ..volunteer, knows: [] }, bundle.tasks).readings
  known =
    everything.filter(at => not bundle.readings.has(at) and has_reading(outline.rows[at].item))
  known.map(at => copy outline.rows[at].item.title)
}

// Some branches are only headings.
fn has_reading(branch: Item) -> Bool { branch.minutes > 0 or not branch.notes.is_blank() }
