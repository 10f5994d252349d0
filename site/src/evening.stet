// A project together with its latest proposals. Those are saved too, so that the bundles don't
// change under people after a reload, or when somebody claims theirs.
import json { Json }
import ./change { Change, begins_no_other_claim, spares_other_links, spares_the_rest }
import ./conflict { Conflict }
import ./outline { has_task }
import ./plan { Offer, Plan }
import ./project { Project, keeps_visits }
import ./puzzle { Puzzle }
import ./search { search }
import ./tidy { tidy }

const usual_seed = 1

// This is far enough below the top of an Int that no change, however much it adds, can overflow.
const max_next_id = 9_000_000_000_000_000_000

fn has_ids_in_range(project: Project) -> Bool {
  project.outline.next_id <= max_next_id and project.next_id <= max_next_id
}

pub type Evening { pub readonly project: Project, pub readonly offers: List<Offer> }
  claim has_ids_in_range(@project)
  // Only these can change the project, and each says how far.
  claim every method except [revise, take_up] { identical(@project, old @project) }

pub Evening is Json { is_saved = true }

pub fn Evening.new(project: Project) -> Evening {
  require has_ids_in_range(project)

  Evening { project, offers: search(Puzzle.of(project), [], usual_seed) }
}

// Reads a save, from the browser or from a file, and searches again if tidying it changed what
// fits.
pub fn Evening.read(text: Str) -> Evening? {
  saved = try json.try_decode<Evening>(text)
  var project = copy saved.project
  tidy(edit project)
  if project == saved.project { return saved }

  puzzle = Puzzle.of(project)
  if puzzle == Puzzle.of(saved.project) { return Evening { ..saved, project } }
  Evening { project, offers: search(puzzle, saved.offers, usual_seed) }
}

pub fn Evening.plan(self) -> Plan {
  claim identical(result.project, @project)

  Plan(@project, @offers)
}

// Changes the project, and searches again if that made a difference to what fits.
pub fn Evening.revise(edit self, change: Change) fails Conflict {
  claim spares_the_rest(change, old @project, @project)
  claim begins_no_other_claim(change, old @project, @project)
  claim spares_other_links(change, old @project, @project)
  claim keeps_visits(old @project, @project)
  claim if fails { identical(self, old self) }

  var changed = copy @project
  change.apply(edit changed)
  if not has_ids_in_range(changed) { fail Conflict.out_of_ids }

  before = Puzzle.of(@as_planned(change))
  after = Puzzle.of(changed)
  if after != before {
    @offers = search(after, @offers, usual_seed)
  } else if frees_work(@project, changed) {
    @offers = @topped_up(changed)
  }

  @project = changed
}

// Whether a task has just been finished, and another comes after it or after a branch around it.
fn frees_work(before: Project, after: Project) -> Bool {
  after.finished.filter(task => not before.finished.has(task)).any(task => {
    around = after.outline.with_branches(task)
    after.links.all.any(link => around.has(link.after))
  })
}

// Returns the offers as they stand, and more for the work that a change has freed. Those have to be
// saved too, or they could go to someone else when the next task is done.
fn Evening.topped_up(self, changed: Project) -> List<Offer> {
  plan = @plan()
  standing = @project.volunteers.keys().flat_map(id => plan.proposals(id))

  // The search leaves claims alone, so it's shown the proposals as claims.
  var pinned = copy changed
  for offer in standing { _ = pinned.take_on(offer.task, offer.to) }
  taken_up = @offers.filter(offer => @project.progress(offer.task) != :open)
  taken_up + standing + search(Puzzle.of(pinned), [], usual_seed)
}

// Doing a task from one's own bundle is what the cut expected, so it's no reason to search again.
// Returns the project with that much of a change made.
fn Evening.as_planned(self, change: Change) -> Project {
  var project = copy @project
  if change is :save(entry, seen)
      and entry.progress is :done_tonight(doer)
      and entry.id is some(task)
      and project.outline.position(task) is some(at)
      and @plan().holder(at) == doer {
    _ = project.set_progress(task, seen.progress, entry.progress)
  }

  project
}

// Turns proposals into claims. There's no new search, so everyone else's bundle stays as it is.
pub fn Evening.take_up(edit self, offers: [Offer]) {
  claim identical(@project.outline, old @project.outline)
  claim identical(@project.volunteers, old @project.volunteers)
  claim identical(@project.finished, old @project.finished)
  claim identical(@project.doers, old @project.doers)
  claim identical(@project.visits, old @project.visits)
  claim identical(@project.links, old @project.links)
  claim every task, owner in old @project.owners { @project.owners.get(task) == owner }

  // Nobody is given a claim that they weren't offered, and no offer that still stands is dropped.
  claim every task, owner in @project.owners {
    (old @project.owners).has(task)
      or any offer in offers { offer.task == task and offer.to == owner }
  }

  claim every offer in offers {
    if has_task(@project.outline.rows, offer.task) and @project.volunteers.has(offer.to) {
      @project.progress(offer.task) != :open
    }
  }

  for offer in offers { _ = @project.take_on(offer.task, offer.to) }
}

// Searches from a new start, and changes nothing if that gives the same proposals.
pub fn Evening.cut_again(edit self, seed: Int) {
  offers = search(Puzzle.of(@project), [], seed)
  standing = @offers.filter(offer => @project.progress(offer.task) == :open)
  if Set.of(offers) != Set.of(standing) { @offers = offers }
}
