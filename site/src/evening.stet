// A project together with its latest proposals. Those are saved too, so that the bundles don't
// change under people after a reload, or when somebody claims theirs.
import json { Json }
import ./plan { Offer, Plan }
import ./project { Project }
import ./puzzle { Puzzle }
import ./search { search }

const usual_seed = 1

pub data Evening { project: Project, offers: List<Offer> }
pub Evening is Json { is_saved = true }

pub fn Evening.new(project: Project) -> Evening {
  Evening { project, offers: search(Puzzle.of(project), [], usual_seed) }
}

pub fn Evening.plan(self) -> Plan { Plan(@project, @offers) }

// Changes the project, and searches again if that made a difference to what fits.
pub fn Evening.revise<E>(edit self, change: fn(edit Project) fails E) fails E {
  before = Puzzle.of(@project)
  change(edit @project)
  after = Puzzle.of(@project)
  if after != before { @offers = search(after, @offers, usual_seed) }
}

// Turns proposals into claims. There's no new search, so everyone else's bundle stays as it is.
pub fn Evening.take_up(edit self, offers: [Offer]) {
  for offer in offers { _ = @project.take_on(offer.task, offer.to) }
}

// Searches from a new start, and changes nothing if that gives the same proposals.
pub fn Evening.cut_again(edit self, seed: Int) {
  offers = search(Puzzle.of(@project), [], seed)
  standing = @offers.filter(offer => @project.progress(offer.task) == :open)
  if offers != standing { @offers = offers }
}
