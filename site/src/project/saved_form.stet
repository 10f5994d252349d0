// How a project is saved, and how a save is checked and brought up to date as it's read.
part of project

// A project as it's saved. Its links may be listed in any order, and an older one has no visits.
pub data SavedProject {
  title: Text,
  outline: Outline = Outline(),
  volunteers: Map<VolunteerId, Volunteer> = Map(),
  owners: Map<ItemId, VolunteerId> = Map(),
  finished: Set<ItemId> = Set(),
  doers: Map<ItemId, VolunteerId> = Map(),
  visits: List<Visit>? = none,
  links: List<Link> = [],
  next_id: Int = 1,
}

// Saves have always had the visits under this name.
pub SavedProject is Json { visits as "readings" }

fn SavedProject.holds_together(self) -> Bool {
  @volunteers.all((id, _) => Int(id) < @next_id)
    and @owners.all((task, owner) => {
      @outline.is_task(task) and @volunteers.has(owner) and not @finished.has(task)
    })
    and @finished.all(task => Int(task) < @outline.next_id)
    and @doers.all((task, doer) => {
      @outline.is_task(task) and @volunteers.has(doer) and @finished.has(task)
    })
    and (@visits else []).all(visit => {
      @doers.get(visit.task) == visit.by and Int(visit.branch) < @outline.next_id
    })
    and times_agree(@visits else [])
    and @links.all(
      link => @outline.is_task(link.task) and @outline.position(link.after) is not none
    )
}

// An older save's times went by its outline as it stands, and by what people now know.
fn SavedProject.implied_visits(self) -> List<Visit> {
  proved require every _, doer in @doers { @volunteers.has(doer) }
  claim every visit in result {
    @doers.get(visit.task) == visit.by
      and any row in @outline.rows { row.id == visit.branch and row.item.minutes == visit.minutes }
  }

  var found = List<Visit>()
  for task, doer in @doers {
    found += visits_for(@outline, task, doer, @volunteers[doer].knows, BranchesRead())
  }

  found
}

pub Project is StandIn {
  fn stand_in(self) -> SavedProject {
    claim result.holds_together()

    SavedProject {
      title: @title,
      outline: @outline,
      volunteers: @volunteers,
      owners: @owners,
      finished: @finished,
      doers: @doers,
      visits: @visits,
      links: @links.all,
      next_id: @next_id,
    }
  }

  rejection = "must have no loop, and name nothing that isn't there"

  fn from_stand_in(take saved: SavedProject) -> Project? {
    if not saved.holds_together() { return none }
    visits = copy saved.visits else saved.implied_visits()
    SavedProject {
      title,
      outline,
      volunteers,
      owners,
      finished,
      doers,
      links: wanted,
      next_id,
      ..,
    } = take saved

    links = Links.of(wanted, outline) catch _ { return none }
    Project { title, outline, volunteers, owners, finished, doers, visits, links, next_id }
  }
}
