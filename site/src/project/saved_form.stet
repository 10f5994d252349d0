// How a project is saved, and how a save is checked and brought up to date as it's read.
part of project

// A project as it's saved. Its links may be listed in any order, and an older one has no readings.
pub data SavedProject {
  title: Text,
  outline: Outline = Outline(),
  volunteers: Map<VolunteerId, Volunteer> = Map(),
  owners: Map<ItemId, VolunteerId> = Map(),
  finished: Set<ItemId> = Set(),
  doers: Map<ItemId, VolunteerId> = Map(),
  readings: List<Reading>? = none,
  links: List<Link> = [],
  next_id: Int = 1,
}

pub SavedProject is Json

fn SavedProject.holds_together(self) -> Bool {
  @volunteers.all((id, _) => Int(id) < @next_id)
    and @owners.all((task, owner) => {
      @outline.is_task(task) and @volunteers.has(owner) and not @finished.has(task)
    })
    and @finished.all(task => Int(task) < @outline.next_id)
    and @doers.all((task, doer) => {
      @outline.is_task(task) and @volunteers.has(doer) and @finished.has(task)
    })
    and (@readings else []).all(reading => {
      @doers.get(reading.task) == reading.by and Int(reading.branch) < @outline.next_id
    })
    and times_agree(@readings else [])
    and @links.all(
      link => @outline.is_task(link.task) and @outline.position(link.after) is not none
    )
}

// An older save's times went by its outline as it stands, and by what people now know.
fn SavedProject.implied_readings(self) -> List<Reading> {
  proved require every _, doer in @doers { @volunteers.has(doer) }
  claim every reading in result {
    @doers.get(reading.task) == reading.by and any row in @outline.rows {
      row.id == reading.branch and row.item.minutes == reading.minutes
    }
  }

  var found = List<Reading>()
  for task, doer in @doers {
    found += readings_for(@outline, task, doer, @volunteers[doer].knows, BranchesRead())
  }

  found
}

pub Project is StandIn {
  fn stand_in(self) -> SavedProject {
    claim result.holds_together()

    SavedProject {
      title: @title,
      outline: @outline,
      volunteers: @volunteers,
      owners: @owners,
      finished: @finished,
      doers: @doers,
      readings: @readings,
      links: @links.all,
      next_id: @next_id,
    }
  }

  rejection = "must have no loop, and name nothing that isn't there"

  fn from_stand_in(take saved: SavedProject) -> Project? {
    if not saved.holds_together() { return none }
    readings = copy saved.readings else saved.implied_readings()
    SavedProject {
      title,
      outline,
      volunteers,
      owners,
      finished,
      doers,
      links: wanted,
      next_id,
      ..,
    } = take saved

    links = Links.of(wanted, outline) catch _ { return none }
    Project { title, outline, volunteers, owners, finished, doers, readings, links, next_id }
  }
}
