// The button in a form that deletes its item, or removes its volunteer. It asks first if that would
// end any claims.
import widgets/dialog
import ./change { Change }
import ./desk
import ./outline { Item, ItemId }
import ./project { Project }
import ./volunteer { Volunteer, VolunteerId }

// `seen` is the item or the volunteer as the form showed them.
pub type Subject = item(id: ItemId, seen: Item) | volunteer(id: VolunteerId, seen: Volunteer)

fn Subject.verb(self) -> Text {
  match self {
    :item(_, _) => "Delete"
    :volunteer(_, _) => "Remove"
  }
}

// The `warning` is shown beforehand if it `ends_claims`, and the `notice` afterward.
data Removal { change: Change, name: Text, ends_claims: Bool, warning: Text, notice: Text }

fn Removal.of(subject: Subject, project: Project) -> Removal {
  match subject {
    :item(id, seen) => {
      claims = project.claims_within(id)
      Removal {
        change: :remove_item(id, seen, claims),
        name: seen.title,
        ends_claims: not claims.is_empty(),
        warning: "This also ends {claims.size.with_noun("claim", "claims")} that volunteers have made.",
        notice: "Deleted {seen.title}",
      }
    }
    :volunteer(id, seen) => {
      claims = project.claims_of(id)
      Removal {
        change: :remove_volunteer(id, seen, claims),
        name: seen.name,
        ends_claims: not claims.is_empty(),
        warning: "That releases {claims.size.with_noun("claimed task", "claimed tasks")}. If they're only away tonight, switch off Here instead.",
        notice: "Removed {seen.name}",
      }
    }
  }
}

// `problem` is where the form shows why a change was refused.
pub view RemoveButton(subject: Subject, edit problem: Text, on.removed) {
  action remove() {
    skip if running

    removal = Removal.of(subject, desk.project)
    if removal.ends_claims {
      is_sure = await dialog.confirm(
        "{subject.verb()} {removal.name}?",
        detail: removal.warning,
        accept: "{subject.verb()} anyway",
        is_destructive: true,
      )
      if not is_sure { return }
    }

    desk.revise(removal.change, notice: removal.notice) catch conflict {
      @problem = conflict.message()
      return
    }

    await on.removed()
  }

  <button type="button" class="ghost danger" on.click={remove()}>{subject.verb()}</button>
}
