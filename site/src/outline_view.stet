// The outline, with each task in the color of the bundle that it's in.
import icons { Icon }
import extra/tree_view
import extra/tree_view/movable
import extra/viewers/trees
import widgets/toasts
import ./desk
import ./item_editor
import ./outline { ItemId, Kind, Outline, Place }
import ./outline_line { Line }
import ./paste_dialog

fn tree_of(outline: Outline) -> trees.Tree {
  records = List.filled_by(outline.rows.size, at => (copy outline.rows[at], outline.parent(at)))
  trees.from_records(
    records,
    ((row, _)) => trees.Item {
      id: row.id.to_text(),
      label: row.item.title,
      is_branch: not row.is_task(),
      starts_open: true,
    },
    ((_, parent)) => parent.map(id => id.to_text()),
  )
}

fn move_row(move: movable.Move) {
  place = Place {
    parent: move.parent.map(id => ItemId.from_text(id)),
    before: move.before.map(id => ItemId.from_text(id)),
  }

  _ = desk.revise(:move(ItemId.from_text(move.id), place)) catch conflict {
    toasts.show(conflict.message())
  }
}

pub view OutlinePanel() {
  <section class="panel outline" aria-labelledby="outline-title">
    <header>
      <h2 id="outline-title">"Outline"</h2>
      <button class="small ghost" aria-label="Paste an outline" on.click={paste_dialog.open()}>
        <Icon name={icons.clipboard_paste}/>
        "Paste"
      </button>
      for kind in [Kind.task, Kind.branch] {
        <button
          class="small"
          aria-label="Add a {kind.name}"
          on.click={item_editor.open_new(kind, none)}
        >
          <Icon name={icons.plus}/>
          if kind == :task { "Task" } else { "Branch" }
        </button>
      }
    </header>
    if desk.project.outline.rows.is_empty() {
      <p class="empty">
        "Add a branch for each area of the work, with the reading that it takes, and put tasks "
        "inside. Or paste an outline from your notes."
      </p>
    } else {
      <Rows/>
    }
  </section>
}

view Rows() {
  live content = tree_of(desk.project.outline)
  live tree = tree_view.tree(
    @content,
    selects_branches: true,
    on.select: item_editor.open(ItemId.from_text(value)),
  )

  <movable.Movable tree={@tree} label="Outline" on.move={move_row(value)}>
    view text(row) { <Line id={ItemId.from_text(row.id)}/> }
    view buttons(row) {
      if row.is_open is not none {
        <button
          class="small icon add"
          aria-label="Add a task to {row.label}"
          data-tip="Add a task here"
          on.click={item_editor.open_new(:task, ItemId.from_text(row.id))}
        >
          <Icon name={icons.plus}/>
        </button>
      }
    }
  </movable.Movable>
  <p class="hint">
    "Click a row to edit it, or drag it to another branch. "
    "A dashed name is a proposal, and a solid one is a claim."
  </p>
}
