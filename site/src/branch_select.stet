import ./desk
import ./outline { ItemId, Outline, Row }

// Returns the branches that an item could go inside, which leaves out itself and all that it holds.
fn homes_for(outline: Outline, moved: ItemId?) -> List<Row> {
  var rest = copy outline
  if moved is some(id) { rest.remove(id) }
  rest.rows.filter(row => not row.is_task())
}

pub view BranchSelect(edit parent: ItemId?, moved: ItemId? = none) {
  live homes = homes_for(desk.project.outline, moved)

  <label>
    "Inside"
    <select value={edit @parent}>
      <option value="">"No branch"</option>
      if @parent is some(chosen) and not @homes.any(row => row.id == chosen) {
        <option value={chosen.to_text()} disabled>"A branch that has gone"</option>
      }
      for row in @homes {
        <option value={row.id.to_text()}>"{"\u{2003}".repeat(row.depth)}{row.item.title}"</option>
      }
    </select>
  </label>
}
