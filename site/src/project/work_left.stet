// What's left to do in a branch, and so what a task still comes directly after.
part of project

// Whether the row at `at` is an unfinished task, and is the one at `top` or is somewhere inside it.
pub spec fn is_left_in(project: Project, at: Size, top: Size) -> Bool {
  rows = project.outline.rows
  at < rows.size
    and (at == top or is_ancestor(rows, top, at))
    and rows[at].is_task()
    and not project.finished.has(rows[at].id)
}

pub spec fn has_work_left(project: Project, top: Size) -> Bool {
  any at in 0..project.outline.rows.size { is_left_in(project, at, top) }
}

// Returns the positions of a branch's unfinished tasks, at any depth. A task has just itself.
pub fn Project.left_in(self, top: Size) -> List<Size> {
  require top < @outline.rows.size
  claim every at: Size { result.has(at) == is_left_in(self, at, top) }
  claim result.all_distinct(at => at) and result.is_empty() == not has_work_left(self, top)

  var found = List<Size>()
  for at in top..@outline.end_of(top) {
    invariant found.all_distinct(it => it) and every task in found { task < at }

    row = @outline.rows[at]
    if row.is_task() and not @finished.has(row.id) { found.push(at) }
  }

  found
}

pub spec fn is_linked(project: Project, at: Size, top: Size) -> Bool {
  rows = project.outline.rows
  at < rows.size
    and top < rows.size
    and project.links.all.has(Link { task: rows[at].id, after: rows[top].id })
}

// Whether the row at `earlier` is an unfinished task, and the one at `at` comes directly after it
// or after a branch around it.
pub spec fn is_right_behind(project: Project, at: Size, earlier: Size) -> Bool {
  any top in 0..project.outline.rows.size {
    is_linked(project, at, top) and is_left_in(project, earlier, top)
  }
}

// Returns the positions of what a row comes directly after, apart from the tasks that are finished
// and the branches that have none left.
pub fn Project.unfinished_before(self, at: Size) -> List<Size> {
  require at < @outline.rows.size
  claim every top: Size {
    result.has(top) == (is_linked(self, at, top) and has_work_left(self, top))
  }

  linked = @links.before(@outline.rows[at].id)
  if linked.is_empty() { return [] }
  var found = List<Size>()
  for top, row in @outline.rows {
    invariant every earlier: Size {
      found.has(earlier)
        == (earlier < top and is_linked(self, at, earlier) and has_work_left(self, earlier))
    }

    if linked.has(row.id) and not @left_in(top).is_empty() { found.push(top) }
  }

  found
}
