// Why a change was refused. The project can change under a form that's open, by another tab or by a
// toast's Take back.
pub table Conflict  | message: Str {
  item_gone         | "This has been deleted since the form was opened."
  item_changed      | "This has changed since the form was opened. Cancel, and open it again."
  branch_gone       | "That branch has been moved or deleted. Choose another."
  owner_gone        | "That volunteer has been removed. Choose another status."
  volunteer_gone    | "They've been removed since the form was opened."
  volunteer_changed | "They've changed since the form was opened. Cancel, and open it again."
  claims_changed    | "That would also end a claim that you weren't asked about. Try again to see."
  progress_changed  | "Its status has changed since the form was opened. Cancel, and open it again."
  out_of_ids        | "This project has run out of ids, so that can't be added."
}
