// Why a change was refused. The project can change under a form that's open, by another tab or by a
// toast's Take back.
import ./links { Loop }
import ./outline { Outline }
import ./outline_text { Mistake }

pub type Conflict =
  | item_gone
  | item_changed
  | branch_gone
  | owner_gone
  | volunteer_gone
  | volunteer_changed
  | claims_changed
  | progress_changed
  | out_of_ids
  | earlier_item_gone
  // This has the loop in words, since some of its tasks may never be saved.
  | makes_loop(Text)
  | wrong_line(Mistake)

pub fn Conflict.message(self) -> Text {
  match self {
    :item_gone => "This has been deleted since the form was opened."
    :item_changed => "This has changed since the form was opened. Cancel, and open it again."
    :branch_gone => "That branch has been moved or deleted. Choose another."
    :owner_gone => "That volunteer has been removed. Choose another status."
    :volunteer_gone => "They've been removed since the form was opened."
    :volunteer_changed => "They've changed since the form was opened. Cancel, and open it again."
    :claims_changed => "That would also end a claim that you weren't asked about. Try again to see."
    :progress_changed =>
      "Its status has changed since the form was opened. Cancel, and open it again."
    :out_of_ids => "This project has run out of ids, so that can't be added."
    :earlier_item_gone =>
      "A task or branch that it comes after has been deleted. Take that one out."
    :makes_loop(steps) => "That would make a loop: {steps}."
    :wrong_line(mistake) => "Nothing was added. {mistake.in_words()}"
  }
}

// Goes once round a loop, as in "Print comes after Flyer, which holds Print".
pub fn loop_in_words(outline: Outline, ring: Loop) -> Text {
  positions = ring.items.map(id => {
    outline.position(id) else panic("a link is between items of the outline")
  })

  steps = List.filled_by(positions.size, step => {
    verb = if outline.rows[positions[step]].is_task() { "comes after" } else { "holds" }
    "{verb} {outline.name_of(positions[(step + 1) % positions.size])}"
  })

  "{outline.name_of(positions[0])} {steps.join(", which ")}"
}
