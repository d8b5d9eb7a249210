// Settles who has the last word on each frame.
part of assembly

// Returns the timeline with each frame's picture, and the step that has the last word on it.
pub fn Assembly.settled(self) -> Timeline {
  claim is_settled(result, self)

  // Crediting the removals would be right for any film, and is skipped only for speed. Until
  // something is withdrawn, each frame still remembers its last removal.
  has_withdrawals = @has_withdrawals()
  var settled = @timeline
  for index, line in @lines {
    invariant frames_in(settled.runs) == settled_by(@original, @lines, index)

    step = index + 1
    if not @is_standing(step) { continue }

    match line.effect {
      :replace(stretch, pictures) => settled.correct(stretch, :replace(step, pictures.first))
      :remove(stretch) if has_withdrawals => settled.correct(stretch, :credit_removal(step))
      :remove(_) | :insert(_, _, _) | :withdraw(_) => {}
    }
  }

  settled.credit_withdrawals(@withdrawn_by)
  settled
}
