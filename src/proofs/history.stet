// The lemmas about a whole history of corrections.
part of assembly

proof fn history_only_grows(original: Range, corrections: [Correction]) {
  claim history(original, corrections).size
    == size_of(original) + corrections.sum(correction => inserted_by(correction.fix))
  claim every frame in history(original, corrections) { frame.added_at <= corrections.size }

  if corrections.last() is some(last) {
    history_only_grows(original, corrections[..corrections.size - 1])
  }
}

proof fn undoing_later(
  frames: [Frame],
  earlier: [Correction],
  after: Int,
  last: Int,
  step: Step,
  edition: Step,
) {
  require edition < step
  claim keeps_edition(frames, undone(frames, earlier, after, last, step), edition)
  decreases last - after

  if last > after {
    undoing_later(frames, earlier, after, last - 1, step, edition)
    if stands(earlier, last) {
      timeline.editions_are_kept(
        undone(frames, earlier, after, last - 1, step),
        earlier[last - 1].stretch,
        :restore,
        step,
      )
    }
  }
}

proof fn one_more_correction(original: Range, corrections: [Correction], edition: Step) {
  require edition < corrections.size

  spec before = history(original, corrections[..corrections.size - 1])
  spec after = history(original, corrections)
  claim edition_of(after, edition).map(frame => frame.added_at)
    == edition_of(before, edition).map(frame => frame.added_at)

  last = corrections[corrections.size - 1]
  match last.fix.change {
    :replace(_, _) | :remove(_) | :withdraw(_, _) => {
      no_frame_moves(original, corrections, edition)
      timeline.same_sources(before, after, edition)
    }
    :insert(pictures, side, _) => {
      anchors = anchors_of(original, corrections[..corrections.size - 1])
      at = timeline.insertion_place(before, anchors, last.stretch.edition, last.stretch.start, side)
      timeline.unseen(
        before[..at],
        new_frames(corrections.size, pictures.first, size_of(pictures)),
        before[at..],
        edition,
      )
    }
  }
}
