// The lemmas about a whole history of lines.
part of assembly

proof fn history_only_grows(original: Range, lines: [Line]) {
  claim history(original, lines).size == size_of(original) + lines.sum(line => inserted_by(line))
  claim every frame in history(original, lines) { frame.added_at <= lines.size }

  if lines.last() is some(last) { history_only_grows(original, lines[..lines.size - 1]) }
}

proof fn undoing_later(
  frames: [Frame],
  earlier: [Line],
  after: Int,
  last: Int,
  step: Step,
  edition: Step,
) {
  require edition < step
  claim keeps_edition(frames, undone(frames, earlier, after, last, step), edition)
  decreases last - after

  if last > after {
    undoing_later(frames, earlier, after, last - 1, step, edition)
    if stands(earlier, last) {
      timeline.editions_are_kept(
        undone(frames, earlier, after, last - 1, step),
        stretch_of(earlier[last - 1]),
        :restore,
        step,
      )
    }
  }
}

proof fn one_more_line(original: Range, lines: [Line], edition: Step) {
  require edition < lines.size

  spec before = history(original, lines[..lines.size - 1])
  spec after = history(original, lines)
  claim edition_of(after, edition).map(frame => frame.added_at)
    == edition_of(before, edition).map(frame => frame.added_at)

  last = lines[lines.size - 1]
  match last.effect {
    :replace(_, _) | :remove(_) | :withdraw(_) => {
      no_frame_moves(original, lines, edition)
      timeline.same_sources(before, after, edition)
    }
    :insert(_, side, pictures) => {
      anchors = anchors_of(original, lines[..lines.size - 1])
      at = timeline.insertion_place(
        before,
        anchors,
        stretch_of(last).edition,
        stretch_of(last).start,
        side,
      )
      timeline.unseen(
        before[..at],
        new_frames(lines.size, pictures.first, size_of(pictures)),
        before[at..],
        edition,
      )
    }
  }
}
