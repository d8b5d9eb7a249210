// The lemmas about a whole history of corrections, and about counting the final reel.
part of assembly

proof fn history_only_grows(original: Range, corrections: [Correction]) {
  claim history(original, corrections).size
    == size_of(original) + corrections.sum(correction => inserted_by(correction.fix))
  claim every frame in history(original, corrections) { frame.added_at <= corrections.size }

  if corrections.last() is some(last) {
    history_only_grows(original, corrections[..corrections.size - 1])
  }
}

proof fn undoing_later(
  frames: [Frame],
  earlier: [Correction],
  after: Int,
  last: Int,
  step: Step,
  edition: Step,
) {
  require edition < step
  claim keeps_edition(frames, undone(frames, earlier, after, last, step), edition)
  decreases last - after

  if last > after {
    undoing_later(frames, earlier, after, last - 1, step, edition)
    if stands(earlier, last) {
      timeline.editions_are_kept(
        undone(frames, earlier, after, last - 1, step),
        earlier[last - 1].stretch,
        :restore,
        step,
      )
    }
  }
}

proof fn one_more_correction(original: Range, corrections: [Correction], edition: Step) {
  require edition < corrections.size

  spec before = history(original, corrections[..corrections.size - 1])
  spec after = history(original, corrections)
  claim edition_of(after, edition).map(frame => frame.added_at)
    == edition_of(before, edition).map(frame => frame.added_at)

  last = corrections[corrections.size - 1]
  match last.fix.change {
    :replace(_, _) | :remove(_) | :withdraw(_, _) => {
      no_frame_moves(original, corrections, edition)
      timeline.same_sources(before, after, edition)
    }
    :insert(pictures, side, _) => {
      anchors = anchors_of(original, corrections[..corrections.size - 1])
      at = timeline.insertion_place(before, anchors, last.stretch.edition, last.stretch.start, side)
      timeline.unseen(
        before[..at],
        new_frames(corrections.size, pictures.first, size_of(pictures)),
        before[at..],
        edition,
      )
    }
  }
}

pub proof fn count_adds_up(assembly: Assembly) {
  claim final_reel(assembly).size == final_count(assembly)

  history_only_grows(assembly.original, assembly.corrections)
}

// The segments are those of the reel's first `count` frames.
pub proof fn counting_segments(segments: [Segment], assembly: Assembly, count: Int) {
  require are_numbered(segments, assembly.original.first, assembly.original.first + count)
  require every segment in segments { is_true_of(segment, assembly) }
  claim segments.sum(segment => size_of(segment.frames)) == count
  claim 0 <= count <= final_reel(assembly).size
  claim segments.sum(segment => if segment.is_missing { size_of(segment.frames) } else { 0 })
    == final_reel(assembly)[..count].count(frame => is_lost(assembly, frame))

  if segments.last() is some(last) {
    counting_segments(segments[..segments.size - 1], assembly, count - size_of(last.frames))
    prove every frame in final_reel(assembly)[count - size_of(last.frames)..count] {
      is_lost(assembly, frame) == last.is_missing
    }
  }
}
