// The lemmas about a whole history of corrections, and about counting the final reel.
part of assembly

proof fn history_only_grows(original: Range, corrections: [Correction]) {
  claim history(original, corrections).size
    == size_of(original) + corrections.sum(correction => inserted_by(correction.fix))
  claim every frame in history(original, corrections) { frame.added_at <= corrections.size }

  if corrections.last() is some(last) {
    history_only_grows(original, corrections[..corrections.size - 1])
  }
}

proof fn undoing_later(
  frames: [Frame],
  earlier: [Correction],
  after: Int,
  last: Int,
  step: Step,
  edition: Step,
) {
  require edition < step
  claim keeps_edition(frames, undone(frames, earlier, after, last, step), edition)
  decreases last - after

  if last > after {
    undoing_later(frames, earlier, after, last - 1, step, edition)
    if stands(earlier, last) {
      timeline.editions_are_kept(
        undone(frames, earlier, after, last - 1, step),
        earlier[last - 1].stretch,
        :restore,
        step,
      )
    }
  }
}

proof fn one_more_correction(original: Range, corrections: [Correction], edition: Step) {
  require edition < corrections.size

  spec before = history(original, corrections[..corrections.size - 1])
  spec after = history(original, corrections)
  claim edition_of(after, edition).map(frame => frame.added_at)
    == edition_of(before, edition).map(frame => frame.added_at)

  last = corrections[corrections.size - 1]
  match last.fix.change {
    :replace(_, _) | :remove(_) | :withdraw(_, _) => {
      no_frame_moves(original, corrections, edition)
      timeline.same_sources(before, after, edition)
    }
    :insert(pictures, side, _) => {
      anchors = anchors_of(original, corrections[..corrections.size - 1])
      at = timeline.insertion_place(before, anchors, last.stretch.edition, last.stretch.start, side)
      timeline.unseen(
        before[..at],
        new_frames(corrections.size, pictures.first, size_of(pictures)),
        before[at..],
        edition,
      )
    }
  }
}

// Counts the frames of the original and of the insertions that stand.
spec fn count_standing(frames: [Frame], corrections: [Correction]) -> Int {
  frames.count(frame => withdrawal_of(corrections, frame.added_at) is none)
}

proof fn counting_insertions(original: Range, corrections: [Correction], count: Size) {
  require count <= corrections.size
  claim count_standing(history(original, corrections[..count]), corrections)
    == size_of(original) + inserted_count(corrections, count)

  if count > 0 {
    counting_insertions(original, corrections, count - 1)
    (before, after) =
      (history(original, corrections[..count - 1]), history(original, corrections[..count]))
    if corrections[count - 1].fix.change is :insert(pictures, _, _) {
      added = new_frames(count, pictures.first, size_of(pictures))
      prove count_standing(after, corrections)
        == count_standing(before, corrections) + count_standing(added, corrections)
    }
  }
}

proof fn in_or_removed(frames: [Frame], corrections: [Correction]) {
  require every frame in frames {
    is_seen(frame, corrections.size) == (frame.removed_at is none)
      and (frame.removed_at is not none or withdrawal_of(corrections, frame.added_at) is none)
  }

  claim count_standing(frames, corrections)
    == count_seen(frames, corrections.size) + frames.count(
      frame => frame.removed_at is not none and withdrawal_of(corrections, frame.added_at) is none
    )

  if frames.size > 0 { in_or_removed(frames[..frames.size - 1], corrections) }
}

pub proof fn count_adds_up(assembly: Assembly) {
  spec corrections = assembly.corrections
  spec frames = history(assembly.original, corrections)
  claim count_seen(frames, corrections.size) == final_count(assembly)
  claim final_reel(assembly).size == final_count(assembly)

  settling_keeps_the_reel(assembly)
  prove every at, frame in frames {
    is_seen(frame, corrections.size) == (frame.removed_at is none)
      and (frame.removed_at is not none or withdrawal_of(corrections, frame.added_at) is none)
  } by {
    only_what_stands_keeps_a_frame_out(assembly, at)
  }

  in_or_removed(frames, corrections)
  counting_insertions(assembly.original, corrections, corrections.size)
}

// The segments are those of the reel's first `count` frames.
pub proof fn counting_segments(segments: [Segment], assembly: Assembly, count: Int) {
  require are_numbered(segments, assembly.original.first, assembly.original.first + count)
  require every segment in segments { is_true_of(segment, assembly) }
  claim segments.sum(segment => size_of(segment.frames)) == count
  claim 0 <= count <= final_reel(assembly).size
  claim segments.sum(segment => if segment.is_missing { size_of(segment.frames) } else { 0 })
    == final_reel(assembly)[..count].count(frame => is_lost(assembly, frame))

  if segments.last() is some(last) {
    counting_segments(segments[..segments.size - 1], assembly, count - size_of(last.frames))
    prove every frame in final_reel(assembly)[count - size_of(last.frames)..count] {
      is_lost(assembly, frame) == last.is_missing
    }
  }
}
