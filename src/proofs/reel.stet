// The lemmas about counting the final reel.
part of assembly

// Counts the frames of the original and of the insertions that stand.
spec fn count_standing(frames: [Frame], corrections: [Correction]) -> Int {
  frames.count(frame => withdrawal_of(corrections, frame.added_at) is none)
}

proof fn counting_insertions(original: Range, corrections: [Correction], count: Size) {
  require count <= corrections.size
  claim count_standing(history(original, corrections[..count]), corrections)
    == size_of(original) + inserted_count(corrections, count)

  if count > 0 {
    counting_insertions(original, corrections, count - 1)
    (before, after) =
      (history(original, corrections[..count - 1]), history(original, corrections[..count]))
    if corrections[count - 1].fix.change is :insert(pictures, _, _) {
      added = new_frames(count, pictures.first, size_of(pictures))
      prove count_standing(after, corrections)
        == count_standing(before, corrections) + count_standing(added, corrections)
    }
  }
}

proof fn in_or_removed(frames: [Frame], corrections: [Correction]) {
  require every frame in frames {
    is_seen(frame, corrections.size) == (frame.removed_at is none)
      and (frame.removed_at is not none or withdrawal_of(corrections, frame.added_at) is none)
  }

  claim count_standing(frames, corrections)
    == count_seen(frames, corrections.size) + frames.count(
      frame => frame.removed_at is not none and withdrawal_of(corrections, frame.added_at) is none
    )

  if frames.size > 0 { in_or_removed(frames[..frames.size - 1], corrections) }
}

pub proof fn count_adds_up(assembly: Assembly) {
  spec corrections = assembly.corrections
  spec frames = history(assembly.original, corrections)
  claim count_seen(frames, corrections.size) == final_count(assembly)
  claim final_reel(assembly).size == final_count(assembly)

  settling_keeps_the_reel(assembly)
  prove every at, frame in frames {
    is_seen(frame, corrections.size) == (frame.removed_at is none)
      and (frame.removed_at is not none or withdrawal_of(corrections, frame.added_at) is none)
  } by {
    only_what_stands_keeps_a_frame_out(assembly, at)
  }

  in_or_removed(frames, corrections)
  counting_insertions(assembly.original, corrections, corrections.size)
}

// The segments are those of the reel's first `count` frames.
pub proof fn counting_segments(segments: [Segment], assembly: Assembly, count: Int) {
  require are_numbered(segments, assembly.original.first, assembly.original.first + count)
  require every segment in segments { is_true_of(segment, assembly) }
  claim segments.sum(segment => size_of(segment.frames)) == count
  claim 0 <= count <= final_reel(assembly).size
  claim segments.sum(segment => if segment.is_missing { size_of(segment.frames) } else { 0 })
    == final_reel(assembly)[..count].count(frame => is_lost(assembly, frame))

  if segments.last() is some(last) {
    counting_segments(segments[..segments.size - 1], assembly, count - size_of(last.frames))
    prove every frame in final_reel(assembly)[count - size_of(last.frames)..count] {
      is_lost(assembly, frame) == last.is_missing
    }
  }
}
