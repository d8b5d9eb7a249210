// The lemmas about counting the final reel.
part of assembly

// Counts the frames of the original and of the insertions that stand.
spec fn count_standing(frames: [Frame], lines: [Line]) -> Int {
  frames.count(frame => withdrawal_of(lines, frame.added_at) is none)
}

proof fn counting_insertions(original: Range, lines: [Line], count: Size) {
  require count <= lines.size
  claim count_standing(history(original, lines[..count]), lines)
    == size_of(original) + inserted_count(lines, count)

  if count > 0 {
    counting_insertions(original, lines, count - 1)
    (before, after) = (history(original, lines[..count - 1]), history(original, lines[..count]))
    if lines[count - 1].effect is :insert(_, _, pictures) {
      added = new_frames(count, pictures.first, size_of(pictures))
      prove count_standing(after, lines)
        == count_standing(before, lines) + count_standing(added, lines)
    }
  }
}

proof fn in_or_removed(frames: [Frame], lines: [Line]) {
  require every frame in frames {
    is_seen(frame, lines.size) == (frame.removed_at is none)
      and (frame.removed_at is not none or withdrawal_of(lines, frame.added_at) is none)
  }

  claim count_standing(frames, lines)
    == count_seen(frames, lines.size) + frames.count(
      frame => frame.removed_at is not none and withdrawal_of(lines, frame.added_at) is none
    )

  if frames.size > 0 { in_or_removed(frames[..frames.size - 1], lines) }
}

pub proof fn count_adds_up(assembly: Assembly) {
  spec lines = assembly.lines
  spec frames = history(assembly.original, lines)
  claim count_seen(frames, lines.size) == final_count(assembly)
  claim final_reel(assembly).size == final_count(assembly)

  settling_keeps_the_reel(assembly)
  prove every at, frame in frames {
    is_seen(frame, lines.size) == (frame.removed_at is none)
      and (frame.removed_at is not none or withdrawal_of(lines, frame.added_at) is none)
  } by {
    only_what_stands_keeps_a_frame_out(assembly, at)
  }

  in_or_removed(frames, lines)
  counting_insertions(assembly.original, lines, lines.size)
}

// The segments are those of the reel's first `count` frames.
pub proof fn counting_segments(segments: [Segment], assembly: Assembly, count: Int) {
  require are_numbered(segments, assembly.original.first, assembly.original.first + count)
  require every segment in segments { is_true_of(segment, assembly) }
  claim segments.sum(segment => size_of(segment.frames)) == count
  claim 0 <= count <= final_reel(assembly).size
  claim segments.sum(segment => if segment.is_missing { size_of(segment.frames) } else { 0 })
    == final_reel(assembly)[..count].count(frame => is_lost(assembly, frame))

  if segments.last() is some(last) {
    counting_segments(segments[..segments.size - 1], assembly, count - size_of(last.frames))
    prove every frame in final_reel(assembly)[count - size_of(last.frames)..count] {
      is_lost(assembly, frame) == last.is_missing
    }
  }
}
