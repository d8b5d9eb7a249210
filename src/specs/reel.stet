// What the final reel's count and its segments have to be.
part of assembly

// The frames that are left after the last correction, whether or not their pictures arrived.
pub spec fn final_reel(assembly: Assembly) -> [Frame] {
  edition_of(final_frames(assembly), assembly.lines.size)
}

// The frames that were added by those of the first `count` steps that stand.
pub spec fn inserted_count(lines: [Line], count: Int) -> Int {
  last = lines.get(count - 1) else return 0
  inserted_count(lines, count - 1) + if stands(lines, count) { inserted_by(last) } else { 0 }
}

// The frames that are out of the reel, of the original and of the insertions that stand.
pub spec fn removed_count(assembly: Assembly) -> Int {
  history(assembly.original, assembly.lines).count(frame => {
    frame.removed_at is not none and withdrawal_of(assembly.lines, frame.added_at) is none
  })
}

pub spec fn final_count(assembly: Assembly) -> Int {
  size_of(assembly.original)
    + inserted_count(assembly.lines, assembly.lines.size)
    - removed_count(assembly)
}

// The index of the delivery that a step came in.
pub spec fn supplier(assembly: Assembly, step: Int) -> Int {
  if assembly.lines.get(step - 1) is some(line) { line.delivery } else { 0 }
}

// The picture that has the last word on the frame didn't arrive, whatever other pictures did.
pub spec fn is_lost(assembly: Assembly, frame: Frame) -> Bool {
  not (assembly.deliveries.get(supplier(assembly, frame.decided_by)) is some(delivery)
    and has_number(delivery.pictures, frame.picture))
}

pub spec fn lost_count(assembly: Assembly) -> Int {
  final_reel(assembly).count(frame => is_lost(assembly, frame))
}

// The segment has the right step and picture for each of its numbers, and says if that's missing.
pub spec fn is_true_of(segment: Segment, assembly: Assembly) -> Bool {
  size_of(segment.pictures) == size_of(segment.frames)
    and every number in segment.frames.first..=segment.frames.last {
      final_reel(assembly).get(number - assembly.original.first) is some(frame)
        and frame.decided_by == segment.step
        and frame.picture == segment.pictures.first + number - segment.frames.first
        and is_lost(assembly, frame) == segment.is_missing
    }
}

// The segments have each number from `first` up to `end`, once and in order.
pub spec fn are_numbered(segments: [Segment], first: Int, end: Int) -> Bool {
  end == (if segments.last() is some(last) { last.frames.last + 1 } else { first })
    and every i, segment in segments {
      segment.frames.first == if i == 0 { first } else { segments[i - 1].frames.last + 1 }
    }
}

pub spec fn is_reel_of(segments: [Segment], assembly: Assembly) -> Bool {
  are_numbered(
    segments,
    assembly.original.first,
    assembly.original.first + final_reel(assembly).size,
  ) and every segment in segments { is_true_of(segment, assembly) }
}

// Which pictures arrived has no bearing on how long the reel is, or on what belongs at a number.
pub proof fn a_loss_moves_no_frame(
  whole: Assembly,
  ours: [Segment],
  damaged: Assembly,
  theirs: [Segment],
) {
  require whole.original == damaged.original, whole.lines == damaged.lines
  require is_reel_of(ours, whole), is_reel_of(theirs, damaged)
  claim ours.last()?.frames.last == theirs.last()?.frames.last
  claim every a in ours {
    every b in theirs {
      if max(a.frames.first, b.frames.first) <= min(a.frames.last, b.frames.last) {
        a.step == b.step and a.pictures.first - a.frames.first == b.pictures.first - b.frames.first
      }
    }
  }

  counting_segments(ours, whole, final_reel(whole).size)
  counting_segments(theirs, damaged, final_reel(whole).size)
}
