// The lemmas that show that settling keeps the cut, and who has the last word once it's done.
part of assembly

// Settling changes nothing but pictures, and who has the last word.
spec fn has_same_cut(before: [Frame], after: [Frame]) -> Bool {
  after.size == before.size and every i, frame in after {
    frame == Frame { ..before[i], decided_by: frame.decided_by, picture: frame.picture }
  }
}

proof fn settling(original: Range, corrections: [Correction], count: Int) {
  claim has_same_cut(history(original, corrections), settled_by(original, corrections, count))

  if corrections.get(count - 1) is some(last) {
    settling(original, corrections, count - 1)
    before = settled_by(original, corrections, count - 1)
    action: timeline.Action = if last.fix.change is :replace(_, pictures) {
      :replace(count, pictures.first)
    } else {
      :credit_removal(count)
    }

    prove every at, frame in corrected(before, last.stretch, action, corrections.size) {
      frame == Frame { ..before[at], decided_by: frame.decided_by, picture: frame.picture }
    } by {
      timeline.correcting_one(before, last.stretch, action, corrections.size, at)
    }
  }
}

proof fn settling_keeps_the_reel(assembly: Assembly) {
  claim keeps_edition(
    history(assembly.original, assembly.corrections),
    final_frames(assembly),
    assembly.corrections.size,
  )

  settling(assembly.original, assembly.corrections, assembly.corrections.size)
}

proof fn only_withdrawals_withdraw(corrections: [Correction], step: Int) {
  claim if withdrawal_of(corrections, step) is some(withdrawal) {
    is_withdrawal(corrections[withdrawal - 1])
  }

  if corrections.size > 0 { only_withdrawals_withdraw(without_last(corrections), step) }
}

// Without withdrawals, a frame remembers its last removal.
proof fn remembering(original: Range, corrections: [Correction], at: Int) {
  spec frames = history(original, corrections)

  require are_in_editions(original, corrections), 0 <= at < frames.size
  require not corrections.any(correction => is_withdrawal(correction)),
    frames[at].removed_at is not none

  claim is_last_removal(corrections, frames[at].decided_by, corrections.size, frames, at)

  (earlier, from) = (without_last(corrections), was_at(original, corrections, at))
  correcting_last(original, corrections, at)
  if not removes(corrections, corrections.size, frames, at) {
    remembering(original, earlier, from)
    prove every step in 1..corrections.size {
      removes(corrections, step, frames, at)
        == removes(earlier, step, history(original, earlier), from)
    } by {
      named_as_before(original, corrections, step, at)
    }
  }
}

proof fn settling_removed(original: Range, corrections: [Correction], count: Size, at: Int) {
  spec frames = history(original, corrections)

  require count <= corrections.size, 0 <= at < frames.size, frames[at].removed_at is not none

  spec word = settled_by(original, corrections, count)[at].decided_by
  claim if corrections.any(correction => is_withdrawal(correction)) {
    is_last_removal(corrections, word, count, frames, at)
      or every step in 1..=count { not removes(corrections, step, frames, at) }
  } else {
    word == frames[at].decided_by
  }

  if count > 0 {
    settling_removed(original, corrections, count - 1, at)
    settling_one(original, corrections, count, at)
  }
}

proof fn settling_picture(original: Range, corrections: [Correction], count: Size, at: Int) {
  spec frames = history(original, corrections)

  require count <= corrections.size, 0 <= at < frames.size, frames[at].removed_at is none
  require every step in 1..=count { not removes(corrections, step, frames, at) }

  spec frame = settled_by(original, corrections, count)[at]
  claim match last_replacement(corrections, count, frames, at) {
    some((step, picture)) => frame.decided_by == step and frame.picture == picture
    none => frame == frames[at]
  }

  if count > 0 {
    settling_picture(original, corrections, count - 1, at)
    settling_one(original, corrections, count, at)
  }
}

// What settling one more step does to one frame.
proof fn settling_one(original: Range, corrections: [Correction], step: Step, at: Int) {
  spec frames = history(original, corrections)

  require 1 <= step <= corrections.size, 0 <= at < frames.size

  spec before = settled_by(original, corrections, step - 1)
  claim settled_by(original, corrections, step)[at]
    == if frames[at].removed_at is none
        and picture_from(corrections, step, frames, at) is some(picture) {
          Frame { ..before[at], decided_by: step, picture }
        } else if removes(corrections, step, frames, at)
            and corrections.any(correction => is_withdrawal(correction)) {
              Frame { ..before[at], decided_by: step }
            } else {
              before[at]
            }

  stretch = corrections[step - 1].stretch
  settling(original, corrections, step - 1)
  timeline.same_positions(frames, before, stretch.edition, at)
  if corrections[step - 1].fix.change is :replace(_, pictures) {
    timeline.correcting_one(before, stretch, :replace(step, pictures.first), corrections.size, at)
  } else {
    timeline.correcting_one(before, stretch, :credit_removal(step), corrections.size, at)
  }
}
